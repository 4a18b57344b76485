Run 2, started 2027-01-09 (UTC)
3 samples, 2 checks, 1 blank, 1 duplicate
Checks must read 50 ± 10%.

Tray 1
   1      2      3      4            5      6      7      8  9  10
A  Check  Blank  #2 N1  #2 N1 (dup)  #2 N2  #2 N3  Check

Cup    Contents  Batch        Notes
T1-A1  Check
T1-A2  Blank
T1-A3  N1        #2 Ash Farm
T1-A4  N1 (dup)
T1-A5  N2        #2 Ash Farm
T1-A6  N3        #2 Ash Farm
T1-A7  Check
