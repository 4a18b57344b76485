Run 1, started 2027-01-09 (UTC)
3 samples, 2 checks, 1 blank, 1 duplicate
Checks must read 50 ± 10%.

Tray 1
   1      2      3   4         5   6    7      8  9  10
A  Check  Blank  N1  N1 (dup)  +N  pré  Check

Cup    Contents  Batch        Notes
T1-A1  Check
T1-A2  Blank
T1-A3  N1        #1 Ash Farm
T1-A4  N1 (dup)
T1-A5  +N        #1 Ash Farm
T1-A6  pré       #1 Ash Farm
T1-A7  Check
