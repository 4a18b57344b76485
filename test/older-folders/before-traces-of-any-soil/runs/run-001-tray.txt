Run 1, started 2027-01-09 (UTC)
3 samples, 3 checks, 2 blanks, 3 duplicates
Checks must read 50 ± 10%.

Tray 1
   1      2      3      4            5      6      7      8            9      10
A  Check  Blank  #1 N1  #1 N1 (dup)  #1 N2  Check  Blank  #1 N2 (dup)  #1 N3  #1 N3 (dup)
B  Check

Cup     Contents  Batch        Notes
T1-A1   Check
T1-A2   Blank
T1-A3   N1        #1 Ash Farm
T1-A4   N1 (dup)
T1-A5   N2        #1 Ash Farm
T1-A6   Check
T1-A7   Blank
T1-A8   N2 (dup)
T1-A9   N3        #1 Ash Farm
T1-A10  N3 (dup)
T1-B1   Check
