Run 2 was withdrawn. Don't use this tray.

Run 2, started 2027-01-09 (UTC)
1 sample, 2 checks, 1 blank, 1 duplicate
Checks must read 50 ± 10%.

Tray 1
   1      2      3    4          5      6  7  8  9  10
A  Check  Blank  pré  pré (dup)  Check

Cup    Contents   Batch        Notes
T1-A1  Check
T1-A2  Blank
T1-A3  pré        #1 Ash Farm  rerun faint
T1-A4  pré (dup)
T1-A5  Check
