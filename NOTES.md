# Notes

## Rules that must always hold
1. No stretch holds more samples than the lab allows between checks.
2. A result is accepted only if the checks on both sides of it passed.
3. A sample expected to be faint never directly follows a rich one without a blank.
4. No sample goes missing. Rearranging keeps them all, each gets one cup of its own in a run, and
   one whose result isn't accepted goes back in the queue.
5. A reading is never put against the wrong cup or the wrong run. A run never takes readings whose
   ids have a different code from its own.
6. Once a run has started, its tray and its rules never change. Once it's recorded, it keeps every
   id, reading, verdict and result.
7. What the screen shows has been saved.
8. No result is accepted that the lab's carry-over rate puts in doubt. Nor is a new one worked out
   from any reading that the rate puts in doubt, or whose nearest blank before it failed.
9. A result comes only from its own sample's cups in one run, at the dilution on that run's tray
   map, and never from a cup that's over range. With "Duplicate result" at `first`, it's its own
   cup's reading times that dilution.
10. The program never saves over work that it hasn't read, or takes another run's reports for its
    own.

## Other rules
These are the ones that neither SPEC.md nor README.md gives.

Laying out
- Each stretch opens with a check and a blank, and is filled to the limit. A blank doesn't count
  toward that.
- The first sample of a run is duplicated, and then every Nth. A duplicate may be in the stretch
  after its sample's.
- A run takes as many trays as it needs. A tray has up to 26 rows and columns.
- A batch may be split by moving its samples. Then `[` and `]` move just the part under the cursor.
- Names in a batch must differ by more than case. One range makes at most 10,000 of them.
- In the tray map's grid, the batch's number comes before a sample's or a duplicate's name, as in
  `#2 N1`.

Judging
- A control that's exactly at its limit passes, and one with no reading fails.
- A blank fails if it's too far from zero in either direction.
- A duplicate passes if the pair differ by no more than the tolerance, as a share of their mean, or
  by no more than the blank limit. That holds even if its own sample is over range, so long as that
  has a number.
- The carry-over rate is 0 to 100%, with up to three decimals. A trace is that share of the soil's
  reading. It's never taken off a blank, a duplicate or a result.
- Unless the rate is 0, it puts a cup in doubt if the soil directly before it was over range or
  wasn't read. It also does if the cup has a number, and its trace is more than both the blank limit
  and the check tolerance's share of that number.
- Soil that's over range counts as having read rich, even below "Rich from".
- A sample is given one reason, the first of: check failed, no reading, over range, below zero,
  blank failed, carry-over, duplicate failed, too dilute.
- The Runs screen names as many untrusted stretches as fit in four lines, and then shows `…`.

Reruns
- Reruns and a withdrawn run's samples go to the front of the queue, but behind rush jobs unless
  they're rush too. A sample may be rerun any number of times.
- If a rerun counts as rich or faint and its mark doesn't say so, its notes show `rich?` or
  `faint?`. Marking it again clears those, and typing a dilution doesn't.

Range, dilutions and means
- "Top of range" is a number above 0, or empty, as it is at first. With no top, nothing is over
  range. "Dilution step" is a whole number from 2 to 100, and 10 at first.
- A run won't start with a top that isn't above the check value, and above "Faint up to" times the
  step. The refusal says which.
- A sample's dilution is a whole number from 1 to 10,000, and 1 at first. Moving and marking keep
  it.
- Only a result is multiplied by the dilution. The controls, rich, faint, traces and the top go by
  the cup as read.
- A dilution above 1 is shown last in a sample's notes, as its duplicate's only note, and after the
  name in the printed grid. The question before a run says how many samples need diluting, if any
  do.
- A recorded run's screen shows a dilution too, with the result if it's accepted, as in `x10 = 200`
  or `x10 mean 220`. A run that has a diluted sample or a mean needs a wider list, so at 80 columns
  its screen leaves out the picture of the tray.
- The cup list, the results and the rerun list end with the column `dilution`, which is empty for
  checks and blanks.
- "Duplicate result" may be typed in any case of letters. A mean may have seven decimals.

Readings
- A folder code is up to six letters A to Z or digits, kept in capitals. With none, the question
  before a run starts says so.
- Neither a folder in `readings/` nor a file whose name begins with a dot is offered.
- Cells may be separated by commas, tabs, bars or semicolons. With semicolons, a comma is a decimal
  mark. Readings are rounded to six decimals.
- In a cell `<N`, N has to be above 0, and is written and rounded like the file's other numbers.
  There may be spaces after the `<`. It's shown and written as `<N` everywhere. Its decimal mark
  counts among the file's only if it's a reading.
- `OVER` may be in any case of letters. Like a cell that begins with `>`, it has no number, and is
  shown and written as `OVER`. In a run with no top, it's no reading, and nor is any other cell that
  isn't a number.
- A file is refused whole if it has a repeated row, a number beyond a billion, both points and
  commas among its numbers, or no numbers at all, even if it has `OVER` cells.

The folder
- A withdrawn run keeps its number and takes no readings, and its files are replaced by
  `run-NNN-withdrawn.txt`.
- A change that can't be saved isn't made, and is taken out of `lab.json` if it got that far. If
  that fails too, the screen warns that the change may be back at the next start.
- A report that's missing is written at the next start. One that's there is never written over, so
  readings that are typed into a cup list stay there unless its run is withdrawn.
- The program won't start on a `lab.json` that fails the checks of its runs' layout, and it leaves
  the file alone.
- Only one copy of the program can use a folder at a time.
- Once a copy has found that its folder has changed, it also refuses to load readings. It goes on
  refusing until it's quit, even if the folder is put back as it was.
- In an older folder, a rule that didn't exist yet starts as in a new one: no code, a carry-over
  rate of 0.1, no top, a step of 10 and `first`. Every dilution is 1. Its runs that have already
  started get the same, except that their rate is 0.
- An older folder's run that's still waiting is judged by today's rules for readings below zero, for
  which soil leaves a trace, and for a duplicate after a failed blank.
