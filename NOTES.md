# Notes

## Open questions
None are open.

## Rules that must always hold
1. No stretch holds more samples than the lab allows between checks.
2. A result is accepted only if the checks on both sides of it passed.
3. A sample expected to be faint never directly follows a rich one without a blank.
4. No sample goes missing. Rearranging keeps them all, each gets one cup of its own in a run, and one
   whose result isn't accepted goes back in the queue.
5. A reading is never put against the wrong cup or the wrong run. A run never takes readings whose
   ids have a different code from its own.
6. Once a run has started, its tray and its rules never change. Nor do recorded readings.
7. What the screen shows has been saved.
8. No result is accepted that the lab's carry-over rate puts in doubt.
9. A run that's already recorded keeps every id, verdict and result.
10. A result comes only from its own sample's cups in one run, at the dilution on that run's tray
    map, and never from a cup that's over range.
11. With "Duplicate result" at `first`, a result is its own cup's reading times that dilution.
12. The program never saves over work that it hasn't read, or takes another run's reports for its
    own.
13. No new result is worked out from a reading whose nearest blank before it failed, or that the
    carry-over rate puts in doubt.

## Other rules
Laying out
- The lab's numbers can all be edited, and a new lab starts with placeholders.
- An entry that's empty, or only spaces, is refused for every rule. Typing `-` clears "Top of range"
  or "Folder code", and their forms say so. No other rule takes it.
- A duplicate counts as a sample between checks. A blank doesn't.
- Each stretch opens with a check and a blank, and is filled to the limit.
- A blank also goes between a rich sample and a check, so that a trace can't hide a drift.
- The first sample of a run is duplicated, and then every Nth. The duplicate is the next soil to be
  measured, which may be in the next stretch.
- A run takes the whole queue, on as many trays as it needs. A tray has up to 26 rows and columns.
- A batch may be split by moving its samples. Then `[` and `]` move just the part under the cursor.
- In the tray map's grid, the batch's number comes before a sample's or a duplicate's name, as in
  `#2 N1`.
- Commas, line breaks and tabs separate sample names, so a column or a row can be pasted.
- Names in a batch must differ by more than case. One range makes at most 10,000 of them.
- Undo covers changes to the queue, back to when the program was opened or a run was last started,
  withdrawn or recorded.

Judging
- A control that's exactly at its limit passes, and one with no reading fails.
- A blank fails if it's too far from zero in either direction.
- A failed blank spoils the samples after it, up to the next blank. A failed duplicate spoils only
  its own sample.
- A reading of `<N` fails a check, and in any other cup is judged as N.
- A duplicate passes if the pair differ by no more than the tolerance, as a share of their mean, or
  by no more than the blank limit. That holds even if its own sample is over range, so long as that
  has a number.
- A sample that's expected to be faint, or reads faint, is rerun if the soil directly before it read
  rich or wasn't read. That holds at any carry-over rate.
- The carry-over rate is 0 to 100%, with up to three decimals. That share of soil's reading is the
  trace in the very next cup, though for a check, only if the soil read rich. A rate of 0 turns off
  the next two rules.
- A sample is rerun for carry-over if its trace is more than the blank limit, and also more than the
  check tolerance as a share of its own reading. So is any sample directly after soil that wasn't
  read. Either comes back as `faint?`, even if it's given an earlier reason. A sample with no number
  has nothing to weigh a trace against, so it does that only after soil that wasn't read.
- A check passes only if it's within the tolerance both as read and with its trace taken off. After
  soil that wasn't read, it's judged as read.
- Blanks and duplicates are judged as read, and no trace is ever taken off a result.
- A sample that reads further below zero than the blank limit is rerun. That holds in an older
  folder's run that's still waiting, but not in one that was recorded before there was such a rule.
- A sample is given one reason, the first of: check failed, no reading, over range, below zero,
  blank failed, carry-over, duplicate failed, too dilute.
- The Runs screen names as many untrusted stretches as fit in four lines, and then shows `…`.
- Reruns and a withdrawn run's samples go to the front of the queue, but behind rush jobs unless
  they're rush too. An ordinary rerun that read rich or faint is marked so. Reruns have no limit.
- Whatever its mark, a rerun is laid out as rich if it or its duplicate read rich or wasn't read,
  and as faint if it read faint or the rate put it in doubt. Where the mark doesn't say so, its
  notes show `rich?` or `faint?`. Marking it again clears those, and typing a dilution doesn't.

Range and dilutions
- "Top of range" is a number above 0, or empty, as it is at first. With no top, nothing is over
  range. "Dilution step" is a whole number from 2 to 100, and 10 at first.
- A run won't start with a top that isn't above the check value, and above "Faint up to" times the
  step. The refusal says which.
- A sample's dilution is a whole number from 1 to 10,000, and 1 at first. Its duplicate has the
  same. `d` sets the selected sample's, and `D` that of all its batch's queued samples. Moving,
  marking and withdrawing keep it.
- A cup is over range if it reads above the top, or its cell is `OVER`, in any case of letters, or
  begins with `>`. Those two cells have no number, and are shown and written as `OVER`.
- A control that's over range fails, and a sample is rerun.
- Soil that's over range counts as having read rich, even below "Rich from". A sample directly after
  it is treated as after soil that wasn't read. A check there must still pass with the trace taken
  off, if the soil has a number.
- If a sample or its duplicate was over range, the sample comes back at its dilution times the run's
  step, or 10,000 if that's less, whatever its reason.
- A sample with a dilution above 1 that reads faint, or `<N`, is too dilute. Only with that reason,
  it comes back at its dilution divided by the run's step, rounded up. Any other rerun keeps its
  dilution.
- Only a result is multiplied by the dilution, and exactly. The controls, rich, faint, traces and
  the top go by the cup as read.
- A dilution above 1 is shown like `x10`: last in a sample's notes, as its duplicate's only note,
  after the name in the printed grid, and on a recorded run's screen, with the result if it's
  accepted. The question before a run says how many samples need diluting, if any do.
- A recorded run that has a diluted sample or a mean needs a wider list, so at 80 columns its screen
  leaves out the picture of the tray.
- The cup list, the results and the rerun list end with the column `dilution`, which is empty for
  checks and blanks. In the rerun list it's the dilution that the sample comes back at.

Means
- "Duplicate result" is `first` or `mean`, typed in any case of letters. It's `first` in a new
  folder, and in an older one and all the runs that it has started.
- With `mean`, an accepted sample that has a duplicate gets the mean of the two readings, times its
  dilution. That's exact, so it may have seven decimals.
- It keeps its own reading if either cell is `<N` or below 0, if a check on either side of the
  duplicate failed, if the nearest blank before the duplicate failed, or if the duplicate's trace is
  one that a sample would be rerun for. None of those changes a verdict or a rerun.
- A diluted duplicate that read faint stays in the mean.
- In the results file, a mean is the `result` of the sample's row, and the duplicate's is empty. A
  recorded run's screen has it on the sample's line, as `mean 22` or `x10 mean 220`.

Readings and files
- A folder code is up to six letters A to Z or digits, kept in capitals. With none, the question
  before a run starts says so.
- The instrument's file is a CSV with an id and one reading for each cup, in the order measured. A
  folder is for one analyte, in one unit.
- A cell `<N` is a reading if N is above 0 and no more than the run's blank limit. It may have
  spaces after the `<`, and N is written and rounded like the file's other numbers. It's shown and
  written as `<N` everywhere. Its decimal mark counts among the file's only if it's a reading.
- Any other cell that isn't a number is no reading. In a run with no top, that includes `OVER`.
- A file is refused whole if it has an id that isn't in the run, a repeated or misordered row, a
  number beyond a billion, both points and commas among its numbers, or no numbers at all, even if
  it has `OVER` cells. Cups that it leaves out have no reading.
- Cells may be separated by commas, tabs, bars or semicolons. With semicolons, a comma is a decimal
  mark. Readings are rounded to six decimals.
- Recording readings is final. A withdrawn run keeps its number and takes no readings, and its files
  are replaced by `run-NNN-withdrawn.txt`.
- A change that can't be saved isn't made, and is taken out of `lab.json` if it got that far. If
  that fails too, the screen warns that the change may be back at the next start.
- A folder from before codes and rates opens with no code and a carry-over rate of 0.1 for its next
  run. Its runs that have already started have no code and a rate of 0.
- A run that was recorded while only rich soil left a trace, and a mean took no account of blanks,
  is still judged that way. An older folder's run that's waiting has today's rules for both.
- A folder from before dilutions opens with no top, a step of 10 and every dilution 1.
- A report that's missing is written at the next start. One that's there is never written over, so
  readings that are typed into a cup list stay there unless its run is withdrawn.
- The program won't start on a `lab.json` that has a run which breaks rule 1 or 3, has a check
  directly after a rich sample, or doesn't begin and end with a check. It leaves the file alone.
- Nor will it start if `runs/` has a report of a start, a withdrawal or readings that `lab.json`
  doesn't have, as when that's missing or is an old backup. It names the report and changes nothing.
  The same goes for a report that isn't of the saved run with its number, by the rule in README.md.
- Only one copy of the program can use a folder at a time.
- Once a copy has found that its folder has changed, it also refuses to load readings. It goes on
  refusing until it's quit, even if the folder is put back as it was.
