# runorder

runorder is a full-screen terminal program for a soil lab. You arrange customers' batches and rush
jobs, and it lays out the tray. When the instrument's readings are loaded, it finds the results that
can't be trusted and queues those samples to be rerun.

The instrument measures its cups in order. It drifts slowly, and it can carry a trace of one sample
into the next, so the program puts three kinds of control among the samples:
- A **check** has a known value, so it shows drift. The cups between two checks are a *stretch*, and
  their results count only if both checks passed.
- A **blank** should read zero. It shows whether the baseline has moved, and it washes out a rich
  sample's trace before a faint sample or a check.
- A **duplicate** is a second cup of a sample. It shows whether the reading can be repeated.

## A first run
Build the program and start it:

    stet build
    tmp/main lab

`lab` is the folder that keeps the work, and it's created if it's missing. Every change is saved at
once. The keys are listed on each screen, the arrows move the cursor, and `q` quits.

1. Press `3` to see the lab's rules. They start as placeholders, so set your own for real work, but
   leave them for this example.
2. Press `1` and then `a`. Type `Ash Farm`, Enter, `N1..N3`, Enter. The screen lists seven cups: a
   check, a blank, N1, its duplicate, N2, N3 and a check.
3. Press `s` and `y` to start the run. Its tray map is now in `lab/runs/`.
4. Save this as `lab/readings/run-1.csv`. It stands for the instrument's file, which needs the
   columns `id` and `reading`.

       id,reading
       R1-T1-A1,50.4
       R1-T1-A2,0.02
       R1-T1-A3,21.0
       R1-T1-A4,21.6
       R1-T1-A5,340
       R1-T1-A6,1.9
       R1-T1-A7,52.1

5. Press `l`, Enter and `y`. The screen says `2 accepted, 1 to rerun`. N1 and N2 are accepted. N3
   is faint and followed a sample that turned out rich, so it's on the rerun list (`r`) and back in
   the queue.

| In `lab/runs/` | What it has |
|-|-|
| `run-001-tray.txt` | The tray map, to print |
| `run-001-cups.csv` | The cups' ids for the instrument, with an empty column for the readings |
| `run-001-results.csv` | Each reading and its verdict. Only accepted ones are in the `result` column |
| `run-001-rerun.csv` | The rerun list, with each sample's reason and the dilution that it comes back at |

## Arranging the work
You can type a batch's names, or paste a column or a row of them. Commas, tabs and line breaks all
separate names, so a comma in a pasted cell makes two samples. In the CSV files, a name such as `+N`
is written as `'+N`, so that a spreadsheet won't take it for a formula.

Rearrange the queue as you like, and mark samples as faint (`f`) or rich (`r`). The controls move to
suit. If a rush job turns up after a run has started, `w` takes the run back.

`u` undoes changes to the queue, back to when the program was opened or a run was last started,
withdrawn or recorded. Its memory grows until the next of those. It never undoes a change of rule.

On the Rules screen, an empty entry is refused. To clear "Top of range" or "Folder code", type `-`.
NOTES.md has the details of how the controls are placed and judged.

## The instrument's file
A cell such as `<0.01` is a reading too, if its number is within the blank limit. These limits are
worth knowing:
- Export the numbers with no thousands marks. `1.500` is one and a half if it has its file's only
  mark.
- A file that's cut off inside its last number is taken, with the shorter number.
- Two columns of one name get a file refused. So can many commas in a heading that has semicolons.
- Linked readings aren't used. A link in `readings/` isn't offered, and the program won't start if
  `readings/` is itself a link out of the folder.

A folder is for one analyte, in one unit. **Folders that share an instrument need different codes,**
or one folder's run 1 will take the other's file for run 1. Set "Folder code" on the Rules screen.
With the code ZN, the next run's ids are like `ZN-R1-T1-A1` and its tray map's heading gives the
code. It refuses a file whose ids have another code, or none.

## Dilutions
Set "Top of range" on the Rules screen. A sample that reads above it, or whose cell is `OVER` or
begins with `>`, then comes back diluted by the "Dilution step". A diluted sample that reads faint
comes back a step less diluted. To set a dilution yourself, press `d` on a sample, or `D` for all of
its batch's queued samples. The tray map marks each cup that has to be diluted, as in `x10`.

**The instrument's file must give what was in the cup, not multiplied back.** The program multiplies
an accepted reading by its dilution, so don't have the instrument apply the cup list's `dilution`
column as well.

## Means
A sample that has a duplicate is reported by its own reading, unless you set "Duplicate result" on
the Rules screen to `mean`. Then, from the next run, a pair that reads 20 and 24 gives 22, times its
dilution, and the run's screen says `mean 22`. The layout, the verdicts and the reruns are the same.

The sample keeps its own reading if either cell is `<N` or below 0. It also does if the duplicate
can't be trusted, because a check on either side of it or the nearest blank before it failed, or the
carry-over rate puts it in doubt. The results file doesn't say which results are means, so look at
the run's screen for that.

## What the controls can miss
- A failed blank spoils the samples after it, up to the next blank, but casts no doubt on those
  before it.
- A duplicate in an untrusted stretch still vouches for its sample.
- A diluted duplicate that read faint stays in the mean, though a sample would be rerun for that.
- After soil that read `OVER` or wasn't read, nothing is taken off a check, so a trace there can
  still hide a drift.

## Moving and restoring a folder
`lab.json` is the record, and the reports in `runs/` are made from it. The program won't start if a
report isn't of the run that has its number in `lab.json`, as when that's missing, is an old backup
or is another folder's. It names the report, says what to do and changes nothing.

**A report has to say what the program would write for that run,** so one that's been edited is
refused too. Move it out of `runs/`, and it's written again. Only these may differ:
- the cup list's `reading` column, so that readings can be typed there
- a tray map's grids, which repeat its list of cups
- a missing `dilution` column, as earlier versions wrote, if nothing was diluted
- quotes, separators, line endings and blank lines

A spreadsheet that changes a name as it saves, as from `007` to `7` or to another encoding, has
edited the report. And only the reports that are there can show a mix-up: two runs that would have
the same ones can't be told apart, and the files in `readings/` aren't looked at.

**If the folder changes while it's open,** every change is refused from then on, and the screen says
to quit and open it again. That's when the folder has been moved or replaced, when `lab.json` isn't
exactly what this copy last read or saved, or when `runs/` has gained a report of something that
this copy doesn't know of. There are two limits:
- The folder is looked at just before each save. What arrives during the save itself can still be
  lost, and nothing stops another program from copying over `lab.json`. So it's still best to quit
  before you restore or sync the folder.
- A report that's replaced on its own is noticed only when its run is withdrawn or recorded, or at
  the next start.

A folder that an earlier version saved still opens. Once this version has saved to it, an earlier
one won't open it.

Loading checks where a saved run's checks are, and its blanks after rich samples. It doesn't check
that a duplicate follows its own sample, though one that doesn't is never in a mean. If someone
changes `lab.json` by hand, that's otherwise noticed only if it no longer matches a report.

## What's proved
`stet prove` proves these for every input. Here, "soil" is a cup with a sample or a duplicate in it.
A "trace" is what soil carries into the very next cup, by the lab's carry-over rate. Only rich soil
leaves one in a check, or anywhere in a run that an earlier version recorded.

Laying out
- No stretch of a run holds more samples than the lab allows, counting duplicates, and the run
  begins and ends with a check. Neither a sample expected to be faint nor a check directly follows
  one expected to be rich, and a rerun's `faint?` or `rich?` counts as expected. For a run that's
  read from `lab.json`, these are checked as it's loaded, and the check is proved to be exact.
- A run starts with exactly the queue's samples, in their order, and each duplicate is the next soil
  after its own sample, at the same dilution.
- Rush jobs are ahead of other work. Adding, moving or marking samples neither loses nor repeats
  one, and removing a sample or a batch leaves the others as they were. A sample that's moved
  changes places with its neighbor, unless just one of them is rush. Setting a sample's dilution, or
  a batch's, changes nothing else.

Judging
- A result is accepted if, and only if, all of these hold by the run's own rules:
  - The nearest check on each side passed, both as read and with its trace taken off.
  - The sample was read, and no further below zero than the blank limit. A run that was recorded
    before there was such a rule is let off that limit.
  - It isn't over range. If it's diluted, it didn't read faint or `<N`.
  - The nearest blank before it passed. If the sample has a duplicate, that passed too.
  - If it was marked faint or read faint, it isn't directly after soil that read rich, was over
    range or wasn't read.
  - The carry-over rate doesn't put it in doubt, by the rule in NOTES.md.
- In that rule, a check, blank or duplicate that's over range hasn't passed. Nor has a check that
  read `<N`, and any other cup's `<N` counts as N.
- A sample that isn't accepted is given the first reason that applies, in NOTES.md's order.
- The stretches that are found untrusted hold just the samples whose checks failed, and joining them
  for the screen adds none and drops none.

Results
- An accepted sample has a mean if, and only if, its run's rule is `mean` and all of these hold:
  - The next soil in that run is its own duplicate, at the same dilution.
  - Neither cell is `<N` or below 0.
  - The nearest check on each side of the duplicate passed, and the carry-over rate doesn't put the
    duplicate in doubt.
  - The nearest blank before the duplicate passed. A run that was recorded before there was such a
    rule is let off.
- A mean is exactly half of the two readings' sum. They agree by the lab's rule for duplicates, and
  neither is over range.
- The results file has a row for each cup, and a sample's row names that sample. If it was accepted,
  its `result` is exactly its dilution times its mean, or with no mean, times its own cup's reading.
  Every other `result` is empty. The proof stops where the row is handed to the CSV writer.

Reruns
- Recording readings queues every sample that isn't accepted, once, and marks an ordinary one that
  read rich or faint, or was over range. Whatever its mark, a rerun counts as rich if it or its
  duplicate read rich, was over range or wasn't read, and as faint if it read faint or the rate put
  it in doubt. Withdrawing a run returns all of its samples, as they were.
- If a rerun or its duplicate was over range, its dilution is multiplied by the run's step, to at
  most 10,000. Otherwise, if its reason is "too dilute", it's divided by the step and rounded up.
  Any other rerun keeps its dilution.

Loading readings
- No two cups have the same id, in one run or in two runs of one `lab.json`.
- Runs with different folder codes share no id, and nor do a run with a code and one without.
- A file is taken only if each row names a cup of this run, in the tray's order. Each cup then gets
  the reading of the row that names it, or none if no row does.
- Readings are recorded only in the run that they were matched to.

Setting rules
- An entry that's empty or only spaces is refused, and an entry that's refused changes no rule.

Saving
- A lab is saved only after `lab.json` has been read again, and found to be one that this copy keeps
  as its own.
- The lab in memory changes only to one that has just been saved, as JSON that reads back the same.
- Starting, withdrawing or recording a run takes full effect in that lab, unless the save fails, and
  changes no other run.
- No action drops a run or changes its tray or its rules, or its readings once they're recorded.
- Undo can't reach back past the start, withdrawal or recording of a run.

## What's only tested
The rest is left to the tests, which `stet test --scripts` runs.
- **Laying out.** The tests check which samples get a duplicate, the blank that opens each stretch,
  and where in the queue a batch goes when it's added, moved, rushed or put back.
- **Keys and screens.** They check what the screens draw, that each key makes its change to the
  selected sample, and the rest of undo. That includes the `passed` or `FAILED` beside a control,
  the names of the untrusted stretches, and the dialog that carries readings from the preview to
  the `y`.
- **Typing.** They check how names, rules and dilutions are read, that a good entry is taken, that
  only `-` clears a rule, and that no run starts with a top that's too low.
- **Loading readings.** They check how a file is turned into rows and numbers, that a good one is
  taken, and that `OVER` needs a top.
- **Reports.** They check the tray map, the cup list and the rerun list, and that the tray map shows
  the dilution that a result is multiplied by. Of the results file, they check how a number is
  written, the other columns and the file itself.
- **Reruns.** They check that the dilution's steps lead to a result.
- **The folder.** They check that the lab is saved under the right name, that a copy keeps as its
  own just what it last read or wrote, and that it notices a folder that's been moved. They also
  check all that tells whose run a report is of, that the program won't start on an old `lab.json`
  whose next ids have been used, and what happens after a kill or a disk fault.
- **Older folders.** On six that earlier versions saved, they check that a folder's reports are
  taken for its own, that its recorded runs keep their ids, verdicts and results, and that only
  those are let off a later rule.

One test follows generated days of work, and checks that each sample is always in exactly one place.
`test/run.py` takes 20,000 samples through the built program, with `first` and with `mean`.

## The code
| In `src/` | What it's for |
|-|-|
| `rules`, `samples`, `queue`, `sequence`, `tray` | Arranging a run |
| `readings`, `verdicts` | Reading the instrument's file, and judging each cup |
| `means`, `outcome`, `reruns` | What becomes of a sample that's been judged |
| `judging_spec` | The rules for judging, as the claims state them |
| `lab`, `runs` | What's saved, and how it may change |
| `versions` | What each earlier version saved |
| `folder`, `report_match` | The lab's folder, and whose its reports are |
| `reports`, `tray_map` | What the reports say |
| `names`, `rule_form` | What the technician types |
| `main`, `app`, `look`, `view` and `*_view` | The interface |

A module's tests are in it or beside it, and `helpers.tests` has what they share. `src/end_to_end/`
has a file for each topic, whose tests type into the whole interface through `bench.tests`.
