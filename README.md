# runorder

A full-screen terminal program for a soil lab. You arrange customers' batches and rush jobs, and it
places the checks, blanks and duplicates. When the readings are loaded, it finds what can't be
trusted and queues that to be rerun.

    stet build
    tmp/main lab

`lab` is the folder that keeps the work, and is created if it's missing. Every change is saved at
once. The keys are listed on each screen, and the arrows move the cursor.

## A first run
1. Press `3` to see the lab's rules. They start as placeholders, so set your own for real work.
   An empty entry changes nothing. To clear "Top of range" or "Folder code", type `-`.
2. Press `1` and then `a`. Type `Ash Farm`, Enter, `N1..N3`, Enter. You can also paste a column of
   names.
3. Rearrange as you like, and mark samples as faint (`f`) or rich (`r`). The controls move to suit.
   For this example, leave them as they are.
4. Press `s` and `y` to start the run. If a rush job turns up now, `w` takes the run back.
5. Put the instrument's file in `lab/readings/`. It needs the columns `id` and `reading`:

       id,reading
       R1-T1-A1,50.4
       R1-T1-A2,0.02
       R1-T1-A3,21.0
       R1-T1-A4,21.6
       R1-T1-A5,340
       R1-T1-A6,1.9
       R1-T1-A7,52.1

   A cell such as `<0.01` is a reading too, if its number is within the blank limit. Export the
   numbers with no thousands marks: `1.500` is one and a half if it has its file's only mark.
6. Press `l`, Enter and `y`. N1 and N2 are accepted. N3 is faint and followed a sample that turned
   out rich, so it's on the rerun list (`r`) and back in the queue.

| In `lab/runs/` | What it has |
|-|-|
| `run-001-tray.txt` | The tray map, to print |
| `run-001-cups.csv` | The cups' ids for the instrument, with an empty column for the readings |
| `run-001-results.csv` | Each reading and its verdict. Only accepted ones are in the `result` column |
| `run-001-rerun.csv` | The rerun list, with each sample's reason and the dilution that it comes back at |

A folder is for one analyte. **Folders that share an instrument need different codes,** or one
folder's run 1 will take the other's file for run 1. Set "Folder code" on the Rules screen. With the
code ZN, the next run's ids are like `ZN-R1-T1-A1` and its tray map's heading gives the code. It
refuses a file whose ids have another code, or none.

## Moving and restoring a folder
`lab.json` is the record, and the reports in `runs/` are made from it. The program won't start if a
report isn't of the run that has its number in `lab.json`, as when that's an old backup or another
folder's. It names the report, says what to do and changes nothing.

**A report has to say what the program would write for that run,** so one that's been edited is
refused too. Move it out of `runs/`, and it's written again. Only these may differ:
- the cup list's `reading` column, so that readings can be typed there
- a tray map's grids, which repeat its list of cups
- a missing `dilution` column, as earlier versions wrote, if nothing was diluted
- quotes, separators, line endings and blank lines

A spreadsheet that changes a name as it saves, as from `007` to `7` or to another encoding, has
edited the report. And only the reports that are there can show a mix-up: two runs that would have
the same ones can't be told apart, and the files in `readings/` aren't looked at.

**If the folder changes while it's open,** every change is refused from then on, and the screen says
to quit and open it again. That's when the folder has been moved or replaced, when `lab.json` isn't
exactly what this copy last read or saved, or when `runs/` has gained a report of something that
this copy doesn't know of. There are two limits:
- The folder is looked at just before each save. What arrives during the save itself can still be
  lost, and nothing stops another program from copying over `lab.json`. So it's still best to quit
  before you restore or sync the folder.
- A report that's replaced on its own is noticed only when its run is withdrawn or recorded, or at
  the next start.

## Dilutions
Set "Top of range" on the Rules screen. A sample that reads above it, or whose cell is `OVER` or
begins with `>`, then comes back diluted by the "Dilution step". A diluted sample that reads faint
comes back a step less diluted. To set a dilution yourself, press `d` on a sample, or `D` for its
batch. The tray map marks each cup that has to be diluted, as in `x10`.

**The instrument's file must give what was in the cup, not multiplied back.** The program multiplies
an accepted reading by its dilution, so don't have the instrument apply the cup list's `dilution`
column as well.

## Means
A sample that has a duplicate is reported by its own reading, unless you set "Duplicate result" on
the Rules screen to `mean`. Then, from the next run, a pair that reads 20 and 24 gives 22, times its
dilution, and the run's screen says `mean 22`. The layout, the verdicts and the reruns are the same.

The sample keeps its own reading if either cell is `<N` or below 0. It also does if the duplicate
can't be trusted, because a check on either side of it or the nearest blank before it failed, or the
carry-over rate puts it in doubt. The results file doesn't say which results are means, so look at
the run's screen for that.

NOTES.md has the rules for placing and judging the controls.

## What's proved
Here, "soil" is a cup with a sample or a duplicate in it, and a "stretch" is the cups between two
checks. A "trace" is what soil carries into the very next cup, by the lab's carry-over rate. Only
rich soil leaves one in a check, or anywhere in a run that an earlier version recorded.

Laying out
- No stretch of a run holds more samples than the lab allows, counting duplicates, and the run
  begins and ends with a check. Neither a sample expected to be faint nor a check directly follows
  one expected to be rich, and a rerun's `faint?` or `rich?` counts as expected. For a run that's
  read from `lab.json`, these are checked as it's loaded, and the check is proved to be exact.
- A run starts with exactly the queue's samples, in their order, and each duplicate is the next soil
  after its own sample, at the same dilution. Which samples get a duplicate, and the blank that
  opens each stretch, are only tested.
- Rush jobs are ahead of other work. Adding, moving or marking samples neither loses nor repeats
  one, and removing a sample or a batch leaves the others as they were. A sample that's moved
  changes places with its neighbor, unless just one of them is rush. Setting a sample's dilution, or
  a batch's, changes nothing else.
- Only tested: where in the queue a batch goes when it's added, moved, rushed or put back, and that
  each key makes its change to the selected sample.

Judging
- A result is accepted if, and only if, all of these hold by the run's own rules:
  - The sample was read, and no further below zero than the blank limit. A run that was recorded
    before there was such a rule is let off that limit.
  - It isn't over range. If it's diluted, it didn't read faint or `<N`.
  - The nearest check on each side passed, both as read and with its trace taken off. After soil
    that read `OVER` or wasn't read, nothing is taken off, so a trace there can still hide a drift.
  - The nearest blank before it passed. If the sample has a duplicate, that passed too.
  - If it was marked faint or read faint, it isn't directly after soil that read rich, was over
    range or wasn't read.
  - The carry-over rate doesn't put it in doubt, by the rule in NOTES.md.
- In that rule, a check, blank or duplicate that's over range hasn't passed. Nor has a check that
  read `<N`, and any other cup's `<N` counts as N. The `passed` or `FAILED` that's shown beside a
  control is only tested.
- A sample that isn't accepted is given the first reason that applies, in NOTES.md's order.
- The stretches that are found untrusted hold just the samples whose checks failed, and joining them
  for the screen adds none and drops none. Naming them there is only tested.
- An accepted sample has a mean if, and only if, its run's rule is `mean` and all of these hold:
  - The next soil in that run is its own duplicate, at the same dilution.
  - Neither cell is `<N` or below 0.
  - The nearest check on each side of the duplicate passed, and the carry-over rate doesn't put the
    duplicate in doubt.
  - The nearest blank before the duplicate passed. A run that was recorded before there was such a
    rule is let off.
- A mean is exactly half of the two readings' sum. They agree by the lab's rule for duplicates, and
  neither is over range. The duplicate may still be too dilute.
- The results file has a row for each cup, and a sample's row names that sample. If it was accepted,
  its `result` is exactly its dilution times its mean, or with no mean, times its own cup's reading.
  Every other `result` is empty. The proof stops where the row is handed to the CSV writer. Writing
  the number, the other columns and the file itself are only tested, as is that the tray map shows
  the same dilution.
- Recording readings queues every sample that isn't accepted, once, and marks an ordinary one that
  read rich or faint, or was over range. Whatever its mark, a rerun counts as rich if it or its
  duplicate read rich, was over range or wasn't read, and as faint if it read faint or the rate put
  it in doubt. Withdrawing a run returns all of its samples, as they were.
- If a rerun or its duplicate was over range, its dilution is multiplied by the run's step, to at
  most 10,000. Otherwise, if its reason is "too dilute", it's divided by the step and rounded up.
  Any other rerun keeps its dilution. That the steps lead to a result is only tested.

Loading readings
- No two cups have the same id, in one run or in two runs of one `lab.json`. That the program won't
  start on an older `lab.json`, whose next ids have been used, is only tested.
- Runs with different folder codes share no id, and nor do a run with a code and one without.
- A file is taken only if each row names a cup of this run, in the tray's order. Each cup then gets
  the reading of the row that names it, or none if no row does. Turning the file into rows and
  numbers is only tested, as are that a good file is taken and that `OVER` needs a top.
- Readings are recorded only in the run that they were matched to. The dialog that carries them from
  the preview to the `y` is only tested.

Setting rules
- An entry that's empty or only spaces is refused, and an entry that's refused changes no rule. That
  a good one is taken, and that only `-` clears a rule, are only tested.

Saving
- A lab is saved only after `lab.json` has been read again, and found to be one of those that this
  copy keeps as its own. Only tested: that it keeps just what it last read or wrote, that it notices
  a folder that's been moved, and all that it does to tell whose run a report is of.
- The lab in memory changes only to one that has just been saved, as JSON that reads back the same.
  What the screens draw from it, and the file's name, are only tested.
- Starting, withdrawing or recording a run takes full effect in that lab, unless the save fails, and
  changes no other run.
- No action drops a run or changes its tray or its rules, or its readings once they're recorded.
- Undo can't reach back past the start, withdrawal or recording of a run. The rest of undo is only
  tested.

## What's only tested
Besides what's named above: the keys and screens, typed names, rules and dilutions, the refusal of a
top that's too low, the tray map, the cup list, the rerun list, and what happens after a kill or a
disk fault. One test follows generated days of work, and checks that each sample is always in
exactly one place. `test/run.py` takes 20,000 samples through the built program, with `first` and
with `mean`.

Opening an older folder is only tested, on six that earlier versions saved: that its reports are
taken for its own, that its recorded runs keep their ids, verdicts and results, and that only those
are let off a later rule. Once this version has saved to a folder, an earlier one won't open it.

Loading checks where a saved run's checks are, and its blanks after rich samples. It doesn't check
that a duplicate follows its own sample, though one that doesn't is never in a mean. If someone
changes `lab.json` by hand, that's otherwise noticed only if it no longer matches a report.

## The code
| In `src/` | What it's for |
|-|-|
| `rules`, `samples`, `queue`, `sequence`, `tray` | Arranging a run |
| `readings`, `verdicts`, `outcome` | Judging one |
| `lab`, `runs` | What's saved, and how it may change |
| `folder`, `reports` | The files |
| `names`, `rule_form` | What the technician types |
| `main`, `app`, `look`, `view` and `*_view` | The interface |
