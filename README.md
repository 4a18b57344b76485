# runorder

A full-screen terminal program for a soil lab. You arrange customers' batches and rush jobs, and it
places the checks, blanks and duplicates. When the readings are loaded, it finds what can't be
trusted and queues that to be rerun.

    stet build
    tmp/main lab

`lab` is the folder that keeps the work, and is created if it's missing. Every change is saved at
once. The keys are listed on each screen, and the arrows move the cursor.

## A first run
1. Press `3` to see the lab's rules. They start as placeholders, so set your own for real work.
2. Press `1` and then `a`. Type `Ash Farm`, Enter, `N1..N3`, Enter.
3. Rearrange as you like, and mark samples as faint (`f`) or rich (`r`). The controls move to suit.
   For this example, leave them as they are.
4. Press `s` and `y` to start the run. If a rush job turns up now, `w` takes the run back.
5. Put the instrument's file in `lab/readings/`. It needs the columns `id` and `reading`:

       id,reading
       R1-T1-A1,50.4
       R1-T1-A2,0.02
       R1-T1-A3,21.0
       R1-T1-A4,21.6
       R1-T1-A5,340
       R1-T1-A6,1.9
       R1-T1-A7,52.1

6. Press `l`, Enter and `y`. N1 and N2 are accepted. N3 is faint and followed a sample that turned
   out rich, so it's on the rerun list (`r`) and back in the queue.

| In `lab/runs/` | What it has |
|-|-|
| `run-001-tray.txt` | The tray map, to print |
| `run-001-cups.csv` | The cups' ids for the instrument, with an empty column for the readings |
| `run-001-results.csv` | Each reading and its verdict. Only accepted ones are in the `result` column |
| `run-001-rerun.csv` | The rerun list, with a reason for each sample |

NOTES.md has the rules for placing and judging the controls.

## What's proved
- No stretch of a run that the program lays out holds more samples than the lab allows, counting
  duplicates, and the run begins and ends with a check.
- Neither a sample expected to be faint nor a check directly follows one expected to be rich.
- A run has exactly the queue's samples, in their order. Its tray and rules never change afterward.
- A result is accepted only if the nearest check on each side was read and was within tolerance. A
  sample is rerun for a failed check only if one of those two wasn't.
- A faint reading is never accepted directly after a sample that read rich or wasn't read.
- Rush jobs are ahead of other work. Moving samples neither loses nor repeats one, withdrawing a run
  returns all of its samples, and recording readings queues every sample that isn't accepted.

## What's only tested
Placing duplicates, judging blanks and duplicates, matching the instrument's file to the cups, undo,
the screens, the reports, and saving (also with kills and disk faults). A `lab.json` that was edited
by hand is checked for its form, but its runs aren't checked against the layout rules.

## The code
| In `src/` | What it's for |
|-|-|
| `rules`, `samples`, `queue`, `sequence`, `tray` | Arranging a run |
| `readings`, `verdicts`, `outcome` | Judging one |
| `lab`, `runs` | What's saved, and how it may change |
| `folder`, `reports` | The files |
| `names`, `rule_form` | What the technician types |
| `main`, `app`, `look`, `view` and `*_view` | The interface |
