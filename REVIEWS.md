# Reviews

## 2027-01-09, of 7530b60
I drove the built program on an 80 by 24 terminal, and found one bug. I found none in the layout,
the verdicts, the dilutions or the means.

What I tried
- The ticket's cases, with a folder saved by the build before it, and 25 random runs with `mean`.
  Their results files and screens agreed with my own arithmetic.
- Odd names, and keys, clicks and pastes in and around the dialogs.
- Readings files with other separators and encodings, odd cells and odd file names, and ones that
  were doubled, cut short, linked, or replaced after the preview. The cup list fed back in.
- A second copy through a link, and a folder that's moved or replaced while it's open.
- 10,000 samples, all duplicated: under 0.1 s a step, or 1 to 2 s if they're all in one stretch.
  A folder with 1,500 runs of 200 samples: under 2 s to open, and about 0.2 s a change.

### Bug: a copy that's left open saves over a folder that has been replaced
Input
1. Run `tmp/main lab`. Add Old Farm, O1..O3, and record run 1 with 50, 0, 20, 24, 30, 12, 50. Leave
   the program open.
2. Put the folder away, as at the end of a year: `mv lab lab-2026`.
3. In another terminal, run `tmp/main lab`. Add New Farm, N1..N3, record its run 1 with 50, 0, 40,
   41, 42, 43, 50, and add N4..N6.
4. In the first terminal, add Old Farm, O4. Quit both, and open `lab` again.

The right answer: step 4's change is refused, or goes to `lab-2026`, and `lab` keeps New Farm's
work. NOTES.md says that only one copy can use a folder at a time, that no sample goes missing
(rule 4), and that a recorded run keeps every id, verdict and result (rule 9).

What it did: it said "Added 1 sample for Old Farm", and put the old lab in the new `lab/lab.json`.
N4..N6 are gone. The folder opens with no warning, and its screen shows run 1 as Old Farm's O1..O3,
while `run-001-results.csv` has New Farm's N1..N3 under the same ids.

One copy is enough to lose work. With run 1 waiting and the program open, I copied the folder,
recorded run 1 and added a batch in the copy, and copied its files back. The next change in the open
program dropped both from `lab.json`, with no warning. The folder then wouldn't open, since
`lab.json` was out of date.

### For the owner to decide
These follow README.md and NOTES.md, or aren't covered there, but could hurt. Each has the starting
rules and the batch N1..N3, unless it says otherwise.

1. **A check after `OVER` is judged as read, so a trace can hide a drift.** With a top of 500 and
   the readings 50, 0, 20, 21, 30, `OVER`, 46, N1 and N2 are accepted. With 6000 in place of `OVER`,
   the same check fails and both are rerun.
2. **A thousands mark can make a result 1,000 times too low.** In a file with semicolons and the
   readings 50, 0, 20, 21, 30, `1.500`, 50, N3 is accepted as 1.5. The same goes for `1,500`.
   README.md warns of it, but the screen doesn't.
3. **A mean can take in a reading that a sample would be rerun for.** This is the third open
   question in NOTES.md. With `mean`, "Duplicate every" at 1, 3 samples between checks and N1..N2,
   the readings 50, 0, 20, 24, 6, 50, 40, 7, 50 give N2 6.5, though its duplicate directly follows
   a blank that read 40. With N1 alone at x100, the readings 50, 0, 5.1, 4.2, 50 give 465, though
   4.2 is too dilute.
4. **A file that's cut inside its last number is taken.** If the closing check's 55.9 is cut to 55,
   with no line ending, all three samples are accepted. From the whole file, none is.
5. **Readings that are already multiplied back are multiplied again.** At x10, 200 gives 2000.
   README.md warns of it, and the cup list gives the instrument a `dilution` column.
6. **Links to the instrument's files don't work.** A linked file in `readings/` isn't offered, and
   the screen says to put a file there. If `readings/` is itself a link out of the folder, the
   program won't start, and its message tells the technician to edit `package.stet`.

## 2027-01-09, second review, of 4006e1f
The code is as it was for the review above, so its bug and its six cases are still open. I looked
where it didn't, again with the built program on a terminal, and found one more bug.

What I tried
- Losing `lab.json`, doing as the refusal says, and getting it back. Restoring another folder's.
- 84 random runs recorded by the builds of ed5ef34, 6e0bdfe, c986b91 and 39f5ff8, in folders passed
  from one build to the next, or straight to this one. Their results and rerun lists, written afresh
  after a change of rules, kept every cell that they had.
- About 2,000 random adds, moves, rushes, marks, dilutions, removals, undos, starts and withdrawals,
  by key. After each, the saved queue agreed with a model of my own.
- Readings files with extra, repeated, short and badly quoted columns, as far as the preview.
- The largest and smallest rules across a restart, names with bad bytes, long names, screens as
  small as 40 by 12 and 80 by 6, and closing the terminal in the middle of a form.

### Bug: a `lab.json` that's put back takes over a different run with the same number
Unlike the bug above, this needs no open copy, so README.md's advice to quit first doesn't help.

Input
1. Run `tmp/main lab`. Add Ash Farm, N1..N3, start run 1, and quit.
2. Mislay `lab/lab.json`, by moving it elsewhere. The program refuses to start, and says "Put the
   latest one back. If that's lost, move the files…". Move run 1's files out of `runs/`, as it says.
3. Run it again. Add Birch Farm, B1..B3, start run 1, and quit.
4. The mislaid `lab.json` turns up. Put it back, and run the program.
5. Fill in a copy of `runs/run-001-cups.csv`, which is Birch Farm's, with 50, 0, 40, 41, 42, 43, 50.
   Put it in `readings/`, and press `2`, `l`, Enter and `y`.

The right answer: at step 4 it refuses to start, names the report and changes nothing. NOTES.md says
that it does so if `runs/` has a report of a start that `lab.json` doesn't have, and this one has no
run of Birch Farm's. Nor may a reading be put against the wrong cup or run (rule 5).

What it did: it opened with no warning, and took the file, though its rows name Birch Farm's B1..B3.
`run-001-results.csv` gives Ash Farm's N1, N2 and N3 the accepted results 40, 42 and 43, which are
from Birch Farm's soil. Birch Farm's tray map and cup list are overwritten with Ash Farm's, so
nothing in `runs/` shows the mix-up.

Folder codes don't prevent it. I recorded run 1 in two folders, with the codes ZN and CU, and copied
CU's `lab.json` into ZN's folder, as if restoring the wrong backup. It opened with no warning, and
showed N1 as 40 while its results file has `ZN-R1-T1-A3` as 20.

### For the owner to decide
As above, each has the starting rules and the batch N1..N3, unless it says otherwise.

1. **Pressing Enter twice on "Top of range" clears it.** The form opens empty, and empty means no
   top. There's no notice, and the question before a run doesn't mention it. With a top of 500
   cleared so, 50, 0, 20, 21, 30, 620, 50 gives N3 an accepted 620.
2. **Soil just below "Rich from" leaves no trace, at any rate.** At a rate of 1%, the readings 50,
   0, 20, 21, 99, 1, 50 give N3 an accepted 1, though 1% of 99 is nearly all of that. After 100 in
   place of 99, even a 9 is rerun.
3. **A failed blank casts no doubt on the samples before it.** With 3 samples between checks, the
   readings 50, 0, 20, 21, 4.5, 54, 4, 30, 54 give N2 an accepted 4.5, though two cups later a blank
   reads 4. The same rise in the baseline leaves the check between them within its tolerance.
4. **A duplicate in an untrusted stretch still vouches for its sample.** With 1 sample between
   checks and N1 alone, 50, 0, 20, 50, 0, 20, 25 accepts N1, and shows its duplicate as `passed`,
   though the next check reads half its value. The first open question in NOTES.md touches on this.
5. **`u` after changing a rule undoes something else.** Add the batch, change a rule, and press `1`
   and `u`. The rule stays, the batch goes, the notice is just "Undone.", and there's no redo.
6. **A comma in a pasted cell makes two samples.** The column `Field 3, north` and `Field 4, south`
   adds four.
7. **Some names don't survive the reports.** The plots `+N` and `-N` are written as `'+N` and `'-N`,
   even in the instrument's cup list. `007` and `7`, or `1.10` and `1.1`, are written with no such
   mark, so a spreadsheet is likely to show each pair as one name. I had none to try.
8. **Columns that aren't used can get a good file refused.** With the heading
   `id,reading,unit,weight,unit`, it says "That isn't a CSV file". With
   `id;reading;Cu, total, dry, mg/kg` and decimal commas, it says that there's no column called id.
9. **Undo's memory grows until a run is started, withdrawn or recorded.** Moving one sample 300
   places took the program from 5 to 24 MB with 500 samples, and from 10 to 340 MB with 10,000.
