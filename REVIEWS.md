# Reviews

## 2027-01-09, of 7530b60
I drove the built program on an 80 by 24 terminal, and found one bug. I found none in the layout,
the verdicts, the dilutions or the means.

What I tried
- The ticket's cases, with a folder saved by the build before it, and 25 random runs with `mean`.
  Their results files and screens agreed with my own arithmetic.
- Odd names, and keys, clicks and pastes in and around the dialogs.
- Readings files with other separators and encodings, odd cells and odd file names, and ones that
  were doubled, cut short, linked, or replaced after the preview. The cup list fed back in.
- A second copy through a link, and a folder that's moved or replaced while it's open.
- 10,000 samples, all duplicated: under 0.1 s a step, or 1 to 2 s if they're all in one stretch.
  A folder with 1,500 runs of 200 samples: under 2 s to open, and about 0.2 s a change.

### Bug: a copy that's left open saves over a folder that has been replaced
Input
1. Run `tmp/main lab`. Add Old Farm, O1..O3, and record run 1 with 50, 0, 20, 24, 30, 12, 50. Leave
   the program open.
2. Put the folder away, as at the end of a year: `mv lab lab-2026`.
3. In another terminal, run `tmp/main lab`. Add New Farm, N1..N3, record its run 1 with 50, 0, 40,
   41, 42, 43, 50, and add N4..N6.
4. In the first terminal, add Old Farm, O4. Quit both, and open `lab` again.

The right answer: step 4's change is refused, or goes to `lab-2026`, and `lab` keeps New Farm's
work. NOTES.md says that only one copy can use a folder at a time, that no sample goes missing
(rule 4), and that a recorded run keeps every id, verdict and result (rule 9).

What it did: it said "Added 1 sample for Old Farm", and put the old lab in the new `lab/lab.json`.
N4..N6 are gone. The folder opens with no warning, and its screen shows run 1 as Old Farm's O1..O3,
while `run-001-results.csv` has New Farm's N1..N3 under the same ids.

One copy is enough to lose work. With run 1 waiting and the program open, I copied the folder,
recorded run 1 and added a batch in the copy, and copied its files back. The next change in the open
program dropped both from `lab.json`, with no warning. The folder then wouldn't open, since
`lab.json` was out of date.

### For the owner to decide
These follow README.md and NOTES.md, or aren't covered there, but could hurt. Each has the starting
rules and the batch N1..N3, unless it says otherwise.

1. **A check after `OVER` is judged as read, so a trace can hide a drift.** With a top of 500 and
   the readings 50, 0, 20, 21, 30, `OVER`, 46, N1 and N2 are accepted. With 6000 in place of `OVER`,
   the same check fails and both are rerun.
2. **A thousands mark can make a result 1,000 times too low.** In a file with semicolons and the
   readings 50, 0, 20, 21, 30, `1.500`, 50, N3 is accepted as 1.5. The same goes for `1,500`.
   README.md warns of it, but the screen doesn't.
3. **A mean can take in a reading that a sample would be rerun for.** This is the third open
   question in NOTES.md. With `mean`, "Duplicate every" at 1, 3 samples between checks and N1..N2,
   the readings 50, 0, 20, 24, 6, 50, 40, 7, 50 give N2 6.5, though its duplicate directly follows
   a blank that read 40. With N1 alone at x100, the readings 50, 0, 5.1, 4.2, 50 give 465, though
   4.2 is too dilute.
4. **A file that's cut inside its last number is taken.** If the closing check's 55.9 is cut to 55,
   with no line ending, all three samples are accepted. From the whole file, none is.
5. **Readings that are already multiplied back are multiplied again.** At x10, 200 gives 2000.
   README.md warns of it, and the cup list gives the instrument a `dilution` column.
6. **Links to the instrument's files don't work.** A linked file in `readings/` isn't offered, and
   the screen says to put a file there. If `readings/` is itself a link out of the folder, the
   program won't start, and its message tells the technician to edit `package.stet`.
