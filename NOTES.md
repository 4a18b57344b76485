# Notes

## Open questions
SPEC.md is a short brief. These are the answers chosen for what it leaves open, and the lab should
confirm them.

- **What are the lab's numbers?** They can all be edited, and a new lab starts with placeholders.
- **Does a duplicate count as a sample between checks?** Yes. Blanks don't.
- **What does a failed blank or duplicate spoil?** A blank spoils the samples after it, up to the
  next blank. A duplicate spoils only its own sample.
- **What does the instrument export?** A CSV file with an id and a reading for each cup, in the
  order measured. A cell that isn't a number, such as `OVER` or `<0.01`, counts as no reading.
- **Is there more than one reading for a cup?** No. A lab's folder is for one analyte, in one unit.

## Rules that must always hold
1. No stretch holds more samples than the lab allows between checks.
2. A result is accepted only if the checks on both sides of it passed.
3. A sample expected to be faint never directly follows a rich one without a blank.
4. No sample goes missing. Rearranging keeps them all, each gets one cup of its own in a run, and one
   whose result isn't accepted goes back in the queue.
5. A reading is never put against the wrong cup or the wrong run.
6. Once a run has started, its tray and its rules never change.
7. What the screen shows has been saved.
