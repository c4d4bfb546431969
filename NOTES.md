# Notes

## Open questions
None.

## Rules that must always hold
1. A grasp whose fingers meet anything before the jaws close is rejected.
2. As the jaws close, the fingers may meet the part, and nothing else.
3. A rejection names the first step with a contact, and the first voxel in that step.
4. A grasp's clearance is exactly the narrowest gap from a swept voxel, and is never overstated.
5. Every usable grasp is ranked once, by decreasing clearance, and ties keep their input order.
6. A crash of the model never changes a verdict, which list a grasp is in, or the ranking.
7. No verdict rests on a voxel outside the grid.
8. No verdict rests on a sweep with a step missing, and no grasp that leaves the grid is usable.
9. A grasp is ranked exactly when it has no forbidden contact, stays in the grid, and both of its fingers meet the part as the jaws close.
10. Every grasp is in the report exactly once, and one that collides is always under `Rejected:`.
11. A grasp is judged at exactly the pose that its own row gives, whatever the other rows say and however the model crashes. A pose that's half given is never judged.
12. The same pose gets the same verdict however it's written: by a grip point or by moving the cell's target, by a roll or by a jaw direction.
13. A grasp that's marked `(same as NAME)` names an earlier row that it repeats, and that has the very same verdict.
14. `--repeats` only adds marks. It never changes a verdict or a rank, and without it nothing is marked.
15. A grasp whose finger gets a thousandth of a voxel's length into something that it mustn't meet is rejected.
16. The same finger gets the same report, however it's divided into blocks.

## Other rules
- If a grasp crashes the model in all three attempts, there's no report, and every such grasp is named. A ranking without it could be a different ranking.
- Nothing is known about the space outside the grid. A contact inside the grid still rejects a grasp that leaves it, and with no contact, the grasp is listed under `Not checked:`. The grid's edge doesn't count toward clearance.
- Each finger closes by itself, until it meets the part or reaches the middle, and the part doesn't move.
- A finger doesn't sweep a voxel that it only rests against, so a usable grasp can have a clearance of 0.
- A depth of exactly a ten-thousandth of a voxel is resting, and so is up to 1e-11 of a voxel more, which is put down to rounding.
- The ten-thousandth doesn't apply to counting steps. A standoff that's more than a billionth of a voxel over a whole number of them has one more step.
- Within a step, the first voxel is the one with the lowest x, then y, then z. In the closing step, that only decides among those reached in the same voxel's length of travel.
- A finger never closes past the middle, so one that first touches the part just as it gets there doesn't press into it, and doesn't meet it.
- A voxel that's both part and fixture counts as fixture.
- Clearances are ranked exactly, and shown rounded down to 0.01 mm. Rejected and unchecked grasps are listed in input order.
- An exception in the model is treated as a crash.
- The cell has to be a file and not a pipe. Its path has to be UTF-8, and can't be one such as /dev/stdin. If it has changed when the model reloads it, there's no report, and the exit code is 3.
- A cell is refused if its diagonal is too long for a float, in hundredths of a millimeter.
- A grasps file with no grasps is refused, and so is one in which two columns have the same name, even if they'd be ignored.
- Each ignored column that has a name is named once on standard error, even if the run then fails. A column that's refused for its case isn't called ignored, and only A to Z count as capitals.
- A grip point outside the grid is a mistake in the input. One within a billionth of a voxel of the outer face counts as on it, and so as inside.
- A jaw direction less than 1 degree from the line of the approach is a mistake in the input. One that falls short by under a trillionth of a degree is put down to rounding, and allowed.
- Whole turns are taken off a roll as it's written, before it's rounded to a float, so `3.6e300` is no roll at all. As in any column, a number too large for a float is refused.
- With `--repeats`, two usable grasps have the same verdict if their clearances are equal before rounding, wherever the narrowest gap is.
- A lopsided finger's half turn is marked as a repeat if its verdict is the same, though its lug is on the other side.
- Repeats are found by comparing floats. So that rolls written a trillionth of a degree apart always match, their floats may be up to 1.06 trillionths apart.
- If the model can't sweep a row, a repeat of that row gets three attempts of its own.
