# Notes

## Open questions
None.

## Rules that must always hold
1. The fingers may meet nothing before the jaws close, and only the part as they close. A grasp that meets anything else is always listed under `Rejected:`, even if it gets only a thousandth of a voxel's length into it. Any other grasp is ranked exactly when it stays in the grid and both of its fingers meet the part.
2. A rejection names the first step with a contact, and the first voxel in that step.
3. A grasp's clearance is exactly the narrowest gap from a swept voxel, and is never overstated.
4. Every grasp is in the report exactly once. The usable ones are ranked by decreasing clearance, and ties keep their input order.
5. A crash of the model never changes the pose that a grasp is judged at, its verdict, the list that it's in or the ranking.
6. No verdict rests on a voxel outside the grid, or on a sweep with a step missing.
7. A grasp is judged at exactly the pose that its own row gives, whatever the other rows say. A pose that's half given is never judged.
8. The same pose and the same finger get the same report however they're written: by a grip point or by moving the cell's target, by a roll or by a jaw direction, and in any division into blocks.
9. `--repeats` only adds marks, and without it there are none. It never changes a verdict or a rank, and `(same as NAME)` names an earlier row that the grasp repeats, and that has the very same verdict.

## Other rules

### Sweeps and verdicts
- The grid's edge doesn't count toward clearance.
- Each finger closes by itself, until it meets the part or reaches the middle, and the part doesn't move. One that first touches the part just as it reaches the middle doesn't press into it, and so doesn't meet it.
- A depth of up to 1e-11 of a voxel over the ten-thousandth is put down to rounding, and is still resting.
- A standoff that's more than a billionth of a voxel over a whole number of voxels has one more step.
- Within a step, the first voxel is the one with the lowest x, then y, then z. In the closing step, that only decides among those reached in the same voxel's length of travel.
- A voxel that's both part and fixture counts as fixture.
- Clearances are ranked exactly, and shown rounded down to 0.01 mm. Rejected and unchecked grasps are listed in input order.

### Crashes
- An exception in the model is treated as a crash.
- If a grasp crashes the model in all three attempts, there's no report, and every such grasp is named. A ranking without it could be a different ranking.
- If the cell has changed when the model reloads it, there's no report, and the exit code is 3.

### Input
- The cell has to be a file and not a pipe. Its path has to be UTF-8, and can't be one such as /dev/stdin.
- A cell is refused if its diagonal is too long for a float, in hundredths of a millimeter.
- A grasps file with no grasps is refused, and so is one in which two columns have the same name, even if they'd be ignored.
- An ignored column is named even if the run then fails. A column that's refused for its case isn't called ignored, and only A to Z count as capitals.
- A grip point within a billionth of a voxel of the grid's outer face counts as on it.
- A jaw direction that falls short of 1 degree from the approach by under a trillionth of a degree is put down to rounding, and allowed.
- Whole turns are taken off a roll as it's written, before it's rounded to a float, so `3.6e300` is no roll at all. As in any column, a number too large for a float is refused.

### Repeats
- Two usable grasps have the same verdict if their clearances are equal before rounding, wherever the narrowest gap is.
- Repeats are found by comparing floats. So that rolls written a trillionth of a degree apart always match, their floats may be up to 1.06 trillionths apart.
- If the model can't sweep a row, a repeat of that row gets three attempts of its own.
