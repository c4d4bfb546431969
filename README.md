# sweepcheck
Ranks a parallel-jaw gripper's candidate grasps by clearance, rejects those that collide, and sets aside those that wouldn't grip the part. A voxel model in Python, in model/, works out what the fingers sweep. The command judges each sweep.

Building it needs Python 3.11 or later and a C compiler. Keep the whole of out/ together.

    stet release -o out/sweepcheck
    out/sweepcheck testdata/cell.txt testdata/grasps.csv

```text
Usable, by clearance:
  1. top-wide: 4.47 mm
  2. tilted: 4.00 mm
  3. top: 2.00 mm
  4. front: 2.00 mm
Rejected:
  top-narrow: meets the part at step 15, voxel (34, 38, 24)
  top-widest: meets the fixture at step 13, voxel (56, 38, 26)
  left: meets the fixture at step 16 (closing), voxel (38, 46, 18)
Not checked:
  top-far: the fingers leave the grid
```

Step 0 is the open fingers at the standoff. Each later step moves them one voxel's length, or what's left of the way, and the last step closes the jaws. Clearance is the narrowest gap between a swept voxel and the fixture, or the part before the jaws close. Only the fingers are checked, and not the palm or the arm.

A finger sweeps a voxel only if some point of it gets more than a ten-thousandth of a voxel's length inside all six of that voxel's faces. Anything less is resting against it, so the noise in a planner's 32-bit numbers isn't taken for a touch. That goes for contacts, grips and clearance, and a finger may be as far past the grid's edge without leaving it. Any deeper catch of the part counts as a grip, however shallow. A closing finger goes on for another ten-thousandth after it first sweeps the part, but never past the middle, so a fixture that's flush with the part rejects the grasp. No number in a row is rounded.

A grasp is usable only if both fingers meet the part as the jaws close. A finger meets the part if it sweeps one of the part's voxels in that step, and both may meet the same voxel. Sliding along the part's surface doesn't count, but a pad that starts at rest on the part presses into it, and does. A grasp that's rejected or leaves the grid is listed as that, whether or not it would have gripped. Any other that misses has no rank and no clearance. It's listed in input order under `No grip:`, between `Rejected:` and `Not checked:`, with `neither finger meets the part` or `only one finger meets the part`. In [testdata/tube.txt](testdata/tube.txt), for example, an opening of 10 mm from above goes down the bore:

```text
Usable, by clearance:
  1. outside: 4.00 mm
No grip:
  narrow: neither finger meets the part
```

If the model crashes, it's started again and reloads the cell. Each grasp gets three attempts. The exception is a crash as the model first starts, in about the first 30 ms, or as it's first given the cell's name, which ends the run with no report. The model has no time limit, so if it hangs, the command waits until it's stopped.

| Exit code | Meaning |
|-|-|
| 0 | There's a report, even if no grasp is usable |
| 1 | The report couldn't be written |
| 2 | The model couldn't start, or crashed as it did. The input isn't at fault, so run it again |
| 3 | The model gave no answer in three attempts |
| 4 | There's a mistake in the command line or in one of the files |
| 101 | The model crashed in the instant that it was first given the cell's name, so run it again. Or the text for `--help` couldn't be written. Otherwise it's a bug |
| 102 | The command ran out of memory |

## The grasps
This is a CSV file with a header, like [testdata/grasps.csv](testdata/grasps.csv).

| Column | Meaning |
|-|-|
| `name` | A name that no other grasp has |
| `dx`, `dy`, `dz` | The direction that the gripper travels in, of any length. z is up, so `0,0,-1` comes from above |
| `standoff` | How far back the approach starts, in mm. It can be up to a million voxels |
| `opening` | The distance between the pads during the approach, in mm |

Three more groups of columns are optional. Each can be used without the others, and the columns can be in any order.

| Columns | Meaning | If they're missing, or all blank in a row |
|-|-|-|
| `x`, `y`, `z` | The grip point, in mm from the center of the target voxel, along the grid's axes. It's never rounded to a voxel. The standoff is measured back from it, the approach ends with it midway between the pads, and neither finger closes past it | The center of the target voxel |
| `jx`, `jy`, `jz` | The jaw direction, of any length. The fingers stand on either side of the grip point along it, and close along it. Only its part that's square to the approach counts. A finger's y points along the jaw direction crossed with the approach, so from above, `-1,0,0` is `1,0,0` given a half turn | The approach decides, as below |
| `roll` | A turn of the whole gripper about its approach, in degrees, clockwise as seen from the wrist. It starts from where the jaws would otherwise be, and whole turns change nothing. From above, 90 turns the jaws from `1,0,0` to `0,-1,0` | No turn |

With no jaw direction or roll, the jaws close horizontally, across the approach. For a vertical approach, or one within a millionth of a radian of it, they close along x. Any larger tilt decides the way, so `0.001,0,-1` closes them along y, and `0,0.001,-1` along x.

In [testdata/bar.txt](testdata/bar.txt), a bar lies along x with a clamp beside its middle. The last three grasps in [testdata/bar.csv](testdata/bar.csv) try it across its width:

```text
name,dx,dy,dz,standoff,opening,x,y,z,jx,jy,jz,roll
lengthwise,0,0,-1,20,30,,,,,,,
middle,0,0,-1,20,30,,,,0,1,0,
beside-clamp,0,0,-1,20,30,16,0,0,0,1,0,
left,0,0,-1,20,30,-24,0,0,,,,90
```

```text
Usable, by clearance:
  1. left: 8.00 mm
  2. beside-clamp: 4.00 mm
Rejected:
  lengthwise: meets the part at step 7, voxel (21, 28, 9)
  middle: meets the fixture at step 4, voxel (28, 38, 12)
```

These are mistakes in the input:
- A header with a column that differs from one of the program's only in the case of its letters, such as `Roll`, even if `roll` is there too. The first such column is named, with its right spelling.
- A header with only some of a group's columns.
- A row with only some of a group's cells filled, or with a value that isn't a finite number.
- A jaw direction that's all 0, or less than 1 degree from the line of the approach, pointing either way.
- A grip point outside the grid. One on the grid's outer face is inside.

Any other column is ignored. If it has a name, it's named once on standard error, in case it's misspelled.

## Repeats
A planner that tries every roll gives each grasp twice, the second time with the fingers swapped. The option `--repeats`, before or after the two files, points those out. A row repeats an earlier row when all of these hold:
- The approach direction, standoff, opening and grip point have the same values. So `20` matches `20.0`, and a blank grip point matches `0,0,0`, but an approach of `0,0,-2` doesn't match `0,0,-1`.
- Neither has a jaw direction, or the two have the same values, or one is the other negated.
- The rolls are equal, or differ by a whole number of half turns, to within a trillionth of a degree. A blank roll is 0.

In any of the lists, a repeat's line ends by naming the first row that it repeats and that has the same verdict. It keeps its own rank, since the wrist may reach one and not the other.

```text
Usable, by clearance:
  1. left-90: 3.00 mm
  2. left-270: 3.00 mm (same as left-90)
```

A repeat isn't swept if an earlier row put the fingers in exactly the same places. Two kinds might not, so they're swept, and have no mark unless an earlier row that they repeat has the same verdict:
- One that's a half turn away, by its roll or its jaw direction, if the finger is lopsided. A lug on one side may then hit what it missed before. A finger counts as lopsided unless its shape is its own mirror image about a y of 0.
- One whose roll only matches by the allowance for rounding, as 270.1 matches 90.1.

## The cell
This is a text file, like [testdata/cell.txt](testdata/cell.txt), in which `#` starts a comment. Voxels are counted from 0. A block is one voxel, `X Y Z`, or two opposite corners, `X Y Z  X Y Z`.

The model reads this file from inside a sandbox. A cell that you can read and it can't, such as one under /dev/shm, is refused with exit code 4. Move it to an ordinary folder.

| Line | Meaning |
|-|-|
| `voxel MM` | The length of a voxel's side |
| `grid X Y Z` | The number of voxels along each axis |
| `target X Y Z` | The voxel that grip points are measured from. An approach with no grip point ends at its center |
| `part BLOCK` | Voxels of the target part. Give one or more |
| `fixture BLOCK` | Any other occupied voxels. Give any number |
| `finger BLOCK` | Voxels of one finger, which the other mirrors. Give one or more. Only their shape matters, so listing it voxel by voxel changes neither the report nor the time to sweep it. Here x counts outward from the pad, y across it, and z back toward the wrist. With no jaw direction or roll, y points upward, or for a vertical approach, along the grid's y from above and against it from below. The row with y and z of 0 ends up in line with the grip point |

## What's proved
These hold for any cell and sweeps that the model returns, in a run that doesn't panic.
- A grasp is rejected exactly when its sweep meets the fixture at any step, or the part before the last step.
- A rejection has the first step with a contact, and the first such voxel in the model's list for that step.
- One that isn't rejected is set aside as unchecked exactly when the model says that it leaves the grid.
- Any other grasp is usable exactly when each finger sweeps a voxel of the part in the last step. If not, it has no grip, and its verdict is right about whether one finger missed or both.
- A usable grasp's clearance, in voxels, is exactly the narrowest gap between a swept voxel and one that it mustn't meet.
- The ranking has every usable grasp once, and no others, by decreasing clearance. Ties keep their input order.
- If the grasps file is accepted, each row is one grasp, with the grip point, jaw direction and roll that are in that row's own cells, read as floats. A group that's blank or missing has its default, and no group is half given. A roll of a whole turn or more is only proved to be a number.
- A grasps file is never accepted if its header has one of the program's columns with any of the capitals A to Z in it. Which column the message names is only tested.
- However the model crashes, either there are no verdicts, or every grasp has the right verdict for the sweep that the model returned for it, with its pose. That sweep passed the checks below.
- With `--repeats`, a grasp may be judged by another row's sweep instead. That row has the same numbers, apart from the roll and a negated jaw direction. It's only tested that this gives the same verdict as the grasp's own sweep.
- A mark always names an earlier row with the same verdict and the same numbers, apart from the roll and a negated jaw direction. Of the rows that the command takes it to repeat, that's the first with its verdict. It's only tested that their rolls match, and that every repeat is recognized.
- Without `--repeats`, no grasp is marked.
- At most one report is printed, and it's made from those verdicts, for all the grasps that were read. Apart from `--help`, the exit code is 0 only if all of it was written.

**Where the proofs stop.** They take the model's word for the cell, for the voxels in each step and their order, for which finger sweeps each voxel of the last step, for whether the fingers leave the grid, and for whether the finger is lopsided. So they don't show that the model puts the fingers at the pose that it's given, that the last step is really the closing, or that the voxel's length is the one in the file. They don't cover the report's text, not even that it lists the ranking in its proved order or shows the proved marks, and they don't show that there's ever a report.

**Checked on every answer from the model.** An answer that fails is treated as a crash.
- The cell has a part, its voxels and its target are inside the grid's bounds, and a voxel's length is finite and above 0.
- Each swept voxel is inside those bounds, and a sweep that stays in the grid has no empty step.
- Each voxel of the last step is marked with the finger or fingers that sweep it, and in a sweep that stays in the grid, each finger sweeps some voxel there.
- A sweep has exactly one step for the start, one for each voxel's length of the standoff, and one for the closing. The formula for that count is only tested.

**Only tested.**
- The model's geometry, by cases worked by hand, and voxel for voxel against a slow, exact model in test/plain_model.py, on random cells and grasps.
- The limit of a ten-thousandth of a voxel, in the same two ways. Random grasps also show that noise in any number but the standoff, where it can add a step, changes nothing in a report, and that a finger a thousandth of a voxel into a wall is rejected.
- That a finger is swept in the same way however it's divided into blocks, on random fingers.
- That a usable grasp takes about as long as a rejected one, even among walls.
- Which voxels each finger sweeps as it closes, in the same two ways. So it's only tested that sliding along the part doesn't count, and that a resting pad does.
- Where a grip point, a jaw direction and a roll put the fingers, in the same two ways, and taking the whole turns off a roll.
- That the same pose gets the same sweep, whether it's written by a grip point or by moving the target, and by a roll or by a jaw direction.
- That `--repeats` marks the right rows, and changes no verdict or rank. Its report is compared with the exact model's and with a run without the option, for both symmetric and lopsided fingers.
- Which grip points are outside the grid, and which jaw directions are too near the approach. It's proved that every grip point passes its check before any grasp is judged.
- Refusing a header with part of a group, naming the ignored columns, and the words of each message.
- Reading the cell and the other columns, converting to millimeters, and writing the report. The built command's whole report is compared with the exact model's too. That each grasp is listed exactly once, under its verdict's heading, is also tested on generated verdicts.
- That the model gives the same cell and the same sweeps after a crash. Tests kill the real one as it sweeps, as it restarts and after the report.
- Which of the exit codes from 1 to 4 a failure gets.
