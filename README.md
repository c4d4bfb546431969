# sweepcheck
sweepcheck is for a robot cell engineer who has a part on a fixture, and dozens of candidate grasps for a parallel-jaw gripper. It tells you which grasps reach the part without hitting anything, and ranks them by how much room they leave. For each of the others, it says what goes wrong.

It works on a grid of small cubes, called voxels. A model in Python works out which voxels the fingers sweep on their way in and as they close, and the command judges each sweep. Only the fingers are checked, and not the palm or the arm.

## Ranking some grasps
Building it needs Stet, Python 3.11 or later and a C compiler. Run this command, and every example below, from the top of the project. If you move the program, keep the whole of out/ together.

    stet release -o out/sweepcheck

The program takes two files. The first describes the cell, which is the part, the fixture around it and the shape of a finger. The second lists the grasps, each with the direction that the gripper comes in along, how far back it starts and how wide its jaws are open.

```console
$ cat testdata/cell.txt
# A 24 x 16 x 20 mm block on a pedestal, with a clamp on one side and a post on another.
voxel 2
grid 81 81 60
target 40 40 20

part    34 36 15   45 43 24

fixture  0  0  0   80 80  1   # table
fixture 35 37  2   44 42 14   # pedestal
fixture 38 44  2   42 46 19   # clamp
fixture 56 38  2   59 42 26   # post

# Each finger is 4 mm thick, 10 mm wide and 30 mm long.
finger 0 -2 -1   1 2 13
$ cat testdata/grasps.csv
name,dx,dy,dz,standoff,opening
top,0,0,-1,40,32
top-narrow,0,0,-1,40,20
top-wide,0,0,-1,40,42
top-widest,0,0,-1,40,58
front,0,1,0,40,32
tilted,0,1,-1,40,36
left,1,0,0,30,40
top-far,0,0,-1,90,32
$ out/sweepcheck testdata/cell.txt testdata/grasps.csv
Usable, by clearance:
  1. top-wide: 4.47 mm
  2. tilted: 4.00 mm
  3. top: 2.00 mm
  4. front: 2.00 mm
Rejected:
  top-narrow: meets the part at step 15, voxel (34, 38, 24)
  top-widest: meets the fixture at step 13, voxel (56, 38, 26)
  left: meets the fixture at step 16 (closing), voxel (38, 46, 18)
Not checked:
  top-far: the fingers leave the grid
```

## Reading the report
Each grasp is in one of four lists, which come in this order. A list with no grasps is left out, and if none is usable, the report says so.

- A **usable** grasp hits nothing and stays in the grid, and both of its fingers meet the part as the jaws close. Its clearance is the narrowest gap between a swept voxel and the fixture, or the part before the jaws close.
- A **rejected** grasp meets the fixture at any step, or the part before the jaws close. Its line gives the first step and the first voxel where that happens. Step 0 is the open fingers at the standoff. Each later step moves them one voxel's length, or what's left of the way, and the last step closes the jaws.
- A grasp with **no grip** hits nothing and stays in the grid, but misses the part. Its line says `neither finger meets the part` or `only one finger meets the part`. It has no rank and no clearance, and these grasps are listed in input order.
- A grasp that's **not checked** hits nothing in the grid, but its fingers leave it. Nothing is known about the space outside, so it's listed here whether or not it would have gripped.

In [testdata/tube.txt](testdata/tube.txt), the part is a tube that stands on end. With a narrow opening, the fingers go down its bore and close on air:

```console
$ cat testdata/tube.csv
name,dx,dy,dz,standoff,opening
outside,0,0,-1,40,70
narrow,0,0,-1,40,10
$ out/sweepcheck testdata/tube.txt testdata/tube.csv
Usable, by clearance:
  1. outside: 4.00 mm
No grip:
  narrow: neither finger meets the part
```

## The cell file
This is a text file in which `#` starts a comment. Voxels are counted from 0. A block is one voxel, `X Y Z`, or two opposite corners, `X Y Z  X Y Z`.

| Line | Meaning |
|-|-|
| `voxel MM` | The length of a voxel's side |
| `grid X Y Z` | The number of voxels along each axis |
| `target X Y Z` | The voxel that grip points are measured from. An approach with no grip point ends at its center |
| `part BLOCK` | Voxels of the target part. Give one or more |
| `fixture BLOCK` | Any other occupied voxels. Give any number |
| `finger BLOCK` | Voxels of one finger, which the other mirrors. Give one or more |

A finger has its own axes, in which x counts outward from the pad, y across it, and z back toward the wrist. The row with y and z of 0 ends up in line with the grip point. Only the finger's shape matters, so listing it voxel by voxel changes neither the report nor the time to sweep it.

The model reads this file from inside a sandbox. A cell that you can read and it can't, such as one under /dev/shm, is refused with exit code 4. Move it to an ordinary folder.

## The grasps file
This is a CSV file with a header, and its columns can be in any order. Every file has these columns.

| Column | Meaning |
|-|-|
| `name` | A name that no other grasp has |
| `dx`, `dy`, `dz` | The direction that the gripper travels in, of any length. z is up, so `0,0,-1` comes from above |
| `standoff` | How far back the approach starts, in mm. It can be up to a million voxels |
| `opening` | The distance between the pads during the approach, in mm |

Three more groups of columns are optional, and each can be used without the others.

| Columns | Meaning | If they're missing, or all blank in a row |
|-|-|-|
| `x`, `y`, `z` | The grip point, in mm from the center of the target voxel, along the grid's axes. It's never rounded to a voxel. The standoff is measured back from it, the approach ends with it midway between the pads, and neither finger closes past it | The center of the target voxel |
| `jx`, `jy`, `jz` | The jaw direction, of any length. The fingers stand on either side of the grip point along it, and close along it. Only its part that's square to the approach counts. A finger's y points along the jaw direction crossed with the approach, so from above, `-1,0,0` is `1,0,0` given a half turn | The approach decides, as below |
| `roll` | A turn of the whole gripper about its approach, in degrees, clockwise as seen from the wrist. It starts from where the jaws would otherwise be, and whole turns change nothing. From above, 90 turns the jaws from `1,0,0` to `0,-1,0` | No turn |

With no jaw direction or roll, the jaws close horizontally, across the approach. For a vertical approach, or one within a millionth of a radian of it, they close along x. Any larger tilt decides the way, so `0.001,0,-1` closes them along y, and `0,0.001,-1` along x. A finger's y then points upward, or for a vertical approach, along the grid's y from above and against it from below.

In [testdata/bar.txt](testdata/bar.txt), a bar lies along x with a clamp beside its middle. The last three of these grasps try it across its width:

```console
$ cat testdata/bar.csv
name,dx,dy,dz,standoff,opening,x,y,z,jx,jy,jz,roll
lengthwise,0,0,-1,20,30,,,,,,,
middle,0,0,-1,20,30,,,,0,1,0,
beside-clamp,0,0,-1,20,30,16,0,0,0,1,0,
left,0,0,-1,20,30,-24,0,0,,,,90
$ out/sweepcheck testdata/bar.txt testdata/bar.csv
Usable, by clearance:
  1. left: 8.00 mm
  2. beside-clamp: 4.00 mm
Rejected:
  lengthwise: meets the part at step 7, voxel (21, 28, 9)
  middle: meets the fixture at step 4, voxel (28, 38, 12)
```

Each of these is a mistake in the input, and the file is refused:
- A header with a column that differs from one of the program's only in the case of its letters, such as `Roll`, even if `roll` is there too. The first such column is named, with its right spelling.
- A header with only some of a group's columns.
- A row with only some of a group's cells filled, or with a value that isn't a finite number.
- A jaw direction that's all 0, or less than 1 degree from the line of the approach, pointing either way.
- A grip point outside the grid. One on the grid's outer face is inside.

Any other column is ignored. If it has a name, it's named once on standard error, in case it's misspelled.

## Repeats
A planner that tries every roll gives each grasp twice, the second time with the fingers swapped. The option `--repeats`, before or after the two files, points those out:

```console
$ cat testdata/rolls.csv
name,dx,dy,dz,standoff,opening,x,y,z,roll
left-0,0,0,-1,20,30,-24,0,0,0
left-90,0,0,-1,20,30,-24,0,0,90
left-180,0,0,-1,20,30,-24,0,0,180
left-270,0,0,-1,20,30,-24,0,0,270
$ out/sweepcheck --repeats testdata/bar.txt testdata/rolls.csv
Usable, by clearance:
  1. left-90: 8.00 mm
  2. left-270: 8.00 mm (same as left-90)
Rejected:
  left-0: meets the part at step 7, voxel (10, 28, 9)
  left-180: meets the part at step 7, voxel (10, 28, 9) (same as left-0)
```

In any of the lists, a repeat's line ends by naming the first row that it repeats and that has the same verdict. It keeps its own rank, since the wrist may reach one and not the other.

A row repeats an earlier row when all of these hold:
- The approach direction, standoff, opening and grip point have the same values. So `20` matches `20.0`, and a blank grip point matches `0,0,0`, but an approach of `0,0,-2` doesn't match `0,0,-1`.
- Neither has a jaw direction, or the two have the same values, or one is the other negated.
- The rolls are equal, or differ by a whole number of half turns, to within a trillionth of a degree. A blank roll is 0.

A repeat isn't swept if an earlier row put the fingers in exactly the same places. Two kinds might not, so they're swept, and have no mark unless an earlier row that they repeat has the same verdict:
- One that's a half turn away, by its roll or its jaw direction, if the finger is lopsided. A lug on one side may then hit what it missed before. A finger counts as lopsided unless its shape is its own mirror image about a y of 0.
- One whose roll only matches by the allowance for rounding, as 270.1 matches 90.1.

## What counts as touching
A finger sweeps a voxel only if some point of it gets more than a ten-thousandth of a voxel's length inside all six of that voxel's faces. Anything less is resting against it, so the noise in a planner's 32-bit numbers isn't taken for a touch. That goes for contacts, grips and clearance, so a usable grasp can have a clearance of 0. A finger may also be as far past the grid's edge without leaving it. No number in a row is rounded.

A finger meets the part if it sweeps one of the part's voxels as the jaws close, however shallow the catch, and both fingers may meet the same voxel. Sliding along the part's surface doesn't count, but a pad that starts at rest on the part presses into it, and does. A closing finger goes on for another ten-thousandth after it first sweeps the part, but never past the middle, so a fixture that's flush with the part rejects the grasp.

## Crashes and exit codes
If the model crashes, it's started again and reloads the cell. Each grasp gets three attempts. The exception is a crash as the model first starts, in about the first 30 ms, or as it's first given the cell's name, which ends the run with no report. The model has no time limit, so if it hangs, the command waits until it's stopped.

| Exit code | Meaning |
|-|-|
| 0 | There's a report, even if no grasp is usable |
| 1 | The report couldn't be written |
| 2 | The model couldn't start, or crashed as it did. The input isn't at fault, so run it again |
| 3 | The model gave no answer in three attempts |
| 4 | There's a mistake in the command line or in one of the files |
| 101 | The model crashed in the instant that it was first given the cell's name, so run it again. Or the text for `--help` couldn't be written. Otherwise it's a bug |
| 102 | The command ran out of memory |

## What's proved, and what's only tested
The command is written in Stet, which proves claims about its code. Nothing is proved about the Python model, so the command checks its answers, and tests cover the rest. `stet prove` runs the proofs, and `stet test --scripts` runs the tests.

### Proved
These hold for any cell and sweeps that the model returns, in a run that doesn't panic.
- A grasp is rejected exactly when its sweep meets the fixture at any step, or the part before the last step.
- A rejection has the first step with a contact, and the first such voxel in the model's list for that step.
- One that isn't rejected is set aside as unchecked exactly when the model says that it leaves the grid.
- Any other grasp is usable exactly when each finger sweeps a voxel of the part in the last step. If not, it has no grip, and its verdict is right about whether one finger missed or both.
- A usable grasp's clearance, in voxels, is exactly the narrowest gap between a swept voxel and one that it mustn't meet.
- The ranking has every usable grasp once, and no others, by decreasing clearance. Ties keep their input order.
- If the grasps file is accepted, each row is one grasp, with the grip point, jaw direction and roll that are in that row's own cells, read as floats. A group that's blank or missing has its default, and no group is half given. A roll of a whole turn or more is only proved to be a number.
- A grasps file is never accepted if its header has one of the program's columns with any of the capitals A to Z in it. Which column the message names is only tested.
- No grasp is judged until every grip point has passed the check that it's in the grid. That check itself is only tested.
- However the model crashes, either there are no verdicts, or every grasp has the right verdict for the sweep that the model returned for it, with its pose. That sweep passed the checks below.
- With `--repeats`, a grasp may be judged by another row's sweep instead. That row has the same numbers, apart from the roll and a negated jaw direction. It's only tested that this gives the same verdict as the grasp's own sweep.
- A mark always names an earlier row with the same verdict and the same numbers, apart from the roll and a negated jaw direction. Of the rows that the command takes it to repeat, that's the first with its verdict. It's only tested that their rolls match, and that every repeat is recognized.
- Without `--repeats`, no grasp is marked.
- At most one report is printed, and it's made from those verdicts, for all the grasps that were read. Apart from `--help`, the exit code is 0 only if all of it was written.

The proofs take the model's word for the cell, for the voxels in each step and their order, for which finger sweeps each voxel of the last step, for whether the fingers leave the grid, and for whether the finger is lopsided. So they don't show that the model puts the fingers at the pose that it's given, that the last step is really the closing, or that the voxel's length is the one in the file. They don't cover the report's text, not even that it lists the ranking in its proved order or shows the proved marks, and they don't show that there's ever a report.

### Checked on every answer from the model
An answer that fails is treated as a crash.
- The cell has a part, its voxels and its target are inside the grid's bounds, and a voxel's length is finite and above 0.
- Each swept voxel is inside those bounds, and a sweep that stays in the grid has no empty step.
- Each voxel of the last step is marked with the finger or fingers that sweep it, and in a sweep that stays in the grid, each finger sweeps some voxel there.
- A sweep has exactly one step for the start, one for each voxel's length of the standoff, and one for the closing. The formula for that count is only tested.

### Only tested
- **Where the fingers go.** Cases worked by hand test which voxels each finger sweeps on its way in and as it closes, with a grip point, a jaw direction or a roll, and at the limit of a ten-thousandth of a voxel. On random cells and grasps, the model is also compared voxel for voxel with a slow, exact one in test/plain_model.py, and so is the built command's whole report.
- **What mustn't change an answer.** Random cases show that it doesn't matter how a pose is written, or how a finger is divided into blocks. Nor does noise in any number but the standoff, where it can add a step. They also show that a finger a thousandth of a voxel into a wall is rejected.
- **Repeats.** Tests check that `--repeats` marks the right rows and changes no verdict or rank, for both symmetric and lopsided fingers.
- **Reading the input.** Tests cover the cell file, the required columns, a roll's whole turns and the naming of ignored columns. They also cover which input is refused, such as a header with part of a group, a grip point outside the grid or a jaw direction too near the approach.
- **Writing the output.** Tests cover the conversion to millimeters, that each grasp is listed once under its verdict's heading, the words of each message, and which of the exit codes from 1 to 4 a failure gets. One runs this page's examples.
- **Crashes.** Tests kill the real model as it sweeps, as it restarts and after the report, to check that it gives the same cell and the same sweeps afterward.
- **Speed.** Tests check that a usable grasp takes about as long as a rejected one, even among walls, and that a finger listed voxel by voxel takes about as long as one block.
