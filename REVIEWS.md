# Reviews

## 2027-01-07, after `--repeats`
I found no wrong verdict, rank or mark. There's one bug of speed, and a small one with an exit code.

### What I tried
- About 4,000 random grasps against a model of my own that clips polygons, with any direction, grip point, jaw direction and roll, and with lopsided fingers. Every verdict and mark agreed, and `--repeats` changed nothing else.
- Odd CSV: BOM, line ends, quotes, short and long rows, unnamed and repeated columns, the file twice, the report piped back in, and many spellings of a roll.
- The cell through links, pipes and odd names, cut short, given twice, and replaced or removed during a run, with and without a crash.
- Killing the model at random times. Two kills gave the same report in all 120 runs. In 150 runs with up to five, there was the same report or none.
- A grid of a billion voxels (25 s), a standoff of a million voxels, and the sample cell at finer voxels. One grasp there takes 10 s at 0.5 mm, and 7 minutes at 0.25 mm, mostly in the model.

### Bugs
**1. Two distant walls make one usable grasp take minutes.** The cell is a 61 mm post on a table, with the walls of an enclosure:

```text
voxel 1
grid 401 401 400
target 200 200 180
part 170 170 10  230 230 199
fixture 0 0 0  400 400 9
fixture 0 0 0  4 400 399
fixture 0 396 0  400 400 399
finger 0 -10 -5  9 10 54
```

```text
name,dx,dy,dz,standoff,opening
wide,0,0,-1,50,140
```

It should print `1. wide: 39.00 mm` in seconds. The model sweeps this grasp in 6 s, and the walls are over 110 mm from the fingers, so they have no part in the answer. It printed that line after 158 s, and 170 s in another run. The command itself, not counting the model, computed for 143 s of the 158.

| The same cell | With the walls | Without them |
|-|-|-|
| Opening of 140, usable by 39 mm | 158 s | 35 s |
| Opening of 66, usable by 2 mm | 43 s | 11 s |
| Opening of 50, rejected | 8 s | not run |
| At 2 mm voxels, 36 rolls of the first grasp | 127 s | 35 s |

So the spec's dozens of grasps would take over an hour at 1 mm, of which the model needs a few minutes.

**2. A good cell under /dev/shm is blamed on the model (minor).** Copy testdata/bar.txt there, and run it with testdata/bar.csv. It's an ordinary file that the user can read, so the right answer is the usual report. If NOTES.md means to rule it out as a path "such as /dev/stdin", it should be refused like that one, with exit code 4 and advice. The program said `the model couldn't load …: PermissionError: [Errno 13] Permission denied`, and exited with 3, which means that the model gave no answer.

### For the owner to decide
Each of these follows README.md or NOTES.md, but could hurt a user. The rows are `name,dx,dy,dz,standoff,opening,x,y,z,roll`, in testdata/bar.txt unless another cell is named.
- **The palm isn't checked.** Add `fixture 10 29 25  26 31 26`, a beam right over the bar. `a,0,0,-1,20,30,-24,0,0,90` is still usable by 8.00 mm, though the fingers pass on both sides of the beam, and the palm would hit it.
- **The fingers close separately, and the part never moves.** `off,0,0,-1,20,60,-24,6,0,90` is 6 mm off the bar's middle. Add `fixture 10 34 2  22 35 3`, a stop against the bar, and it's usable by 4.00 mm. Coupled jaws would push the bar into the stop.
- **A misspelled column still gives a ranking, and exit code 0.** In testdata/cell.txt, the grasp `top` with a `Roll` of 90 is usable, and with a `roll` of 90 it hits the clamp. The only warning is a line on standard error.
- **A file that's cut short can still be valid.** Put the clamp's line last, and cut it to `fixture 27 37 2`. Then `m,0,0,-1,20,30,0,0,0,90` goes from rejected to usable by 6.00 mm, with no warning.
- **A tiny tilt turns the jaws by 90 degrees.** `a` above is usable, but with a `dx` of 0.00001 it lands on the bar. A planner's noise can do that to any row with no jaw direction, and the report doesn't say which way the jaws closed.
- **A lopsided finger's half turn is marked as the same.** Add `finger 0 3 5  1 4 6`. Then `a` at a roll of 270 is `(same as a)`, though the lug is on the other side, so a real fallback looks like none. This is the open question in NOTES.md.
- **A model that hangs holds up the command, silently.** I paused it for 30 s, and the command waited.

## 2027-01-07, a second look
The code is the same as in the review above, so its bugs still stand. I found no wrong verdict, rank or mark, and one more bug of speed.

### What I tried
- 3,600 grasps chosen so that faces and corners just touch, each written in six ways: plainly, with every block as single voxels, with the lines doubled and shuffled, with directions from sines and cosines, 3,000 voxels from the target, and at voxel lengths such as 0.07 and 25.4 mm. The six reports always agreed.
- Noise from 6e-17 to 1e-6 in a direction, with the fingers flush with the part or the table.
- 189 crashes in one run, by six signals, and a crash after the cell was saved again unchanged. Each gave the same report. Ctrl-C and other signals to the command gave no report, and left no model running.
- The command's surroundings: `..` after a link, other locales, an empty environment, closed streams, a deleted folder, stray Python modules, and a release that was moved or linked to.
- Odd numbers in both files, names that look alike, and a cell in UTF-16.
- A cell of 124,000 lines, a rough table, and 5,000 grasps, none of which was slow. With the finger in the first review's bug 1, a standoff of 300 mm took 92 s and 1.9 GB, of which the sweep itself needs 18 s.

### Bugs
**1. A finger that's listed voxel by voxel takes 15 times as long.** README.md allows a block of one voxel, which is the plain way to export a shape from CAD. Take the cell in test/large.sh, and replace `finger 0 -5 -2  3 4 27` with the same 1,200 voxels:

```sh
for x in $(seq 0 3); do for y in $(seq -5 4); do for z in $(seq -2 27); do
  echo "finger $x $y $z"
done; done; done
```

The grasps are these 36, with a roll for every 10 degrees:

```text
name,dx,dy,dz,standoff,opening,roll
r0,0,0,-1,40,40,0
r10,0,0,-1,40,40,10
…
r350,0,0,-1,40,40,350
```

It's the same finger sweeping the same voxels, so the report should take about the 34 s that it takes with one block. The same report came after 506 s, nearly all of it in the model. `r10` alone takes 14 s against 1 s. Listing the part and the fixture that way costs only 3 s in all.

### For the owner to decide
Each of these follows README.md or NOTES.md, but could hurt a user.
- **The slightest graze counts as a grip, and can rank first.** In testdata/bar.txt, the tips in `exact` are level with the bar's top, so it has no grip. `noisy` differs by as much as a 32-bit cosine of 90 degrees does from 0. It catches 0.0000002 mm of the bar, and is ranked first, by 8.00 mm. `full` really holds the bar, and is second, since the same noise cuts its 8.00 mm to 6.00. Add `fixture 16 29 10  20 31 12`, a clamp on top. Then `exact` is rejected for closing on it, but `noisy` is still first, by 2.00 mm, since the graze is taken to stop the fingers.

  ```text
  name,dx,dy,dz,standoff,opening,x,y,z,jx,jy,jz
  exact,0,0,-1,20,30,-24,0,8,0,1,0
  noisy,4e-8,0,-1,20,30,-24,0,8,0,1,0
  full,4e-8,0,-1,20,30,-24,0,0,0,1,0
  ```
- **A plain finger that's an even number of voxels wide can't be centered, so it's lopsided.** The one in test/large.sh is 10 wide. With the 36 grasps above, `--repeats` skips no sweep, and marks only 13 of the 18 repeats. Ranks 3 and 4 are `r0` and `r180`, with no mark, which is the false fallback that the ticket set out to show.
- **A clearance can reach past the grid's edge.** In testdata/bar.txt, with the columns `name,dx,dy,dz,standoff,opening,x,y,z,roll`, the fingers of `wide,0,0,-1,20,114,-24,0,0,90` are flush with the edge. It's usable by 8.00 mm, with no warning, though nothing is known of what's beside them.
- **One grasp that always crashes the model costs the whole report.** With `STET_FOREIGN_MB=200` and testdata/cell.txt, a standoff of 2000000 runs the model out of memory. The two good grasps beside it got no verdict, and the exit code was 3. The spec expects crashes on odd geometry, which would recur in this way.
