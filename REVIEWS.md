# Reviews

## 2027-01-07, after `--repeats`
I found no wrong verdict, rank or mark. There's one bug of speed, and a small one with an exit code.

### What I tried
- About 4,000 random grasps against a model of my own that clips polygons, with any direction, grip point, jaw direction and roll, and with lopsided fingers. Every verdict and mark agreed, and `--repeats` changed nothing else.
- Odd CSV: BOM, line ends, quotes, short and long rows, unnamed and repeated columns, the file twice, the report piped back in, and many spellings of a roll.
- The cell through links, pipes and odd names, cut short, given twice, and replaced or removed during a run, with and without a crash.
- Killing the model at random times. Two kills gave the same report in all 120 runs. In 150 runs with up to five, there was the same report or none.
- A grid of a billion voxels (25 s), a standoff of a million voxels, and the sample cell at finer voxels. One grasp there takes 10 s at 0.5 mm, and 7 minutes at 0.25 mm, mostly in the model.

### Bugs
**1. Two distant walls make one usable grasp take minutes.** The cell is a 61 mm post on a table, with the walls of an enclosure:

```text
voxel 1
grid 401 401 400
target 200 200 180
part 170 170 10  230 230 199
fixture 0 0 0  400 400 9
fixture 0 0 0  4 400 399
fixture 0 396 0  400 400 399
finger 0 -10 -5  9 10 54
```

```text
name,dx,dy,dz,standoff,opening
wide,0,0,-1,50,140
```

It should print `1. wide: 39.00 mm` in seconds. The model sweeps this grasp in 6 s, and the walls are over 110 mm from the fingers, so they have no part in the answer. It printed that line after 158 s, and 170 s in another run. The command itself, not counting the model, computed for 143 s of the 158.

| The same cell | With the walls | Without them |
|-|-|-|
| Opening of 140, usable by 39 mm | 158 s | 35 s |
| Opening of 66, usable by 2 mm | 43 s | 11 s |
| Opening of 50, rejected | 8 s | not run |
| At 2 mm voxels, 36 rolls of the first grasp | 127 s | 35 s |

So the spec's dozens of grasps would take over an hour at 1 mm, of which the model needs a few minutes.

**2. A good cell under /dev/shm is blamed on the model (minor).** Copy testdata/bar.txt there, and run it with testdata/bar.csv. It's an ordinary file that the user can read, so the right answer is the usual report. If NOTES.md means to rule it out as a path "such as /dev/stdin", it should be refused like that one, with exit code 4 and advice. The program said `the model couldn't load …: PermissionError: [Errno 13] Permission denied`, and exited with 3, which means that the model gave no answer.

### For the owner to decide
Each of these follows README.md or NOTES.md, but could hurt a user. The rows are `name,dx,dy,dz,standoff,opening,x,y,z,roll`, in testdata/bar.txt unless another cell is named.
- **The palm isn't checked.** Add `fixture 10 29 25  26 31 26`, a beam right over the bar. `a,0,0,-1,20,30,-24,0,0,90` is still usable by 8.00 mm, though the fingers pass on both sides of the beam, and the palm would hit it.
- **The fingers close separately, and the part never moves.** `off,0,0,-1,20,60,-24,6,0,90` is 6 mm off the bar's middle. Add `fixture 10 34 2  22 35 3`, a stop against the bar, and it's usable by 4.00 mm. Coupled jaws would push the bar into the stop.
- **A misspelled column still gives a ranking, and exit code 0.** In testdata/cell.txt, the grasp `top` with a `Roll` of 90 is usable, and with a `roll` of 90 it hits the clamp. The only warning is a line on standard error.
- **A file that's cut short can still be valid.** Put the clamp's line last, and cut it to `fixture 27 37 2`. Then `m,0,0,-1,20,30,0,0,0,90` goes from rejected to usable by 6.00 mm, with no warning.
- **A tiny tilt turns the jaws by 90 degrees.** `a` above is usable, but with a `dx` of 0.00001 it lands on the bar. A planner's noise can do that to any row with no jaw direction, and the report doesn't say which way the jaws closed.
- **A lopsided finger's half turn is marked as the same.** Add `finger 0 3 5  1 4 6`. Then `a` at a roll of 270 is `(same as a)`, though the lug is on the other side, so a real fallback looks like none. This is the open question in NOTES.md.
- **A model that hangs holds up the command, silently.** I paused it for 30 s, and the command waited.
