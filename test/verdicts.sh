#!/bin/sh
# Tests the ranks, steps and voxels that the built program, $PROGRAM, gives in awkward cells.
. "$(dirname "$0")"/helpers.sh

# Clearances are ranked exactly, and not as they're shown.
cat > cell.txt <<'END'
# The voxels are so small that different clearances are shown alike.
voxel 0.004
grid 41 21 24
target 20 10 5
part 18 8 2  22 12 7
finger 0 -1 0  0 1 5
END
cat > grasps.csv <<'END'
name,dx,dy,dz,standoff,opening
gap-3,0,0,-1,0.024,0.044
gap-2,0,0,-1,0.024,0.036
gap-4,0,0,-1,0.024,0.052
gap-5,0,0,-1,0.024,0.06
gap-4-again,0,0,-1,0.02,0.052
END
expect_report cell.txt grasps.csv <<'END'
Usable, by clearance:
  1. gap-5: 0.02 mm
  2. gap-4: 0.01 mm
  3. gap-4-again: 0.01 mm
  4. gap-3: 0.01 mm
  5. gap-2: 0.00 mm
END

# A voxel that's both part and fixture is fixture, and a contact counts after leaving the grid.
cat > cell.txt <<'END'
# One voxel of the part's side is fixture too.
voxel 1
grid 31 31 20
target 15 15 5
part 13 13 2  17 17 7
fixture 17 15 6
finger 0 -1 0  0 1 5
END
cat > grasps.csv <<'END'
name,dx,dy,dz,standoff,opening,roll
shared-voxel,0,0,-1,6,9,
no-approach,0,0,-1,0,9,
part-of-a-step,0,0,-1,6.25,9,
outside-then-hits,0,0,-1,40,3,
outside-only,0,0,-1,40,9,90
across,0,0,-1,6,9,90
shut,0,0,-1,0,0,
END
expect_report cell.txt grasps.csv <<'END'
Usable, by clearance:
  1. across: 1.00 mm
Rejected:
  shared-voxel: meets the fixture at step 7 (closing), voxel (17, 15, 6)
  no-approach: meets the fixture at step 1 (closing), voxel (17, 15, 6)
  part-of-a-step: meets the fixture at step 8 (closing), voxel (17, 15, 6)
  outside-then-hits: meets the part at step 38, voxel (13, 14, 7)
  shut: meets the part at step 0, voxel (14, 14, 5)
Not checked:
  outside-only: the fingers leave the grid
END

# Every piece of a finger is swept as it closes, and not just the pad.
cat > cell.txt <<'END'
# Each finger has a second piece, further out and higher up. A peg lies between the two.
voxel 1
grid 41 31 24
target 20 15 5
part 18 13 2  22 17 7
fixture 29 15 11
finger 0 -1 0  0 1 3
finger 4 0 6  5 0 7
END
cat > grasps.csv <<'END'
name,dx,dy,dz,standoff,opening,x,y,z,roll
wide,0,0,-1,6,15,,,,
wider,0,0,-1,6,21,,,,
onto-the-peg,0,0,-1,6,17,,,,
narrow,0,0,-1,6,7,,,,
aside,0,0,-1,6,15,0,2,0,
across,0,0,-1,6,15,,,,90
END
expect_report cell.txt grasps.csv <<'END'
Usable, by clearance:
  1. across: 5.00 mm
  2. aside: 0.00 mm
Rejected:
  wide: meets the fixture at step 7 (closing), voxel (29, 15, 11)
  wider: meets the fixture at step 7 (closing), voxel (29, 15, 11)
  onto-the-peg: meets the fixture at step 0, voxel (29, 15, 11)
  narrow: meets the fixture at step 6, voxel (29, 15, 11)
END
