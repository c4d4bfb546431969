#!/bin/sh
# Tests that the built program, $PROGRAM, only ranks a grasp whose fingers both meet the part.
. "$(dirname "$0")"/helpers.sh

# Fingers that go down the bore close on air, however much room they have.
cp "$testdata"/tube.txt cell.txt
cat > grasps.csv <<'END'
name,dx,dy,dz,standoff,opening
outside,0,0,-1,40,70
narrow,0,0,-1,40,10
END
expect_report cell.txt grasps.csv <<'END'
Usable, by clearance:
  1. outside: 4.00 mm
No grip:
  narrow: neither finger meets the part
END

# One finger isn't a grip.
cat > cell.txt <<'END'
voxel 1
grid 31 31 25
target 15 15 8
# The part lies wholly to one side of the target, along x.
part 17 13 5  19 17 9
finger 0 -1 0  0 1 4
END
cat > grasps.csv <<'END'
name,dx,dy,dz,standoff,opening
top,0,0,-1,6,15
below,0,0,1,3,15
END
expect_report cell.txt grasps.csv <<'END'
No grasp is usable.
No grip:
  top: only one finger meets the part
  below: only one finger meets the part
END

# Both fingers may meet the same voxel, and a pad that starts at rest on the part presses into it.
cat > cell.txt <<'END'
voxel 1
grid 31 31 25
target 15 15 8
# A plate, one voxel thick, through the target.
part 15 12 5  15 18 9
finger 0 -1 0  0 1 4
END
cat > grasps.csv <<'END'
name,dx,dy,dz,standoff,opening
wide,0,0,-1,6,9
snug,0,0,-1,6,1
END
expect_report cell.txt grasps.csv <<'END'
Usable, by clearance:
  1. wide: 4.00 mm
  2. snug: 0.00 mm
END

# A finger stops at the middle, so it can't reach a part on the other side.
cat > cell.txt <<'END'
voxel 1
grid 31 31 25
target 15 15 8
# The same plate, one voxel further along x.
part 16 12 5  16 18 9
finger 0 -1 0  0 1 4
END
cat > grasps.csv <<'END'
name,dx,dy,dz,standoff,opening
wide,0,0,-1,6,9
snug,0,0,-1,6,3
edgewise,1,0,0,6,13
END
expect_report cell.txt grasps.csv <<'END'
No grasp is usable.
No grip:
  wide: only one finger meets the part
  snug: only one finger meets the part
  edgewise: neither finger meets the part
END

# Sliding along the part's surface isn't meeting it.
cat > cell.txt <<'END'
voxel 1
grid 31 31 25
target 15 15 8
# From above, the fingertips only slide along the top of this part.
part 13 13 3  17 17 7
finger 0 -1 0  0 1 4
END
cat > grasps.csv <<'END'
name,dx,dy,dz,standoff,opening
skims,0,0,-1,6,11
side,0,1,0,6,11
slant,0,1,-1,6,11
END
expect_report cell.txt grasps.csv <<'END'
Usable, by clearance:
  1. side: 3.00 mm
  2. slant: 3.00 mm
No grip:
  skims: neither finger meets the part
END

# A grasp that collides or leaves the grid keeps its line, though it wouldn't have gripped.
cat > cell.txt <<'END'
voxel 1
grid 31 31 25
target 15 15 8
part 13 13 1  17 17 3
fixture 22 15 8
finger 0 -1 0  0 1 4
END
cat > grasps.csv <<'END'
name,dx,dy,dz,standoff,opening
far,0,0,-1,30,7
air-2,0,0,-1,6,9
pin,0,0,-1,6,17
air-1,0,0,-1,6,0
hits,0,0,-1,6,13
END
expect_report cell.txt grasps.csv <<'END'
No grasp is usable.
Rejected:
  pin: meets the fixture at step 7 (closing), voxel (22, 15, 8)
  hits: meets the fixture at step 6, voxel (22, 15, 8)
No grip:
  air-2: neither finger meets the part
  air-1: neither finger meets the part
Not checked:
  far: the fingers leave the grid
END

# Each list has its place in the report.
cat > cell.txt <<'END'
voxel 1
grid 31 31 25
target 15 15 8
# An L: an upright wall beside the target, on a foot below it.
part 18 12 5  19 18 12
part 11 12 5  19 18 5
fixture 0 0 0  30 30 4
finger 0 -1 0  0 1 4
END
cat > grasps.csv <<'END'
name,dx,dy,dz,standoff,opening
top,0,0,-1,8,15
along,1,0,0,8,13
short,0,0,-1,8,3
back,-1,0,0,8,11
onto,0,0,-1,8,6
far,0,0,-1,20,15
END
expect_report cell.txt grasps.csv <<'END'
Usable, by clearance:
  1. back: 2.00 mm
Rejected:
  onto: meets the part at step 4, voxel (18, 14, 12)
No grip:
  top: only one finger meets the part
  along: neither finger meets the part
  short: neither finger meets the part
Not checked:
  far: the fingers leave the grid
END
