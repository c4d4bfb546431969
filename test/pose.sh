#!/bin/sh
# Tests that the built program, $PROGRAM, judges each grasp at the pose that its row gives.
. "$(dirname "$0")"/helpers.sh

# This is the example in README.md.
cp "$testdata"/bar.txt cell.txt
cp "$testdata"/bar.csv grasps.csv
expect_report cell.txt grasps.csv <<'END'
Usable, by clearance:
  1. left: 8.00 mm
  2. beside-clamp: 4.00 mm
Rejected:
  lengthwise: meets the part at step 7, voxel (21, 28, 9)
  middle: meets the fixture at step 4, voxel (28, 38, 12)
END

# Each grip point moves the fingers, and is never rounded to a voxel.
cat > grasps.csv <<'END'
name,dx,dy,dz,standoff,opening,x,y,z
target,1,0,0,0,30,,,
left,1,0,0,0,26,-24,0,0
left-and-aside,1,0,0,0,26,-24,0.5,0
above,1,0,0,0,30,-24,0,20
END
expect_report cell.txt grasps.csv <<'END'
Usable, by clearance:
  1. left: 6.00 mm
  2. left-and-aside: 4.00 mm
Rejected:
  target: meets the fixture at step 0, voxel (27, 38, 5)
No grip:
  above: neither finger meets the part
END

echo too-far,1,0,0,0,30,61.5,0,0 >> grasps.csv
expect_refusal 'grasps.csv: too-far: the grip point is outside the grid' cell.txt grasps.csv

# The bar can be gripped across its width, at any point along it.
cat > grasps.csv <<'END'
name,dx,dy,dz,standoff,opening,x,y,z,jx,jy,jz
as-today,0,0,-1,20,30,,,,,,
middle,0,0,-1,20,30,,,,0,1,0
beside-clamp,0,0,-1,20,30,16,0,0,0,1,0
left,0,0,-1,20,30,-24,0,0,0,1,0
left-deep,0,0,-1,20,30,-24,0,-10,0,1,0
past-the-end,0,0,-1,20,30,48,0,0,0,1,0
at-the-edge,0,0,-1,20,30,61,0,0,0,1,0
END
expect_report cell.txt grasps.csv <<'END'
Usable, by clearance:
  1. left: 8.00 mm
  2. beside-clamp: 4.00 mm
Rejected:
  as-today: meets the part at step 7, voxel (21, 28, 9)
  middle: meets the fixture at step 4, voxel (28, 38, 12)
  left-deep: meets the fixture at step 10, voxel (16, 21, 1)
No grip:
  past-the-end: neither finger meets the part
Not checked:
  at-the-edge: the fingers leave the grid
END

# A tenth of a millimeter can decide, and the fingers close on the grip point.
cat > grasps.csv <<'END'
name,dx,dy,dz,standoff,opening,x,y,z,jx,jy,jz
whole,0,0,-1,20,26,-24,0,0,0,1,0
half-mm,0,0,-1,20,26,-24,0.5,0,0,1,0
touching,0,0,-1,20,26,-24,6,0,0,1,0
just-over,0,0,-1,20,26,-24,6.1,0,0,1,0
middle-past-the-side,0,0,-1,20,40,-24,-8,0,0,1,0
END
expect_report cell.txt grasps.csv <<'END'
Usable, by clearance:
  1. whole: 6.00 mm
  2. half-mm: 4.00 mm
  3. touching: 0.00 mm
Rejected:
  just-over: meets the part at step 7, voxel (16, 27, 9)
No grip:
  middle-past-the-side: only one finger meets the part
END

# A jaw direction has to be 1 degree from the line of the approach.
cat > grasps.csv <<'END'
name,dx,dy,dz,standoff,opening,jx,jy,jz
a,0,0,-1,20,30,0,0.018,1
b,0,0,-1,20,30,0,1,0
c,0,0,-1,20,30,0,0.017,1
END
expect_refusal "grasps.csv: jx, jy and jz can't all be 0, or be less than 1 degree from the line of the approach, on line 4" \
  cell.txt grasps.csv

# The columns can be in any order, and each group can be blank.
cat > grasps.csv <<'END'
roll,z,name,score,y,dx,dy,dz,x,standoff,opening
90,0,a,0.9,0,0,0,-1,-24,20,30
 , ,b,0.4, ,0,0,-1, ,20,30
END
expect_report cell.txt grasps.csv <<'END'
Usable, by clearance:
  1. a: 8.00 mm
Rejected:
  b: meets the part at step 7, voxel (21, 28, 9)
END
echo 'sweepcheck: grasps.csv: ignoring the column score' | diff - err

# A pose that's half given is never judged.
cat > grasps.csv <<'END'
name,dx,dy,dz,standoff,opening,x,y,z,roll
a,0,0,-1,20,30,-24,0,0,90
b,0,0,-1,20,30,-24,,0,90
END
expect_refusal "grasps.csv: y: can't be blank unless x, y and z all are, on line 3" cell.txt grasps.csv

# Nor is one outside the grid.
cat > grasps.csv <<'END'
name,dx,dy,dz,standoff,opening,x,y,z,roll
a,0,0,-1,20,30,-24,0,0,90
too-far,0,0,-1,20,30,61.5,0,0,90
END
expect_refusal 'grasps.csv: too-far: the grip point is outside the grid' cell.txt grasps.csv

# A roll and a jaw direction are two ways to write the same pose.
cat > cell.txt <<'END'
# A 10 mm cube in the air, with a post toward +x and +y.
voxel 2
grid 41 41 40
target 20 20 10
part 18 18 8  22 22 12
fixture 24 24 0  25 25 11
finger 0 -1 -1  0 1 8
END
cat > grasps.csv <<'END'
name,dx,dy,dz,standoff,opening,jx,jy,jz,roll
roll-30,0,0,-1,20,26,,,,30
roll-minus-45,0,0,-1,20,26,,,,-45
jaw-1-1,0,0,-1,20,26,1,1,0,
roll-675,0,0,-1,20,26,,,,675
jaw-y-roll-45,0,0,-1,20,26,0,1,0,45
jaw-y-roll-90,0,0,-1,20,26,0,1,0,90
as-today,0,0,-1,20,26,,,,
side-roll-90,1,0,0,16,22,,,,90
END
expect_report cell.txt grasps.csv <<'END'
Usable, by clearance:
  1. side-roll-90: 5.65 mm
  2. roll-30: 4.00 mm
  3. jaw-y-roll-90: 4.00 mm
  4. as-today: 4.00 mm
Rejected:
  roll-minus-45: meets the fixture at step 8, voxel (24, 25, 11)
  jaw-1-1: meets the fixture at step 8, voxel (24, 25, 11)
  roll-675: meets the fixture at step 8, voxel (24, 25, 11)
  jaw-y-roll-45: meets the fixture at step 8, voxel (24, 25, 11)
END

# A half turn matters to a lopsided finger.
cat > cell.txt <<'END'
# Each finger has a lug on its +y side. The post is on the -y side of the cube.
voxel 1
grid 31 31 30
target 15 15 8
part 13 13 6  17 17 10
fixture 20 10 0  21 11 9
finger 0 -1 -1  1 1 8
finger 0 2 -1  1 4 0
END
cat > grasps.csv <<'END'
name,dx,dy,dz,standoff,opening,jx,jy,jz,roll
as-today,0,0,-1,6,9,,,,
jaw-x,0,0,-1,6,9,1,0,0,
jaw-minus-x,0,0,-1,6,9,-1,0,0,
roll-180,0,0,-1,6,9,,,,180
not-square,0,0,-1,6,9,-3,0,40,
tilt,0.001,0,-1,6,9,,,,
tilt-jaw-x,0.001,0,-1,6,9,1,0,0,
END
expect_report cell.txt grasps.csv <<'END'
Usable, by clearance:
  1. as-today: 2.00 mm
  2. jaw-x: 2.00 mm
  3. tilt-jaw-x: 1.00 mm
Rejected:
  jaw-minus-x: meets the fixture at step 4, voxel (20, 11, 9)
  roll-180: meets the fixture at step 4, voxel (20, 11, 9)
  not-square: meets the fixture at step 4, voxel (20, 11, 9)
  tilt: meets the fixture at step 5, voxel (20, 10, 8)
END

# With no jaw direction, only a tilt of over a millionth of a radian can turn the jaws.
cat > cell.txt <<'END'
# A bar along x.
voxel 1
grid 41 31 24
target 20 15 5
part 8 13 2  32 17 7
finger 0 -1 0  0 1 5
END
cat > grasps.csv <<'END'
name,dx,dy,dz,standoff,opening
upright,0,0,-1,6,11
under-the-limit,9e-07,0,-1,6,11
over-the-limit,1.1e-06,0,-1,6,11
over-toward-y,0,1.1e-06,-1,6,11
from-the-end,1,0,0,2,11
END
expect_report cell.txt grasps.csv <<'END'
Usable, by clearance:
  1. over-the-limit: 3.00 mm
  2. from-the-end: 3.00 mm
Rejected:
  upright: meets the part at step 4, voxel (14, 14, 7)
  under-the-limit: meets the part at step 4, voxel (14, 14, 7)
  over-toward-y: meets the part at step 4, voxel (14, 14, 7)
END
