#!/bin/sh
# Tests that the built program, $PROGRAM, judges each grasp at the pose that its row gives.
set -eu

# Compares the report on cell.txt and grasps.csv with standard input.
expect_report() {
  "$PROGRAM" cell.txt grasps.csv < /dev/null > out 2> err || { cat err; exit 1; }
  diff - out
}

# Checks that grasps.csv is refused with this message, and that there's no report.
expect_mistake() {
  code=0
  "$PROGRAM" cell.txt grasps.csv > out 2> err || code=$?
  echo "sweepcheck: grasps.csv: $1" | diff - err
  test "$code" = 4
  test ! -s out
}

# Each grip point moves the fingers, and is never rounded to a voxel.
cp "$(dirname "$0")"/../testdata/bar.txt cell.txt
cat > grasps.csv <<'END'
name,dx,dy,dz,standoff,opening,x,y,z
target,1,0,0,0,30,,,
left,1,0,0,0,26,-24,0,0
left-and-aside,1,0,0,0,26,-24,0.5,0
above,1,0,0,0,30,-24,0,20
END
expect_report <<'END'
Usable, by clearance:
  1. left: 6.00 mm
  2. left-and-aside: 4.00 mm
Rejected:
  target: meets the fixture at step 0, voxel (27, 38, 5)
No grip:
  above: neither finger meets the part
END

echo too-far,1,0,0,0,30,61.5,0,0 >> grasps.csv
expect_mistake 'too-far: the grip point is outside the grid'
