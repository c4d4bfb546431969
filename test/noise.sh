#!/bin/sh
# Tests that the built program, $PROGRAM, tells a planner's rounding noise from a real overlap.
. "$(dirname "$0")"/helpers.sh
cp "$testdata"/bar.txt .

# Tips that pass level with the bar's top close on the clamp there, with noise too.
cat > grasps.csv <<'END'
name,dx,dy,dz,standoff,opening,x,y,z,jx,jy,jz,roll
exact,0,0,-1,20,30,-24,0,8,0,1,0,
noisy,4e-8,0,-1,20,30,-24,0,8,0,1,0,
noisy-point,0,0,-1,20,30,-24,0,7.9999995,0,1,0,
END
{ cat bar.txt; echo 'fixture 16 29 10  20 31 12'; } > clamped.txt
expect_report clamped.txt grasps.csv <<'END'
No grasp is usable.
Rejected:
  exact: meets the fixture at step 11 (closing), voxel (16, 29, 10)
  noisy: meets the fixture at step 11 (closing), voxel (16, 29, 10)
  noisy-point: meets the fixture at step 11 (closing), voxel (16, 29, 10)
END

# Noise makes no grip and costs no clearance, but a catch of 0.001 mm is a grip.
cat >> grasps.csv <<'END'
full,4e-8,0,-1,20,30,-24,0,0,0,1,0,
noisy-roll,0,0,-1,20,30,-24,0,0,,,,90.0000025
shallow,0,0,-1,20,30,-24,0,7.999,0,1,0,
END
expect_report bar.txt grasps.csv <<'END'
Usable, by clearance:
  1. full: 8.00 mm
  2. noisy-roll: 8.00 mm
  3. shallow: 8.00 mm
No grip:
  exact: neither finger meets the part
  noisy: neither finger meets the part
  noisy-point: neither finger meets the part
END

# The part and the grid's edge have the same allowance, and it doesn't hide a flush fixture.
cat > grasps.csv <<'END'
name,dx,dy,dz,standoff,opening,x,y,z,roll
rests,0,0,-1,20,13.9998,-24,0,0,90
bites,0,0,-1,20,13.998,-24,0,0,90
at-edge,0,0,-1,20,114.0002,-24,0,0,90
past-edge,0,0,-1,20,114.002,-24,0,0,90
flush,0,0,-1,20,30,24,0,0,90
flush-leaning,0,4e-7,-1,20,30,24,0,0,90
flush-turned,0,0,-1,20,30,24,0,0,90.0005
flush-turned-back,0,0,-1,20,30,24,0,0,89.9995
END
{ cat bar.txt; echo 'fixture 42 33 10  42 33 11'; } > flush.txt
expect_report flush.txt grasps.csv <<'END'
Usable, by clearance:
  1. at-edge: 8.00 mm
  2. rests: 0.00 mm
Rejected:
  bites: meets the part at step 7, voxel (16, 27, 9)
  flush: meets the fixture at step 11 (closing), voxel (42, 33, 10)
  flush-leaning: meets the fixture at step 11 (closing), voxel (42, 33, 10)
  flush-turned: meets the fixture at step 11 (closing), voxel (42, 33, 10)
  flush-turned-back: meets the fixture at step 11 (closing), voxel (42, 33, 10)
Not checked:
  past-edge: the fingers leave the grid
END
