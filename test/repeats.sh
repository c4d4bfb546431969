#!/bin/sh
# Tests that the built program, $PROGRAM, points out the grasps that repeat an earlier one.
. "$(dirname "$0")"/helpers.sh

"$PROGRAM" --help | grep -q -e --repeats

cat > cell.txt <<'END'
# A bar along x, with a clamp beside its middle and a pin near its right end.
voxel 1
grid 41 31 24
target 20 15 5
part 8 13 2  32 17 7
fixture 8 13 0  32 17 1
fixture 18 20 0  22 22 9
fixture 29 19 0  29 19 6
finger 0 -1 0  0 1 5
END

# A half turn only swaps these fingers.
cat > grasps.csv <<'END'
name,dx,dy,dz,standoff,opening,x,y,z,roll
left-0,0,0,-1,6,11,-8,0,0,0
left-90,0,0,-1,6,11,-8,0,0,90
left-180,0,0,-1,6,11,-8,0,0,180
left-270,0,0,-1,6,11,-8,0,0,270
middle-90,0,0,-1,6,11,0,0,0,90
middle-270,0,0,-1,6,11,0,0,0,270
END
expect_report --repeats cell.txt grasps.csv <<'END'
Usable, by clearance:
  1. left-90: 3.00 mm
  2. left-270: 3.00 mm (same as left-90)
Rejected:
  left-0: meets the part at step 4, voxel (18, 14, 7)
  left-180: meets the part at step 4, voxel (18, 14, 7) (same as left-0)
  middle-90: meets the fixture at step 2, voxel (19, 21, 9)
  middle-270: meets the fixture at step 2, voxel (19, 21, 9) (same as middle-90)
END

# Without the option, nothing is marked.
expect_report cell.txt grasps.csv <<'END'
Usable, by clearance:
  1. left-90: 3.00 mm
  2. left-270: 3.00 mm
Rejected:
  left-0: meets the part at step 4, voxel (18, 14, 7)
  left-180: meets the part at step 4, voxel (18, 14, 7)
  middle-90: meets the fixture at step 2, voxel (19, 21, 9)
  middle-270: meets the fixture at step 2, voxel (19, 21, 9)
END

# A jaw direction may be negated, but not scaled, mirrored or given as a roll.
cat > grasps.csv <<'END'
name,dx,dy,dz,standoff,opening,x,y,z,jx,jy,jz,roll
a,0,0,-1,6,11,-8,0,0,0,1,0,
by-roll,0,0,-1,6,11,-8,0,0,,,,270
reversed,0,0,-1,6,11,-8,0,0,0,-1,0,
longer,0,0,-1,6,11,-8,0,0,0,2,0,
both,0,0,-1,6,11,-8,0,0,0,-1,0,180
skew,0,0,-1,6,11,-8,0,0,1,4,0,
skew-mirrored,0,0,-1,6,11,-8,0,0,-1,4,0,
skew-reversed,0,0,-1,6,11,-8,0,0,-1,-4,0,
END
expect_report --repeats cell.txt grasps.csv <<'END'
Usable, by clearance:
  1. a: 3.00 mm
  2. by-roll: 3.00 mm
  3. reversed: 3.00 mm (same as a)
  4. longer: 3.00 mm
  5. both: 3.00 mm (same as a)
  6. skew: 2.00 mm
  7. skew-mirrored: 2.00 mm
  8. skew-reversed: 2.00 mm (same as skew)
END

# Every list has the marks, and the option may come last.
cat > grasps.csv <<'END'
name,dx,dy,dz,standoff,opening,x,y,z,roll
far,0,0,-1,30,11,-8,0,0,90
air,0,0,-1,6,9,-16,0,0,90
pin,0,0,-1,6,13,9,0,0,90
pin-2,0,0,-1,6,13,9,0,0,-90
far-2,0,0,-1,30,11,-8,0,0,270
air-2,0,0,-1,6,9,-16,0,0,90
air-3,0,0,-1,6,9,-16,0,0,450
END
expect_report cell.txt grasps.csv --repeats <<'END'
No grasp is usable.
Rejected:
  pin: meets the fixture at step 7 (closing), voxel (29, 19, 5)
  pin-2: meets the fixture at step 7 (closing), voxel (29, 19, 5) (same as pin)
No grip:
  air: neither finger meets the part
  air-2: neither finger meets the part (same as air)
  air-3: neither finger meets the part (same as air)
Not checked:
  far: the fingers leave the grid
  far-2: the fingers leave the grid (same as far)
END

# Numbers are compared by value, and rolls to within their rounding.
cat > grasps.csv <<'END'
name,dx,dy,dz,standoff,opening,x,y,z,roll
a,0,0,-1,6,11,-8,0,0,90.1
b,0,0,-1,6,11,-8,0,0,270.1
c,0,0,-1,6,11,-8,0,0,270.2
d,0.0,-0,-1.0,6.0,1.1e1,-8.00,0,0,-89.9
e,0,0,-2,6,11,-8,0,0,90.1
f,0,0,-1,7,11,-8,0,0,90.1
g,0,0,-1,6,11,-8,0,0,3690.1
END
expect_report --repeats cell.txt grasps.csv <<'END'
Usable, by clearance:
  1. a: 2.00 mm
  2. b: 2.00 mm (same as a)
  3. c: 2.00 mm
  4. d: 2.00 mm (same as a)
  5. e: 2.00 mm
  6. f: 2.00 mm
  7. g: 2.00 mm (same as a)
END

# A blank grip point or roll is 0, and a repeat has its own rank.
cat > grasps.csv <<'END'
name,dx,dy,dz,standoff,opening,x,y,z,roll
blank,0,0,-1,6,29,,,,
narrower,0,0,-1,6,27,,,,
zeros,0,0,-1,6,29,0,0,0,0
wider,0,0,-1,6,31,,,,180
half-turn,0,0,-1,6,29,,,,-180
END
expect_report --repeats cell.txt grasps.csv <<'END'
Usable, by clearance:
  1. wider: 2.82 mm
  2. blank: 2.00 mm
  3. zeros: 2.00 mm (same as blank)
  4. half-turn: 2.00 mm (same as blank)
  5. narrower: 1.00 mm
END

# The pose's columns needn't be there.
cat > grasps.csv <<'END'
name,dx,dy,dz,standoff,opening
a,0,0,-1,6,29
b,0,0,-1,6,29
END
expect_report --repeats cell.txt grasps.csv <<'END'
Usable, by clearance:
  1. a: 2.00 mm
  2. b: 2.00 mm (same as a)
END

# A mistake in a repeat is still refused.
cat > grasps.csv <<'END'
name,dx,dy,dz,standoff,opening
a,0,0,-1,6,29
a,0,0,-1,6,29
END
expect_refusal 'grasps.csv: name: an earlier grasp has it too, on line 3' --repeats cell.txt grasps.csv

# The pads all but scrape the bar, so less than a trillionth of a degree makes them meet it.
cat > grasps.csv <<'END'
name,dx,dy,dz,standoff,opening,x,y,z,roll
square,0,0,-1,6,4.999799999980025,-8,0,0,90
askew,0,0,-1,6,4.999799999980025,-8,0,0,90.0000000000009
END
expect_report --repeats cell.txt grasps.csv <<'END'
Usable, by clearance:
  1. square: 0.00 mm
Rejected:
  askew: meets the part at step 4, voxel (11, 13, 7)
END

# A half turn swings a lopsided finger's lug into the post, so it isn't the same grasp.
cat > cell.txt <<'END'
# Each finger has a lug on its +y side. The post is on the -y side of the cube.
voxel 1
grid 31 31 30
target 15 15 8
part 13 13 6  17 17 10
fixture 20 10 0  21 11 9
finger 0 -1 -1  1 1 8
finger 0 2 -1  1 4 0
END
cat > grasps.csv <<'END'
name,dx,dy,dz,standoff,opening,jx,jy,jz,roll
clear,0,0,-1,6,9,1,0,0,
half-turn,0,0,-1,6,9,1,0,0,180
reversed,0,0,-1,6,9,-1,0,0,
both,0,0,-1,6,9,-1,0,0,180
far,0,0,-1,30,9,0,1,0,
far-reversed,0,0,-1,30,9,0,-1,0,
END
expect_report --repeats cell.txt grasps.csv <<'END'
Usable, by clearance:
  1. clear: 2.00 mm
  2. both: 2.00 mm (same as clear)
Rejected:
  half-turn: meets the fixture at step 4, voxel (20, 11, 9)
  reversed: meets the fixture at step 4, voxel (20, 11, 9) (same as half-turn)
Not checked:
  far: the fingers leave the grid
  far-reversed: the fingers leave the grid (same as far)
END

# But its half turn is marked where the verdict is the same, though the lug has changed sides.
cat > grasps.csv <<'END'
name,dx,dy,dz,standoff,opening,roll
clear,0,0,-1,6,9,0
half-turn,0,0,-1,6,9,180
whole-turn,0,0,-1,6,9,360
snug,0,0,-1,6,5,90
snug-half-turn,0,0,-1,6,5,270
END
expect_report --repeats cell.txt grasps.csv <<'END'
Usable, by clearance:
  1. clear: 2.00 mm
  2. whole-turn: 2.00 mm (same as clear)
  3. snug: 0.00 mm
  4. snug-half-turn: 0.00 mm (same as snug)
Rejected:
  half-turn: meets the fixture at step 4, voxel (20, 11, 9)
END
