#!/bin/sh
# Tests how the built program, $PROGRAM, reads untidy files, and which of several mistakes it names.
. "$(dirname "$0")"/helpers.sh

# Either file may have a byte-order mark, CR LF, blank lines, and no line break at its end.
{
  printf '\357\273\277'
  printf '%s\r\n' 'finger 0 1 5  0 -1 0' 'part 32 13 7  8 17 2  # the corners are swapped' ''
  printf '%s\r\n' 'target 20 15 5' 'grid 41 31 24'
  printf 'voxel 1'
} > cell.txt
{
  printf '\357\273\277'
  printf '%s\r\n' 'name, dx, dy, dz, standoff, opening, roll'
  printf '%s\r\n' '"left, deep",0,0,-1,6,11,360000000000000000000090' ''
  printf '%s\r\n' '"the ""huge"" roll",0,0,-1,6,11,3.6e300'
  printf 'süd, 0, 0, -1, 6, 1.3e1, -630'
} > grasps.csv
expect_report cell.txt grasps.csv <<'END'
Usable, by clearance:
  1. süd: 4.00 mm
  2. left, deep: 3.00 mm
Rejected:
  the "huge" roll: meets the part at step 4, voxel (14, 14, 7)
END

# The first row that doesn't fit the cell is named, and its standoff comes before its grip point.
cat > cell.txt <<'END'
# A bar along x.
voxel 1
grid 41 31 24
target 20 15 5
part 8 13 2  32 17 7
finger 0 -1 0  0 1 5
END
cat > grasps.csv <<'END'
name,dx,dy,dz,standoff,opening,x,y,z
good,0,0,-1,6,11,0,0,0
far-and-outside,0,0,-1,1000001,11,21,0,0
outside,0,0,-1,6,11,21,0,0
END
expect_refusal 'grasps.csv: far-and-outside: the standoff is over a million voxels' cell.txt grasps.csv

# A mistake in the cell comes before a row that doesn't fit it.
echo 'fixture 0 0 0  41 30 1' >> cell.txt
cat > grasps.csv <<'END'
name,dx,dy,dz,standoff,opening,x,y,z
far,0,0,-1,1000001,11,0,0,0
END
expect_refusal 'cell.txt: fixture: must be inside the grid, on line 7' cell.txt grasps.csv

# A row that's wrong in any cell comes before both.
echo 'nowhere,0,0,0,6,11,0,0,0' >> grasps.csv
expect_refusal "grasps.csv: dx, dy and dz can't all be 0, on line 3" cell.txt grasps.csv
