#!/bin/sh
# Ranks 48 grasps in the sample cell at twice its resolution, which is 3 million voxels.
. "$(dirname "$0")"/helpers.sh

cat > cell.txt <<'END'
voxel 1
grid 161 161 120
target 80 80 40
part     68 72 30    91  87 49
fixture   0  0  0   160 160  3
fixture  70 74  4    89  85 29
fixture  76 88  4    85  93 39
fixture 112 76  4   119  85 53
finger    0 -5 -2     3   4 27
END

echo name,dx,dy,dz,standoff,opening > grasps.csv
for opening in $(seq 15 62); do echo "g$opening,0,0,-1,40,$opening"; done >> grasps.csv
expect_exit 0 cell.txt grasps.csv

# The part is 24 mm wide, and a finger reaches the post once the opening is over 55 mm.
test "$(grep -c ' mm$' out)" = 31
test "$(grep -c 'meets the part' out)" = 10
test "$(grep -c 'meets the fixture' out)" = 7
grep ' mm$' out | cut -d: -f2 | LC_ALL=C sort -c -s -r -n
