#!/bin/sh
# Tests the output and exit codes of the built program, $PROGRAM.
. "$(dirname "$0")"/helpers.sh
cp "$testdata"/* .

expect_report cell.txt grasps.csv <<'END'
Usable, by clearance:
  1. top-wide: 4.47 mm
  2. tilted: 4.00 mm
  3. top: 2.00 mm
  4. front: 2.00 mm
Rejected:
  top-narrow: meets the part at step 15, voxel (34, 38, 24)
  top-widest: meets the fixture at step 13, voxel (56, 38, 26)
  left: meets the fixture at step 16 (closing), voxel (38, 46, 18)
Not checked:
  top-far: the fingers leave the grid
END
mv out sample_report

# Rounding in a vertical direction doesn't turn the jaws toward the clamp.
printf 'name,dx,dy,dz,standoff,opening\nexact,0,0,-1,40,36\nrounded,1e-16,0,-1,40,36\n' > tilts.csv
expect_report cell.txt tilts.csv <<'END'
Usable, by clearance:
  1. exact: 4.00 mm
  2. rounded: 4.00 mm
END

# The fingers stop at the part, short of the clamp, however far they had to close.
printf 'name,dx,dy,dz,standoff,opening\na,1,1,-4,40,40\nb,1,1,-4,40,41\nc,1,1,-4,40,42\n' > slants.csv
expect_report cell.txt slants.csv <<'END'
Usable, by clearance:
  1. a: 0.00 mm
  2. b: 0.00 mm
  3. c: 0.00 mm
END

# From 40 mm back, these fingers meet the part at step 15. Each 2 mm more is another step.
printf 'name,dx,dy,dz,standoff,opening\na,0,0,-1,600,20\nb,0,0,-1,1000,20\nc,0,0,-1,2e6,20\n' > far.csv
expect_report cell.txt far.csv <<'END'
No grasp is usable.
Rejected:
  a: meets the part at step 295, voxel (34, 38, 24)
  b: meets the part at step 495, voxel (34, 38, 24)
  c: meets the part at step 999995, voxel (34, 38, 24)
END

# A comment ends at a lone carriage return too, so the post on the next line is still there.
awk '{ printf "%s%s", $0, /# clamp/ ? "\r" : "\n" }' cell.txt > mixed.txt
expect_report mixed.txt grasps.csv < sample_report

# An ignored column changes neither the report nor the exit code, even if it can't be named.
sed '1s/$/,score/; 2,$s/$/,1/' grasps.csv > scored.csv
expect_report cell.txt scored.csv < sample_report
echo 'sweepcheck: scored.csv: ignoring the column score' | diff - err
"$PROGRAM" cell.txt scored.csv > out 2> /dev/full
diff sample_report out

printf 'voxel 1\ngrid 4 4\n' > bad.txt
expect_refusal 'bad.txt: grid: expected x, y and z as whole numbers, on line 2' bad.txt grasps.csv

expect_refusal 'missing: no such file or folder' missing grasps.csv

mkfifo pipe
expect_refusal "pipe: it's a pipe, a socket or a device that can't be used here" pipe grasps.csv

# Some names lead the command to the cell, but not the model, which is another process.
advice="the model can't find it by this name, so give the file's own path, in UTF-8"
for name in /dev/stdin /dev/fd/9; do
  expect_refusal "$name: $advice" "$name" grasps.csv < cell.txt 9< cell.txt
done

latin1=$(printf 'c\351.txt')
if cp cell.txt "$latin1"; then  # Not every file system allows this name.
  expect_refusal "c\\x{e9}.txt: $advice" "$latin1" grasps.csv
fi

expect_exit 4 cell.txt
expect_exit 0 --help

code=0
"$PROGRAM" cell.txt grasps.csv > /dev/full 2> err || code=$?
test "$code" = 1

# A model that dies as it starts, here for lack of memory, isn't blamed on the input.
export STET_FOREIGN_MB=1
expect_exit 2 cell.txt grasps.csv
test ! -s out
grep -q "src/model can't start" err
