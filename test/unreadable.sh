#!/bin/sh
# Tests that the built program, $PROGRAM, refuses a cell that its model's sandbox can't read.
. "$(dirname "$0")"/helpers.sh
cp "$testdata"/bar.* .

if ! shm=$(mktemp -d /dev/shm/sweepcheck.XXXXXX); then
  echo "this needs Linux's /dev/shm" > "$SKIP_FILE"
  exit 0
fi
trap 'rm -r "$shm"' EXIT
cp bar.txt bar.csv "$shm"

advice="the model isn't allowed to read it here, so move it, or a copy, to an ordinary folder"
expect_refusal "$shm/bar.txt: $advice" "$shm/bar.txt" bar.csv

# It's the same however the name leads there, or leads through a place like it.
ln -s "$shm/bar.txt" link.txt
ln -s "$shm" linked
ln -s "$PWD/bar.txt" "$shm/back.txt"
for name in link.txt linked/bar.txt "$shm/back.txt" /proc/self/cwd/bar.txt; do
  expect_refusal "$name: $advice" "$name" bar.csv
done
(cd "$shm" && expect_refusal "bar.txt: $advice" bar.txt bar.csv)

# Root can read past a file's or a folder's mode, but the model can't.
mkdir closed
cp bar.txt closed/bar.txt
cp bar.txt closed.txt
chmod 0 closed closed.txt
for name in closed.txt closed/bar.txt; do
  if [ -r "$name" ]; then expect_refusal "$name: $advice" "$name" bar.csv; fi
done
chmod 700 closed

# Following the advice works, and the grasps can stay, since the model doesn't read them.
mv "$shm/bar.txt" moved.txt
"$PROGRAM" bar.txt bar.csv > expected
expect_report moved.txt "$shm/bar.csv" < expected
