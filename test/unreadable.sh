#!/bin/sh
# Tests that the built program, $PROGRAM, refuses a cell that its model's sandbox can't read.
set -eu
cp "$(dirname "$0")"/../testdata/bar.* .

if ! shm=$(mktemp -d /dev/shm/sweepcheck.XXXXXX); then
  echo "this needs Linux's /dev/shm" > "$SKIP_FILE"
  exit 0
fi
trap 'rm -r "$shm"' EXIT
cp bar.txt bar.csv "$shm"

expect_advice() {
  code=0
  "$PROGRAM" "$1" bar.csv > out 2> err || code=$?
  echo "sweepcheck: $1: the model isn't allowed to read it here, so move it, or a copy, to an ordinary folder" | diff - err
  test "$code" = 4
  test ! -s out
}

expect_advice "$shm/bar.txt"

# It's the same however the name leads there, or leads through a place like it.
ln -s "$shm/bar.txt" link.txt
ln -s "$shm" linked
ln -s "$PWD/bar.txt" "$shm/back.txt"
for name in link.txt linked/bar.txt "$shm/back.txt" /proc/self/cwd/bar.txt; do
  expect_advice "$name"
done
(cd "$shm" && expect_advice bar.txt)

# Root can read past a file's or a folder's mode, but the model can't.
mkdir closed
cp bar.txt closed/bar.txt
cp bar.txt closed.txt
chmod 0 closed closed.txt
for name in closed.txt closed/bar.txt; do
  if [ -r "$name" ]; then expect_advice "$name"; fi
done
chmod 700 closed

# Following the advice works, and the grasps can stay, since the model doesn't read them.
mv "$shm/bar.txt" moved.txt
"$PROGRAM" bar.txt bar.csv > expected
"$PROGRAM" moved.txt "$shm/bar.csv" > out
diff expected out
