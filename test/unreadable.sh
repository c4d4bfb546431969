#!/bin/sh
# Tests that the built program, $PROGRAM, refuses a cell that its model's sandbox can't read.
set -eu
cp "$(dirname "$0")"/../testdata/bar.* .

if ! shm=$(mktemp -d /dev/shm/sweepcheck.XXXXXX); then
  echo "this needs Linux's /dev/shm" > "$SKIP_FILE"
  exit 0
fi
trap 'rm -r "$shm"' EXIT
cp bar.txt bar.csv "$shm"

expect_advice() {
  code=0
  "$PROGRAM" "$1" bar.csv > out 2> err || code=$?
  echo "sweepcheck: $1: the model isn't allowed to read it here, so move it, or a copy, to an ordinary folder" | diff - err
  test "$code" = 4
  test ! -s out
}

expect_advice "$shm/bar.txt"
