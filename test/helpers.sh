# What the shell scripts share. Each starts in an empty folder, and the built program is $PROGRAM.
set -eu
testdata=$(dirname "$0")/../testdata

# expect_exit CODE ARGUMENT...
# Runs the program, saves what it prints in the files out and err, and checks its exit code.
expect_exit() {
  expected_code=$1
  shift
  code=0
  "$PROGRAM" "$@" > out 2> err || code=$?
  if [ "$code" != "$expected_code" ]; then
    echo "$*: expected exit code $expected_code, but got $code: $(cat err)"
    exit 1
  fi
}

# expect_report ARGUMENT...
# Checks that the program succeeds, with the report that's on standard input.
expect_report() {
  expect_exit 0 "$@" < /dev/null
  diff - out
}

# expect_refusal MESSAGE ARGUMENT...
# Checks that the program refuses its input with just this message, and that there's no report.
expect_refusal() {
  message=$1
  shift
  expect_exit 4 "$@"
  printf 'sweepcheck: %s\n' "$message" | diff - err
  test ! -s out
}
