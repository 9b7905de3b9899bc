#!/bin/sh
# Tests the output and exit codes of the built program, $PROGRAM. It runs in an empty folder.
set -eu

# Runs a command, saves what it prints in the files out and err, and checks its exit code.
expect_exit() {
  expected_code=$1
  shift
  code=0
  "$@" > out 2> err || code=$?
  if [ "$code" != "$expected_code" ]; then
    echo "$*: expected exit code $expected_code, but got $code: $(cat err)"
    exit 1
  fi
}

expect_text() {
  grep -qF -- "$2" "$1" || { echo "expected '$2' in $1, but got: $(cat "$1")"; exit 1; }
}

cat > mirror <<END
prime 5
racks east west
data a in east
parity twice in west = 2*a
failure power = east
END
expect_exit 0 "$PROGRAM" mirror --max-racks 1
expect_text out 'a = -2*twice'

# The other scripts pipe their layouts in, so this one names a large file.
{ yes '# padding' | head -n 1000000; cat mirror; } > padded
expect_exit 0 "$PROGRAM" padded --max-racks 1
expect_text out 'a = -2*twice'

echo 'failure flood = east west' >> mirror
expect_exit 1 "$PROGRAM" - < mirror
expect_text out 'Lost: a, twice'

expect_exit 2 "$PROGRAM" missing
expect_text err 'no such file or folder'

expect_exit 0 "$PROGRAM" --help
expect_text out usage

to_full_disk() { "$PROGRAM" "$@" > /dev/full; }
warn_to_full_disk() { "$PROGRAM" "$@" 2> /dev/full; }

if [ -c /dev/full ]; then
  for argument in mirror --help -h; do
    expect_exit 3 to_full_disk "$argument"
    expect_text err 'the output is incomplete'
  done

  expect_exit 3 to_full_disk mirror --layout-after power
  expect_text err 'the output is incomplete'

  expect_exit 3 warn_to_full_disk mirror --layout-after power
  [ ! -s out ] || { echo 'a layout was printed without its warning'; exit 1; }
fi
