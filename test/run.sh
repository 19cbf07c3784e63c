#!/bin/sh
# Tests the output and exit codes of the built program, $PROGRAM. It runs in an empty folder.
set -eu

# Runs a command, saves what it prints in the files out and err, and checks its exit code.
expect_exit() {
  expected_code=$1
  shift
  code=0
  "$@" > out 2> err || code=$?
  if [ "$code" != "$expected_code" ]; then
    echo "$*: expected exit code $expected_code, but got $code: $(cat err)"
    exit 1
  fi
}

expect_text() {
  grep -qF -- "$2" "$1" || { echo "expected '$2' in $1, but got: $(cat "$1")"; exit 1; }
}

printf 'a 8 4 0 1\nb 8 4 2 3\n' > in
expect_exit 0 "$PROGRAM" in
expect_text out 'plan: 8 bytes (largest first), optimal'

expect_exit 0 "$PROGRAM" --fit 8 in
expect_exit 5 "$PROGRAM" --fit 7 in
expect_text out 'fit: impossible, the bound is 1 byte over'
expect_text err "doesn't fit"

echo 'a 8 0 0 1' > invalid
expect_exit 1 "$PROGRAM" invalid
expect_text err 'line 1: the alignment'

expect_exit 2 "$PROGRAM" missing
expect_text err 'no such file or folder'

# A table that's larger than a pipe holds can't all be written before its reader has gone.
awk 'BEGIN { for (id = 0; id < 50000; id++) print "b" id, 1, 1, id, id }' > long
{ "$PROGRAM" long 2> err || echo $? > code; } | true
[ "$(cat code)" = 3 ] || { echo "a closed pipe: expected exit code 3"; exit 1; }
expect_text err 'the output is incomplete'

if [ -c /dev/full ]; then
  expect_exit 3 sh -c '"$PROGRAM" in > /dev/full'
  expect_text err 'the output is incomplete'
fi

expect_exit 0 "$PROGRAM" --help
expect_text out usage
