#!/bin/sh
# Tests the output and exit codes of the built program, $PROGRAM. It runs in an empty folder.
set -eu

# Runs a command, saves what it prints in the files out and err, and checks its exit code.
expect_exit() {
  expected_code=$1
  shift
  code=0
  "$@" > out 2> err || code=$?
  if [ "$code" != "$expected_code" ]; then
    echo "$*: expected exit code $expected_code, but got $code: $(cat err)"
    exit 1
  fi
}

expect_text() {
  grep -qF -- "$2" "$1" || { echo "expected '$2' in $1, but got: $(cat "$1")"; exit 1; }
}

printf 'word class greek\n  start α..ω except λ\n' > design
expect_exit 1 "$PROGRAM" design
expect_text out 'U+00B5 is MICRO SIGN'
expect_text out '03B1..03BA 03BC..03C9'

# U+1FBE normalizes to iota, so a class with one needs the other too.
printf '  start U+1FBE\nnormalize NFD\n' | cat design - > clean
expect_exit 0 "$PROGRAM" clean
expect_text out '0 problems'

expect_exit 0 "$PROGRAM" --tables design
expect_text out '"start":[[945,954],[956,969]]'

expect_exit 2 "$PROGRAM" missing
expect_text err 'no such file or folder'

expect_exit 0 "$PROGRAM" --help
expect_text out usage
