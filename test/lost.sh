#!/bin/bash
# A case's file that's missing or isn't a regular file is named, and the solution isn't blamed.
set -eu
here=$(dirname "$0")
. "$here/common.sh"

# expect_refusal FILE SCRIPT
expect_refusal() {
  code=0
  timeout 60 "$PROGRAM" --cases cases --repeats 2 sh -c "$2" > out 2> err || code=$?
  [ $code = 2 ] && [ ! -s out ] || fail "$2: expected exit code 2 and no report, but got $code"
  expect_no_stray_lines 2
  grep -q "^memlimit: \".*$1\"" err || fail "expected $1 to be named"
}

for replace in '' 'mkdir cases/a.in' 'mkfifo cases/a.in'; do
  rm -rf cases
  add_case a hi hi
  expect_refusal a.in "cat; rm cases/a.in; $replace"
done
