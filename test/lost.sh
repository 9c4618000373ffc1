#!/bin/bash
# A case's file that's missing, misplaced or unusable is named, and the solution isn't blamed.
set -eu
here=$(dirname "$0")
. "$here/common.sh"

# expect_refusal FILE SCRIPT
expect_refusal() {
  code=0
  timeout 60 "$PROGRAM" --cases cases --repeats 2 sh -c "$2" > out 2> err || code=$?
  [ $code = 2 ] && [ ! -s out ] || fail "$2: expected exit code 2 and no report, but got $code"
  expect_no_stray_lines 2
  grep -q "^memlimit: \".*$1\"" err || fail "expected $1 to be named"
}

for replace in '' 'mkdir cases/a.in' 'mkfifo cases/a.in'; do
  rm -rf cases
  add_case a hi hi
  expect_refusal a.in "cat; rm cases/a.in; $replace"
done

# Answers are read before the first run, so a later change to one doesn't matter.
rm -r cases
add_case a hi hi
expect_exit 1 --repeats 2 sh -c 'rm cases/a.out; mkfifo cases/a.out; echo no'
expect_text 'failed 2 of 2 runs: wrong answer'

# Nobody writes to that pipe, and /dev/zero never ends.
for answer in pipe /dev/zero; do
  [ $answer = pipe ] || ln -sf $answer cases/a.out
  expect_refusal a.out 'touch ran; cat'
  [ ! -e ran ] || fail "$answer: the solution was run"
done

echo hi > answer
ln -sf ../answer cases/a.out
expect_exit 0 --repeats 2 --step 1G cat

# An input that would be skipped is named.
mkdir cases/big elsewhere
ln -s ../elsewhere cases/linked
for input in B.IN big/z.in linked/z.iN; do
  echo hi > cases/$input
  expect_refusal $input 'touch ran; cat'
  [ ! -e ran ] || fail "$input: the solution was run"
  rm cases/$input
done

# Other files are ignored, and looking for subfolders doesn't hang on a pipe.
mkdir cases/big/old
touch cases/z.out cases/big/plan.txt cases/big/old/z.{in,out}
mkfifo cases/pipe
ln -s circle cases/circle
expect_exit 0 --repeats 2 --step 1G cat
