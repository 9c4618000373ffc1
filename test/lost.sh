#!/bin/bash
# A case's file that's missing, misplaced or unusable is named, and the solution isn't blamed.
set -eu
here=$(dirname "$0")
. "$here/common.sh"

# Prints a pattern for an error that begins with this file's name.
naming() {
  echo "^memlimit: \".*$1\""
}

# expect_refusal_before_any_run PATTERN
expect_refusal_before_any_run() {
  expect_refusal "$1" --repeats 2 sh -c 'touch ran; cat'
  [ ! -e ran ] || fail "the solution was run"
}

for replace in '' 'mkdir cases/a.in' 'mkfifo cases/a.in'; do
  check "an input that a run removes is named, after '$replace'"
  add_case a hi hi
  expect_refusal "$(naming a.in)" --repeats 2 sh -c "cat; rm cases/a.in; $replace"
done

check "an input with no answer is named"
add_case a 1 1
echo 2 > cases/b.in
expect_refusal_before_any_run "$(naming b.in) has no answer"

check "answers are read before the first run, so a later change to one doesn't matter"
add_case a hi hi
expect_exit 1 --repeats 2 sh -c 'rm cases/a.out; mkfifo cases/a.out; echo no'
expect_text 'failed 2 of 2 runs: wrong answer'

# Nobody writes to the pipe, so reading it would hang.
for make in mkfifo 'ln -s /dev/null' 'ln -s nowhere'; do
  check "an input that's made by '$make' isn't a regular file"
  add_case a hi hi
  $make cases/b.in
  echo hi > cases/b.out
  expect_refusal_before_any_run "$(naming b.in) isn't a regular file"
done

# Reading either of these would never end.
for make in mkfifo 'ln -s /dev/zero'; do
  check "an answer that's made by '$make' isn't a regular file"
  mkdir cases
  echo hi > cases/a.in
  $make cases/a.out
  expect_refusal_before_any_run "$(naming a.out) isn't a regular file"
done

check "an answer may be a link to a regular file"
add_case a hi hi
mv cases/a.out answer
ln -s ../answer cases/a.out
expect_exit 0 --repeats 2 --step 1G cat

# One subfolder is real, and the other is a link.
add_subfolders() {
  mkdir cases/big elsewhere
  ln -s ../elsewhere cases/linked
}

for input in B.IN big/z.in linked/z.iN; do
  check "$input would be skipped, so it's named"
  add_case a hi hi
  add_subfolders
  echo hi > cases/$input
  expect_refusal_before_any_run "$(naming $input)"
done

check "other files are ignored, and looking for subfolders doesn't hang on a pipe"
add_case a hi hi
add_subfolders
mkdir cases/big/old
touch cases/z.out cases/big/plan.txt cases/big/old/z.{in,out}
mkfifo cases/pipe
ln -s circle cases/circle
expect_exit 0 --repeats 2 --step 1G cat
