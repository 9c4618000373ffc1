#!/bin/sh
# Starves a real program whose appetite is known, and tells that from its ordinary bugs.
set -eu
here=$(dirname "$0")
. "$here/common.sh"
cc -O1 -o student "$here/student.c"

check "the figure is just above what it takes, whether it aborts or lies when it's starved"
add_case a 2 2
add_case b 24 24
add_case c 8 8

# The C library takes a few MiB beside the 24.
expect_exit 0 ../student abort
expect_limit_between $((24 * 1024)) $((28 * 1024))
expect_text 'Hungriest input: *b.in'
expect_text 'killed by SIGABRT ("out of memory")'
expect_text 'Resident memory: *2[4-7]\.. MiB$'
found=$(reported_limit)

# The same run passes with that limit as its room, and fails two steps below it.
expect_exit 0 --room "${found}K" --step "${found}K" ../student abort
expect_exit 1 --room "$((found - 128))K" ../student abort
expect_text '^Broken: b.in'

expect_exit 0 ../student lie
expect_limit_between $((found - 64)) $((found + 64))
expect_text 'failed . of . runs: wrong answer'

for symptom in hang babble; do
  check "a solution gets a figure if starving makes it $symptom without end"
  add_case b 24 24
  expect_exit 0 --timeout 2s --repeats 2 --step 16M ../student $symptom
  expect_limit_between $((32 * 1024)) $((32 * 1024))
  expect_text 'failed 2 of 2 runs: ran out of time'
done

check "each process has the limit to itself, so the report says what they took together"
add_case b 24 24
expect_exit 0 --repeats 2 --step 16M sh -c 'echo 24 | ../student linger > /dev/null & ../student linger; wait'
expect_limit_between $((32 * 1024)) $((32 * 1024))
expect_text 'at once, with up to 5[0-9]\.. MiB seen in all'

check "a solution that always crashes is broken, even after the right answer"
add_case b 24 24
expect_exit 1 sh -c 'echo 24; kill -SEGV $$'
expect_text '^Broken: b.in'
expect_text 'killed by SIGSEGV'

check "a solution that crashes on every eighth run is flaky, though it passes the first roomy ones"
add_case b 24 24
expect_exit 1 sh -c 'echo >> runs; [ $(($(wc -l < runs) % 8)) != 0 ] && exec ../student'
expect_text '^Flaky: b.in'
[ -z "$(reported_limit)" ] || fail "a flaky solution got a figure"

check "a command that's missing, or isn't a program, is refused"
add_case b 24 24
expect_refusal "can't run" ./missing
expect_refusal "can't run" ./cases/b.in

check "--help prints the usage"
expect_exit 0 --help
expect_text usage
