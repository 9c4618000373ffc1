#!/bin/bash
# A report with no figure comes with advice that can help.
set -eu
here=$(dirname "$0")
. "$here/common.sh"
cc -O0 -o deep "$here/deep.c"

broken="Broken: a.in fails with plenty of room, so there's no memory figure."
flaky="Flaky: a.in sometimes fails with plenty of room, so there's no memory figure."
more_time='If it may really need more time, raise --timeout.'
more_stack='If it recurses deeply, it may have run out of stack. Raise that with ulimit -s.'
more_room='If it may really need more than 4 GiB of address space, raise --room.'

expect_lines() {
  printf '%s\n' "$@" | diff - out || fail "expected another report"
}

check "a broken solution that runs out of time is advised of --timeout"
add_case a hi hi
expect_exit 1 --repeats 2 --timeout 200ms sh -c 'cat; sleep 3'
expect_lines "$broken" 'At 4 GiB it failed 2 of 2 runs: ran out of time.' "$more_time" "$more_room"

check "a broken solution that gets a SIGSEGV is advised of the stack limit"
add_case a hi hi
expect_exit 1 --repeats 2 sh -c 'kill -SEGV $$'
expect_lines "$broken" 'At 4 GiB it failed 2 of 2 runs: killed by SIGSEGV.' "$more_stack" "$more_room"

check "a flaky solution that runs out of time is advised of --timeout"
add_case a hi hi
expect_exit 1 --repeats 2 --timeout 2s sh -c 'cat; if [ -e seen ]; then sleep 8; fi; touch seen'
expect_lines "$flaky" 'At 4 GiB it failed 1 of 2 runs: ran out of time.' "$more_time"

check "advice goes by the failure that's quoted, which is the last"
add_case a hi hi
expect_exit 1 --repeats 2 sh -c 'if [ -e seen ]; then exit 3; fi; touch seen; kill -SEGV $$'
expect_lines "$broken" 'At 4 GiB it failed 2 of 2 runs: exit code 3.' "$more_room"

check "a solution that needs 20 MiB, but once far more, is told that memory may be why"
add_case a hi hi
expect_exit 1 --repeats 2 sh -c 'v=$(ulimit -v); [ $v -ge 20480 ] || exit 3
  if [ $v -le 1048576 ] && [ ! -e seen ]; then : > seen; exit 3; fi; cat'
expect_lines "Flaky: a.in sometimes fails with room to spare, so there's no memory figure." \
  'At 1 GiB it failed 1 of 8 runs: exit code 3.' \
  'It never failed with plenty of room. The cause may be a rare bug, or a need for memory that varies.'

check "a smaller --step is advised if it was too large to tell a rare crash from a lack of memory"
add_case a 1 1
expect_exit 1 --repeats 2 --step 16M sh -c \
  'if [ $(ulimit -v) = 16384 ] && [ ! -e seen ]; then : > seen; exit 3; fi; echo 1'
expect_lines "Flaky: a.in fails now and then, so there's no memory figure." \
  'At 16 MiB it failed 1 of 8 runs: exit code 3.' \
  "It wasn't seen to pass with half of that, so memory may be the cause. Try a smaller --step."

check "a failure is quoted with the first and last lines of its errors"
add_case a 1 1
expect_exit 1 --repeats 2 sh -c 'echo 1; echo first >&2; echo middle >&2; echo last >&2; exit 5'
expect_lines "$broken" 'At 4 GiB it failed 2 of 2 runs: exit code 5 ("first ... last").' "$more_room"

check "the solution gets this shell's stack limit, so the advice works"
add_case a 1000000 1000000
ulimit -S -s 8192
expect_exit 1 --repeats 2 ../deep
expect_text "$more_stack"
ulimit -S -s $((128 * 1024))
expect_exit 0 --repeats 2 --step 128M ../deep
expect_limit_between $((128 * 1024)) $((128 * 1024))
