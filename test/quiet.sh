#!/bin/bash
# Without -v, a search that comes to a verdict prints nothing on standard error. `expect_exit`
# checks that.
set -eu
here=$(dirname "$0")
. "$here/common.sh"
briefly=(--repeats 2 --step 1G --room 1G)

check "a whole search is quiet, though every run leaves a daemon"
add_case a hi hi
expect_exit 0 sh -c 'setsid sleep 17 & cat'

check "the tool is quiet whatever a solution leaves behind, and however it ends"
add_case a hi hi
# It first fills the pipe, so that it has been seen to start. Any sooner, the start itself may fail.
kill_parent='seq 100000; kill -KILL $PPID; sleep 17'
for leftover in '' 'sleep 17 &' 'setsid sleep 17 &' '(setsid sleep 17 > /dev/null 2>&1 &);'; do
  expect_exit 0 "${briefly[@]}" sh -c "$leftover cat; echo noise >&2"
  for ending in 'exit 3' 'kill -SEGV $$' 'kill -STOP $$' "$kill_parent" 'sleep 17'; do
    expect_exit 1 "${briefly[@]}" --timeout 200ms sh -c "$leftover $ending"
  done
done

check "the tool is quiet whenever a solution ends"
add_case a hi hi
# Some of these runs exit by themselves just as their time runs out, while what they left is
# still being killed. So any verdict is right.
for ms in $(seq 10 55); do
  code=0
  "$PROGRAM" --cases cases "${briefly[@]}" --timeout 50ms sh -c \
    "for _ in $(echo {1..20}); do setsid sleep 17 & done; cat; sleep 0.0$ms" > out 2> err || code=$?
  [ $code -le 1 ] || fail "expected a verdict, but got exit code $code"
  expect_no_stray_lines $code
done
