#!/bin/bash
# The limit binds only the solution, and nothing from one run is alive when the next begins.
set -eu
here=$(dirname "$0")
. "$here/common.sh"
cc -O1 -o escape "$here/escape.c"

for trick in exit hop hang kill-parent stop-parent; do
  check "runs of one solution don't overlap, with the trick $trick"
  add_case a '' ok
  expect_exit 0 --timeout 2s --repeats 2 --step 8M --room 64M ../escape $trick
  expect_limit_between $((16 * 1024)) $((16 * 1024))
  [ -e started ] || fail "no daemon was started"
  [ ! -e overlapped ] || fail "a run began while another was alive"
  [ ! -e misbound ] || fail "the limit wasn't the solution's alone"
  flock -n lock true || fail "something outlived the tool"
done

check "runs of different solutions don't overlap"
add_case a '' ok
for trick in exit hop kill-parent; do echo "accept $trick ../escape $trick"; done > list
expect_exit 0 --timeout 2s --repeats 2 --step 8M --room 64M --solutions list
expect_text '^Limit to set: 20 MiB'
[ ! -e overlapped ] || fail "a run began while another was alive"
[ ! -e misbound ] || fail "the limit wasn't the solution's alone"
flock -n lock true || fail "something outlived the tool"

for signal in TERM KILL; do
  check "nothing outlives a tool that gets SIG$signal"
  add_case a '' ok
  "$PROGRAM" --cases cases ../escape stay > out 2> err &
  tool=$!
  for _ in $(seq 200); do [ -e started ] || sleep 0.05; done
  kill -$signal $tool
  wait $tool 2> /dev/null || true
  [ -e started ] || fail "no daemon was started"
  flock -w 10 lock true || fail "something outlived the tool"
done

check "a child that the tool inherits from its shell isn't the solution's, and is left alone"
add_case a '' ok
mkfifo pipe
sh -c 'cat pipe > copied && touch finished & exec "$0" --cases cases ../escape exit > pipe' "$PROGRAM"
for _ in $(seq 200); do [ -e finished ] || sleep 0.05; done
grep -q '^Smallest limit' copied || fail "the tool killed the reader of its own output"
