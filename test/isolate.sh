#!/bin/bash
# The limit binds only the solution, and nothing from one run is alive when the next begins.
set -eu
here=$(dirname "$0")
. "$here/common.sh"
cc -O1 -o escape "$here/escape.c"
add_case a '' ok

for trick in exit hop hang kill-parent stop-parent; do
  rm -f started
  expect_exit 0 --timeout 2s --repeats 2 --step 8M --room 64M ./escape $trick
  expect_limit_between $((16 * 1024)) $((16 * 1024))
  [ -e started ] || fail "$trick: no daemon was started"
  [ ! -e overlapped ] || fail "$trick: a run began while another was alive"
  [ ! -e misbound ] || fail "$trick: the limit wasn't the solution's alone"
  flock -n lock true || fail "$trick: something outlived the tool"
done

# The same goes for the runs of different solutions.
for trick in exit hop kill-parent; do echo "accept $trick ./escape $trick"; done > list
expect_exit 0 --timeout 2s --repeats 2 --step 8M --room 64M --solutions list
expect_text '^Limit to set: 20 MiB'
[ ! -e overlapped ] || fail "a list: a run began while another was alive"
[ ! -e misbound ] || fail "a list: the limit wasn't the solution's alone"
flock -n lock true || fail "a list: something outlived the tool"

# Nor does anything outlive a tool that's killed.
for signal in TERM KILL; do
  rm started
  "$PROGRAM" --cases cases ./escape stay > out 2> err &
  tool=$!
  for _ in $(seq 200); do [ -e started ] || sleep 0.05; done
  kill -$signal $tool
  wait $tool 2> /dev/null || true
  flock -w 10 lock true || fail "something outlived a tool that got SIG$signal"
done

# A child that the tool inherits from its shell isn't the solution's, and is left alone.
mkfifo pipe
sh -c 'cat pipe > copied && touch finished & exec "$0" --cases cases ./escape exit > pipe' "$PROGRAM"
for _ in $(seq 200); do [ -e finished ] || sleep 0.05; done
grep -q '^Smallest limit' copied || fail "the tool killed the reader of its own output"
