#!/bin/bash
# A solution isn't blamed for the time that the tool spent suspended, as it is after Ctrl-Z.
set -eu
here=$(dirname "$0")
. "$here/common.sh"
mkfifo started go
exec 4<> started 5<> go

# The answer is more than a pipe holds, so the solution can't finish while the tool isn't reading.
mkdir cases
seq 100000 | tee cases/a.in > cases/a.out
solution='[ -e ran ] || { touch ran; echo > started; read _ < go; }; exec cat'

"$PROGRAM" --cases cases --timeout 4s --repeats 2 --step 1G --room 1G sh -c "$solution" > out 2> err &
tool=$!
read -r -t 60 <&4
sleep 0.2
kill -STOP $tool
echo >&5
sleep 5
kill -CONT $tool
wait $tool || fail "a solution was blamed for the pause"
expect_no_stray_lines 0
expect_limit_between $((1024 * 1024)) $((1024 * 1024))
