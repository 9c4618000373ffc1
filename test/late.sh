#!/bin/bash
# An answer is only judged once the output has ended, even if a process outside the run holds it.
set -eu
here=$(dirname "$0")
. "$here/common.sh"
add_case a '' ok
mkfifo asked ready

# In each of two runs, a helper that the tool can't kill opens the output, and writes to it later.
for _ in 1 2; do
  read -r -t 60 pid <&4
  { echo >&5; sleep 1; echo nonsense >&3; } 3> "/proc/$pid/fd/3"
done 4<> asked 5<> ready &

# It lends a copy of its output, since the shell moves descriptor 1 during a redirection.
lend='exec 3>&1; echo ok; echo $$ > asked; read _ < ready'
expect_exit 1 --repeats 2 --step 1G --room 1G sh -c "$lend"
expect_text 'failed 2 of 2 runs: wrong answer'
wait
