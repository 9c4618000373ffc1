#!/bin/sh
# Many inputs, and an input and an answer that are far larger than a pipe or the limit.
set -eu
here=$(dirname "$0")
. "$here/common.sh"
cc -O1 -o student "$here/student.c"

check "the hungriest of 200 inputs is found"
for number in $(seq 200); do add_case "$number" 1 1; done
add_case 150 6 6
expect_exit 0 ../student
expect_limit_between $((6 * 1024)) $((10 * 1024))
expect_text 'Hungriest input: *150.in$'

check "a large input and answer don't count against the limit"
mkdir cases
seq 3000000 > numbers
ln -s ../numbers cases/a.in
cp numbers cases/a.out
expect_exit 0 --repeats 2 --step 16M --timeout 60s cat
expect_limit_between $((16 * 1024)) $((16 * 1024))

# The very last line counts too.
expect_exit 1 --repeats 2 --timeout 60s sed '$s/3/4/'
expect_text 'wrong answer'
