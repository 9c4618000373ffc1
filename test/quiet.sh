#!/bin/bash
# Without -v, a search that comes to a verdict prints nothing on standard error.
set -eu
here=$(dirname "$0")
. "$here/common.sh"
add_case a hi hi

expect_exit 0 sh -c 'setsid sleep 17 & cat'
[ ! -s err ] || fail "expected nothing on standard error"
