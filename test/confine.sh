#!/bin/bash
# The solution writes no core files and can't gain privileges, but keeps the teacher's variables.
set -eu
here=$(dirname "$0")
. "$here/common.sh"
briefly=(--repeats 2 --step 1G --room 1G)

check "the solution can't have core files, even if this shell can and it asks for them"
ulimit -S -c "$(ulimit -H -c)"
add_case a '' '0 0'
expect_exit 0 "${briefly[@]}" sh -c 'echo $(ulimit -S -c) $(ulimit -H -c)'
expect_exit 1 "${briefly[@]}" sh -c 'ulimit -S -c unlimited; kill -ABRT $$'
expect_text 'killed by SIGABRT'
[ -z "$(compgen -G 'core*')" ] || fail "a crash left a core file"

check "the solution can't gain privileges"
# With this flag, the kernel ignores the set-id bits of whatever the solution or its children run.
# `stet test` has already set it for its scripts, so this can only fail when it's run by hand:
#   cd "$(mktemp -d)" && PROGRAM=PROJECT/out/memlimit PROJECT/test/confine.sh
# In the gate, it's the claim on `Solution.run` that sees whether the tool asks for it.
add_case a '' 1
expect_exit 0 "${briefly[@]}" sh -c 'sed -n "s/^NoNewPrivs:\s*//p" /proc/self/status; true'

check "the solution gets the teacher's variables, which it may need to find its libraries"
add_case a '' course
PYTHONPATH=course expect_exit 0 "${briefly[@]}" sh -c 'echo "$PYTHONPATH"'
