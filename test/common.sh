# Helpers for the scripts in this folder. Each runs in an empty folder, with the tool in $PROGRAM.

top=$PWD
title=

# Begins a check in an empty folder of its own, so that it can't lean on an earlier one's files.
# Its title is printed if it fails.
check() {
  title=$1
  cd "$(mktemp -d "$top/check.XXXXXX")"
}

fail() {
  echo "${title:+$title: }$*"
  cat out err
  exit 1
}

# Runs the tool, saves what it prints in the files out and err, and checks its exit code.
expect_exit() {
  expected_code=$1
  shift
  code=0
  "$PROGRAM" --cases cases "$@" > out 2> err || code=$?
  [ "$code" = "$expected_code" ] || fail "$*: expected exit code $expected_code, but got $code"
  expect_no_stray_lines "$code"
}

# With a verdict there's nothing on standard error, and with exit code 2 just the tool's own line.
expect_no_stray_lines() {
  if [ "$1" = 2 ]; then
    [ "$(wc -l < err)" = 1 ] && grep -q '^memlimit: ' err || fail "expected one line of errors"
  else
    [ ! -s err ] || fail "expected nothing on standard error"
  fi
}

# expect_refusal PATTERN ARGUMENT...
# The tool has to exit with 2, print no report, and give one line of errors that matches. There's a
# time limit because a bad file, such as a pipe that nobody writes to, could make it hang.
expect_refusal() {
  pattern=$1
  shift
  code=0
  timeout 60 "$PROGRAM" --cases cases "$@" > out 2> err || code=$?
  [ $code = 2 ] && [ ! -s out ] || fail "$*: expected exit code 2 and no report, but got $code"
  expect_no_stray_lines 2
  grep -q -- "$pattern" err || fail "$*: expected the error to match '$pattern'"
}

expect_text() {
  grep -q -- "$1" out || fail "expected '$1'"
}

# add_case NAME INPUT ANSWER
add_case() {
  mkdir -p cases
  echo "$2" > "cases/$1.in"
  echo "$3" > "cases/$1.out"
}

# Prints the reported limit in KiB.
reported_limit() {
  sed -n 's/^Smallest limit:.*ulimit -v \([0-9]*\))$/\1/p' out
}

expect_limit_between() {
  limit=$(reported_limit)
  [ "$limit" -ge "$1" ] && [ "$limit" -le "$2" ] || fail "expected a limit from $1 to $2 KiB"
}
