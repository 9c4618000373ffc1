#!/bin/bash
# One limit for a list of real solutions.
set -eu
here=$(dirname "$0")
. "$here/common.sh"

# expect_report CODE [OPTION...] < REPORT
expect_report() {
  cat > expected
  expect_exit "$@" --repeats 2 --solutions list
  diff expected out || fail "the report isn't as expected"
}

# It needs its argument times its input, in KiB.
cat > need.sh <<'END'
read n
[ $(ulimit -v) -ge $((n * $1)) ] || exit 3
echo $n
END

# It needs 20 MiB, but fails from 24.5 MiB up to 26.
cat > gap.sh <<'END'
read n
v=$(ulimit -v)
[ $v -ge 20480 ] || exit 3
[ $v -lt 25088 ] || [ $v -ge 26624 ] || exit 3
echo $n
END

add_case a 1 1
add_case b 2 2
mkdir 'old work'
cp need.sh 'old work'

printf '%s\n' '# Week 3' $'accept bob sh need.sh 4096\r' '' \
  'reject hog sh "old work/need.sh" 20480' > list
printf "  accept\t'Ann Lee' sh need.sh 10240" >> list
expect_report 0 <<END
bob: accepted, needs 8.0 MiB
hog: rejected, needs 40.0 MiB, stopped by b.in
Ann Lee: accepted, needs 20.0 MiB
Limit to set: 25 MiB (ulimit -v 25600)
END

printf '%s sh need.sh %s\n' 'accept ann' 10272 'reject lean' 11776 'reject hog' 30720 > list
expect_report 1 --margin 10 <<END
ann: accepted, needs 20.1 MiB
lean: rejected, needs 23.0 MiB, not stopped
hog: rejected, needs 60.0 MiB, stopped by a.in
Limit to set: 23 MiB (ulimit -v 23552)
END

printf '%s\n' "accept ann sh -c 'echo 1'" 'accept bob sh need.sh 4096' \
  'reject hog sh need.sh 20480' > list
expect_report 1 <<END
ann: accepted, no figure
  Broken: b.in fails with plenty of room, so there's no memory figure.
  At 4 GiB it failed 2 of 2 runs: wrong answer.
  If it may really need more than 4 GiB of address space, raise --room.
bob: accepted, needs 8.0 MiB
hog: rejected, needs 40.0 MiB
No limit: an accepted solution has no figure.
END

printf '%s sh need.sh %s\n' 'accept ann' 10240 'reject hog' 20480 > list
expect_report 0 --at-most 24M <<END
ann: accepted, needs 20.0 MiB
hog: rejected, needs 40.0 MiB, stopped by b.in
The margin was cut to fit --at-most.
Limit to set: 24 MiB (ulimit -v 24576)
END

expect_report 0 --at-most 1G <<END
ann: accepted, needs 20.0 MiB
hog: rejected, needs 40.0 MiB, stopped by b.in
Limit to set: 25 MiB (ulimit -v 25600)
END

expect_report 1 --room 64M --margin 400 --at-most 80M <<END
ann: accepted, needs 20.0 MiB
hog: rejected, needs 40.0 MiB
No limit: 80 MiB would be above --room.
END

expect_report 1 --at-most 19M <<END
ann: accepted, needs 20.0 MiB
hog: rejected, needs 40.0 MiB
No limit: an accepted solution failed at --at-most or above.
END

echo 'reject lean sh need.sh 11264' >> list
expect_report 1 --room 64M --margin 400 --at-most 32M <<END
ann: accepted, needs 20.0 MiB
hog: rejected, needs 40.0 MiB, stopped by b.in
lean: rejected, needs 22.0 MiB, not stopped
The margin was cut to fit --at-most.
Limit to set: 32 MiB (ulimit -v 32768)
END

printf '%s sh need.sh %s\n' 'reject lean' 11264 'accept ann' 10240 'reject big' 23552 > list
expect_report 0 --at-most 21504K <<END
lean: rejected, needs 22.0 MiB, stopped by b.in
ann: accepted, needs 20.0 MiB
big: rejected, needs 46.0 MiB, stopped by a.in
The margin was cut to fit --at-most.
Limit to set: 21 MiB (ulimit -v 21504)
END

expect_report 1 --at-most 25M <<END
lean: rejected, needs 22.0 MiB, not stopped
ann: accepted, needs 20.0 MiB
big: rejected, needs 46.0 MiB, stopped by b.in
Limit to set: 25 MiB (ulimit -v 25600)
END

rm cases/b.*
printf '%s sh need.sh %s\n' 'accept ann' 1048576 'reject hog' 1048640 > list
expect_report 0 --margin 0 <<END
ann: accepted, needs 1024.0 MiB
hog: rejected, needs 1024.1 MiB, stopped by a.in
Limit to set: 1024 MiB (ulimit -v 1048576)
END

printf '%s\n' 'reject lean sh need.sh 30720' 'accept ann sh gap.sh' > list
expect_report 1 <<END
lean: rejected, needs 30.0 MiB, not stopped
ann: accepted, needs 26.0 MiB
Limit to set: 33 MiB (ulimit -v 33792)
END

printf '%s\n' 'accept ann sh need.sh 20480' "reject hog sh -c 'kill -SEGV \$\$'" > list
expect_report 1 <<END
ann: accepted, needs 20.0 MiB
hog: rejected, no figure
  Broken: a.in fails with plenty of room, so there's no memory figure.
  At 4 GiB it failed 2 of 2 runs: killed by SIGSEGV.
  If it recurses deeply, it may have run out of stack. Raise that with ulimit -s.
  If it may really need more than 4 GiB of address space, raise --room.
Limit to set: 25 MiB (ulimit -v 25600)
END

printf '%s sh need.sh %s\n' 'accept ann' 20480 'reject hog' 22528 > list
expect_report 1 --room 24M <<END
ann: accepted, needs 20.0 MiB
hog: rejected, needs 22.0 MiB
No limit: 25 MiB would be above --room.
END

# It always passes at 24 MiB, but fails from 30 up to 40.
sed 's/25088/30720/; s/26624/40960/' gap.sh > high_gap.sh
printf '%s\n' 'accept ann sh high_gap.sh' 'reject hog sh need.sh 51200' > list
expect_report 1 --at-most 24M <<END
ann: accepted, needs 40.0 MiB
hog: rejected, needs 50.0 MiB
No limit: an accepted solution failed at --at-most or above.
END

printf '%s sh need.sh %s\n' 'accept bob' 8192 'accept ann' 20480 > list
expect_report 1 --at-most 19M <<END
bob: accepted, needs 8.0 MiB
ann: accepted, needs 20.0 MiB
No limit: an accepted solution failed at --at-most or above.
END

# A list may come from a pipe, and name a file in any bytes.
cp need.sh $'caf\xe9.sh'
expect_exit 0 --repeats 2 --solutions <(printf 'accept ann sh caf\xe9.sh 20480\n')
expect_text '^Limit to set: 25 MiB'

write_list() {
  printf '%s\n' "$@" > list
}

write_list 'accept ann sh need.sh 20480' '' '# Again' 'reject ann sh need.sh 40960'
expect_refusal 'line 4' --repeats 2 --solutions list

write_list 'accept ann sh need.sh 20480' 'reject hog ./need.sh'
expect_refusal "can't run" --repeats 2 --solutions list

printf 'accept ann sh need.sh 20480\nreject hog sh need.sh 1\0\n' > list
expect_refusal "can't run" --repeats 2 --solutions list

# This one takes away the input when the limit is tried, once every figure is known.
write_list 'accept ann sh need.sh 20480' \
  "reject hog sh -c '[ \$(ulimit -v) != 25600 ] || rm cases/a.in; sh need.sh 90000'"
expect_refusal 'a.in' --repeats 2 --solutions list
