#!/bin/bash
# One limit for a list of real solutions.
set -eu
here=$(dirname "$0")
. "$here/common.sh"

# expect_report CODE [OPTION...] < REPORT
expect_report() {
  cat > expected
  expect_exit "$@" --repeats 2 --solutions list
  diff expected out || fail "the report isn't as expected"
}

# write_list LINE...
write_list() {
  printf '%s\n' "$@" > list
}

# need.sh KIB prints its input, which is a number, and needs that many times KIB.
cat > need.sh <<'END'
read n
[ $(ulimit -v) -ge $((n * $1)) ] || exit 3
echo $n
END

# gap.sh LOW HIGH prints its input. It needs 20 MiB, but also fails from LOW up to HIGH, in KiB.
cat > gap.sh <<'END'
read n
v=$(ulimit -v)
[ $v -ge 20480 ] || exit 3
[ $v -lt $1 ] || [ $v -ge $2 ] || exit 3
echo $n
END

check "a list may have comments, blank lines, CRs, tabs and quotes, and no last line break"
add_case a 1 1
add_case b 2 2
mkdir 'old work'
cp ../need.sh 'old work'
write_list '# Week 3' $'accept bob sh ../need.sh 4096\r' '' 'reject hog sh "old work/need.sh" 20480'
printf "  accept\t'Ann Lee' sh ../need.sh 10240" >> list
expect_report 0 <<END
bob: accepted, needs 8.0 MiB
hog: rejected, needs 40.0 MiB, stopped by b.in
Ann Lee: accepted, needs 20.0 MiB
Limit to set: 25 MiB (ulimit -v 25600)
END

check "the limit is rounded up, and a rejected solution that needs just that isn't stopped"
add_case a 1 1
add_case b 2 2
write_list \
  'accept ann sh ../need.sh 10272' \
  'reject lean sh ../need.sh 11776' \
  'reject hog sh ../need.sh 30720'
expect_report 1 --margin 10 <<END
ann: accepted, needs 20.1 MiB
lean: rejected, needs 23.0 MiB, not stopped
hog: rejected, needs 60.0 MiB, stopped by a.in
Limit to set: 23 MiB (ulimit -v 23552)
END

check "a broken accepted solution costs the limit, and the others are still measured"
add_case a 1 1
add_case b 2 2
write_list \
  "accept ann sh -c 'echo 1'" \
  'accept bob sh ../need.sh 4096' \
  'reject hog sh ../need.sh 20480'
expect_report 1 <<END
ann: accepted, no figure
  Broken: b.in fails with plenty of room, so there's no memory figure.
  At 4 GiB it failed 2 of 2 runs: wrong answer.
  If it may really need more than 4 GiB of address space, raise --room.
bob: accepted, needs 8.0 MiB
hog: rejected, needs 40.0 MiB
No limit: an accepted solution has no figure.
END

check "--at-most cuts the margin"
add_case a 1 1
add_case b 2 2
write_list 'accept ann sh ../need.sh 10240' 'reject hog sh ../need.sh 20480'
expect_report 0 --at-most 24M <<END
ann: accepted, needs 20.0 MiB
hog: rejected, needs 40.0 MiB, stopped by b.in
The margin was cut to fit --at-most.
Limit to set: 24 MiB (ulimit -v 24576)
END

check "an --at-most above the limit changes nothing"
add_case a 1 1
add_case b 2 2
write_list 'accept ann sh ../need.sh 10240' 'reject hog sh ../need.sh 20480'
expect_report 0 --at-most 1G <<END
ann: accepted, needs 20.0 MiB
hog: rejected, needs 40.0 MiB, stopped by b.in
Limit to set: 25 MiB (ulimit -v 25600)
END

check "it's the limit after the cut that has to be within --room"
add_case a 1 1
add_case b 2 2
write_list 'accept ann sh ../need.sh 10240' 'reject hog sh ../need.sh 20480'
expect_report 1 --room 64M --margin 400 --at-most 80M <<END
ann: accepted, needs 20.0 MiB
hog: rejected, needs 40.0 MiB
No limit: 80 MiB would be above --room.
END

check "there's no limit if an accepted solution failed at --at-most or above"
add_case a 1 1
add_case b 2 2
write_list 'accept ann sh ../need.sh 10240' 'reject hog sh ../need.sh 20480'
expect_report 1 --at-most 19M <<END
ann: accepted, needs 20.0 MiB
hog: rejected, needs 40.0 MiB
No limit: an accepted solution failed at --at-most or above.
END

check "a cut can bring the limit within --room"
add_case a 1 1
add_case b 2 2
write_list \
  'accept ann sh ../need.sh 10240' \
  'reject hog sh ../need.sh 20480' \
  'reject lean sh ../need.sh 11264'
expect_report 1 --room 64M --margin 400 --at-most 32M <<END
ann: accepted, needs 20.0 MiB
hog: rejected, needs 40.0 MiB, stopped by b.in
lean: rejected, needs 22.0 MiB, not stopped
The margin was cut to fit --at-most.
Limit to set: 32 MiB (ulimit -v 32768)
END

check "it's the limit after the cut that stops a solution"
add_case a 1 1
add_case b 2 2
write_list \
  'reject lean sh ../need.sh 11264' \
  'accept ann sh ../need.sh 10240' \
  'reject big sh ../need.sh 23552'
expect_report 0 --at-most 21504K <<END
lean: rejected, needs 22.0 MiB, stopped by b.in
ann: accepted, needs 20.0 MiB
big: rejected, needs 46.0 MiB, stopped by a.in
The margin was cut to fit --at-most.
Limit to set: 21 MiB (ulimit -v 21504)
END

check "an --at-most of exactly the limit isn't a cut"
add_case a 1 1
add_case b 2 2
write_list \
  'reject lean sh ../need.sh 11264' \
  'accept ann sh ../need.sh 10240' \
  'reject big sh ../need.sh 23552'
expect_report 1 --at-most 25M <<END
lean: rejected, needs 22.0 MiB, not stopped
ann: accepted, needs 20.0 MiB
big: rejected, needs 46.0 MiB, stopped by b.in
Limit to set: 25 MiB (ulimit -v 25600)
END

check "with no margin, a rejected solution that needs one step more is stopped"
add_case a 1 1
write_list 'accept ann sh ../need.sh 1048576' 'reject hog sh ../need.sh 1048640'
expect_report 0 --margin 0 <<END
ann: accepted, needs 1024.0 MiB
hog: rejected, needs 1024.1 MiB, stopped by a.in
Limit to set: 1024 MiB (ulimit -v 1048576)
END

check "a failure at the first limit, of 25 MiB, raises an accepted figure and so the limit"
add_case a 1 1
write_list 'reject lean sh ../need.sh 30720' 'accept ann sh ../gap.sh 25088 26624'
expect_report 1 <<END
lean: rejected, needs 30.0 MiB, not stopped
ann: accepted, needs 26.0 MiB
Limit to set: 33 MiB (ulimit -v 33792)
END

check "a broken rejected solution isn't stopped, and doesn't cost the limit"
add_case a 1 1
write_list 'accept ann sh ../need.sh 20480' "reject hog sh -c 'kill -SEGV \$\$'"
expect_report 1 <<END
ann: accepted, needs 20.0 MiB
hog: rejected, no figure
  Broken: a.in fails with plenty of room, so there's no memory figure.
  At 4 GiB it failed 2 of 2 runs: killed by SIGSEGV.
  If it recurses deeply, it may have run out of stack. Raise that with ulimit -s.
  If it may really need more than 4 GiB of address space, raise --room.
Limit to set: 25 MiB (ulimit -v 25600)
END

check "there's no limit if it would be above --room"
add_case a 1 1
write_list 'accept ann sh ../need.sh 20480' 'reject hog sh ../need.sh 22528'
expect_report 1 --room 24M <<END
ann: accepted, needs 20.0 MiB
hog: rejected, needs 22.0 MiB
No limit: 25 MiB would be above --room.
END

check "failures from 30 MiB up to 40 rule out an --at-most of 24, where it would pass"
add_case a 1 1
write_list 'accept ann sh ../gap.sh 30720 40960' 'reject hog sh ../need.sh 51200'
expect_report 1 --at-most 24M <<END
ann: accepted, needs 40.0 MiB
hog: rejected, needs 50.0 MiB
No limit: an accepted solution failed at --at-most or above.
END

check "any one of the accepted solutions can rule out --at-most"
add_case a 1 1
write_list 'accept bob sh ../need.sh 8192' 'accept ann sh ../need.sh 20480'
expect_report 1 --at-most 19M <<END
bob: accepted, needs 8.0 MiB
ann: accepted, needs 20.0 MiB
No limit: an accepted solution failed at --at-most or above.
END

check "a missing figure is the reason for no limit, even if another solution failed at --at-most"
add_case a 1 1
write_list 'accept ann sh ../need.sh 20480' "accept bob sh -c 'exit 4'"
expect_report 1 --at-most 19M <<END
ann: accepted, needs 20.0 MiB
bob: accepted, no figure
  Broken: a.in fails with plenty of room, so there's no memory figure.
  At 4 GiB it failed 2 of 2 runs: exit code 4.
  If it may really need more than 4 GiB of address space, raise --room.
No limit: an accepted solution has no figure.
END

check "a figure that a coarse --step puts above --at-most falls to it, if the solution passes there"
add_case a 1 1
write_list 'accept ann sh ../need.sh 21504'
expect_report 0 --step 4M --at-most 22M <<END
ann: accepted, needs 22.0 MiB
The margin was cut to fit --at-most.
Limit to set: 22 MiB (ulimit -v 22528)
END

check "blanks at the ends of an answer's lines don't count, and those inside a line do"
add_case a '' $'1 2\n3'
cat > say.sh <<'END'
[ $(ulimit -v) -ge 20480 ] || exit 3
printf "$1"
END
write_list "accept ann sh say.sh '1 2 \r\n3\t\n\n'" "reject bob sh say.sh '1  2\n3\n'"
expect_report 1 <<END
ann: accepted, needs 20.0 MiB
bob: rejected, no figure
  Broken: a.in fails with plenty of room, so there's no memory figure.
  At 4 GiB it failed 2 of 2 runs: wrong answer.
  If it may really need more than 4 GiB of address space, raise --room.
Limit to set: 25 MiB (ulimit -v 25600)
END

check "a process that a run leaves is gone before the next, and doesn't make it fail"
add_case a 1 1
cat > leave.sh <<'END'
[ $(ulimit -v) -ge 20480 ] || exit 3
if [ -e pid ]; then read p < pid; kill -0 $p 2> /dev/null && exit 4; fi
sleep 8 &
echo $! > pid
echo 1
END
write_list 'accept ann sh leave.sh' 'accept bob sh leave.sh'
expect_report 0 --step 4M <<END
ann: accepted, needs 20.0 MiB
bob: accepted, needs 20.0 MiB
Limit to set: 25 MiB (ulimit -v 25600)
END

check "a list may come from a pipe, and name a file in any bytes"
add_case a 1 1
cp ../need.sh $'caf\xe9.sh'
expect_exit 0 --repeats 2 --solutions <(printf 'accept ann sh caf\xe9.sh 20480\n')
expect_text '^Limit to set: 25 MiB'

check "a repeated name is refused with its line's number"
add_case a 1 1
write_list 'accept ann sh ../need.sh 20480' '' '# Again' 'reject ann sh ../need.sh 40960'
expect_refusal 'line 4' --repeats 2 --solutions list

check "a list whose only accepted solution is commented out is refused"
add_case a 1 1
write_list '# accept ann sh ../need.sh 20480' 'reject hog sh ../need.sh 40960'
expect_refusal 'accepts no solution' --repeats 2 --solutions list

check "a command that isn't a program is refused"
add_case a 1 1
write_list 'accept ann sh ../need.sh 20480' 'reject hog ../need.sh'
expect_refusal "can't run" --repeats 2 --solutions list

check "a command with a NUL byte in an argument is refused"
add_case a 1 1
printf 'accept ann sh ../need.sh 20480\nreject hog sh ../need.sh 1\0\n' > list
expect_refusal "can't run" --repeats 2 --solutions list

check "an input that's lost while the limit is tried, once every figure is known, is named"
add_case a 1 1
cat > remover.sh <<'END'
[ $(ulimit -v) != 25600 ] || rm cases/a.in
sh ../need.sh 90000
END
write_list 'accept ann sh ../need.sh 20480' 'reject hog sh remover.sh'
expect_refusal 'a.in' --repeats 2 --solutions list
