# Reviews

## 2027-01-06, after `--at-most`
**No bug found.**

Tried on the built program:
- The 24 given cases. `--at-most` at and around a figure, oddly written, and with a coarse `--step`, a
  tight `--room` and a huge `--margin`.
- C (static, tiny, and with a large array), Python with a thread, Go, Node and Java. Solutions that
  crash at random, print without end, signal their group or parent, or edit their input.
- 2,000 inputs (61 s), a 60 MiB answer (11 s), odd file names, links, a list from a pipe, a full disk.
- Ending the tool with each of five signals, including SIGKILL, beside a solution's daemon. Nothing was
  left alive.

### Gaps, for the owner to decide
Each follows from a rule in README.md or NOTES.md, but could hurt a user. The worst is first.

1. **"Needs more than --at-most" can be untrue, and "Smallest limit" needn't be the smallest.** This
   gap.sh passes from 20 MiB up, except from 30 to 40:

       v=$(ulimit -v)
       [ $v -ge 20480 ] || exit 3
       [ $v -lt 30720 ] || [ $v -ge 40960 ] || exit 3
       cat

   It gets "Smallest limit: 40.0 MiB", called sharp. As `accept ann sh gap.sh` with `--at-most 24M`, it
   gets "No limit: an accepted solution needs more than --at-most." It's never tried at 24 MiB, where it
   passes 40 runs of 40, and which the ticket would make the limit. Rule 10 forbids that limit, but the
   reason given is wrong. Real programs have such ranges: Python taking 110 MiB in a thread got
   198.3 MiB, sharp, and passed from 136 to 152 MiB too, though it failed 1 run of 40 at 144.
2. **A solution that caches its work in a file gets far too low a figure, with no warning.** One whose
   first run needs 202 MiB got 2.7 MiB, sharp. And one that leaves a lock file when it's starved is
   called flaky.
3. **A rare ordinary bug often gets a figure.** A program that needs 22.5 MiB and aborts in 3% of runs
   got one in 19 searches of 50, once 27.9 MiB. At 1% that was 38 of 50, and at 10% it was 1 of 50.
4. **Luck can move a figure a long way,** since the limits above it aren't searched. One Go program got
   750.5 MiB in 5 searches of 25, and about 1,263 MiB in the rest. Python taking 100 MiB in a thread got
   124.9 MiB once, and 188.3 MiB three times.
5. **A list's report leaves out the warnings** that a boundary is fuzzy, and that the roomy runs weren't
   very roomy. With `--room 26M`, a solution that needs 20 MiB gets "Limit to set: 25 MiB" and no
   warning. The given cases have this form, but NOTES.md doesn't say that lists go without the warning.
6. **A rejected solution that needs more than `--room` is "broken" and not stopped,** so the exit code
   is 1, although the limit would keep it out.
7. **A run that's too slow passes if it ends while the tool is suspended.** `sleep 1; cat` with
   `--timeout 500ms` was then called flaky, and not broken.

### What's called proved
README.md said that the search is proved to use the options that you gave, and every case. In a scratch
copy, `stet prove` still passed with all of these slips at once:
- One solution's search was handed another `--room`, `--step` and `--repeats`.
- A list's search was handed another `--step` and `--repeats`, and only the first case.
- Every valid `--at-most` was read as 1G.

The committed code has none of them. README.md now calls those jobs only tested.
