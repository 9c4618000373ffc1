# Reviews

## 2027-01-06, after `--at-most`
**No bug found.**

Tried on the built program:
- The 24 given cases. `--at-most` at and around a figure, oddly written, and with a coarse `--step`, a
  tight `--room` and a huge `--margin`.
- C (static, tiny, and with a large array), Python with a thread, Go, Node and Java. Solutions that
  crash at random, print without end, signal their group or parent, or edit their input.
- 2,000 inputs (61 s), a 60 MiB answer (11 s), odd file names, links, a list from a pipe, a full disk.
- Ending the tool with each of five signals, including SIGKILL, beside a solution's daemon. Nothing was
  left alive.

### Gaps, for the owner to decide
Each follows from a rule in README.md or NOTES.md, but could hurt a user. The worst is first.

1. **"Needs more than --at-most" can be untrue, and "Smallest limit" needn't be the smallest.** This
   gap.sh passes from 20 MiB up, except from 30 to 40:

       v=$(ulimit -v)
       [ $v -ge 20480 ] || exit 3
       [ $v -lt 30720 ] || [ $v -ge 40960 ] || exit 3
       cat

   It gets "Smallest limit: 40.0 MiB", called sharp. As `accept ann sh gap.sh` with `--at-most 24M`, it
   gets "No limit: an accepted solution needs more than --at-most." It's never tried at 24 MiB, where it
   passes 40 runs of 40, and which the ticket would make the limit. Rule 10 forbids that limit, but the
   reason given is wrong. Real programs have such ranges: Python taking 110 MiB in a thread got
   198.3 MiB, sharp, and passed from 136 to 152 MiB too, though it failed 1 run of 40 at 144.
2. **A solution that caches its work in a file gets far too low a figure, with no warning.** One whose
   first run needs 202 MiB got 2.7 MiB, sharp. And one that leaves a lock file when it's starved is
   called flaky.
3. **A rare ordinary bug often gets a figure.** A program that needs 22.5 MiB and aborts in 3% of runs
   got one in 19 searches of 50, once 27.9 MiB. At 1% that was 38 of 50, and at 10% it was 1 of 50.
4. **Luck can move a figure a long way,** since the limits above it aren't searched. One Go program got
   750.5 MiB in 5 searches of 25, and about 1,263 MiB in the rest. Python taking 100 MiB in a thread got
   124.9 MiB once, and 188.3 MiB three times.
5. **A list's report leaves out the warnings** that a boundary is fuzzy, and that the roomy runs weren't
   very roomy. With `--room 26M`, a solution that needs 20 MiB gets "Limit to set: 25 MiB" and no
   warning. The given cases have this form, but NOTES.md doesn't say that lists go without the warning.
6. **A rejected solution that needs more than `--room` is "broken" and not stopped,** so the exit code
   is 1, although the limit would keep it out.
7. **A run that's too slow passes if it ends while the tool is suspended.** `sleep 1; cat` with
   `--timeout 500ms` was then called flaky, and not broken.

### What's called proved
README.md said that the search is proved to use the options that you gave, and every case. In a scratch
copy, `stet prove` still passed with all of these slips at once:
- One solution's search was handed another `--room`, `--step` and `--repeats`.
- A list's search was handed another `--step` and `--repeats`, and only the first case.
- Every valid `--at-most` was read as 1G.

The committed code has none of them. README.md now calls those jobs only tested.

## 2027-01-06, a second look
**Two bugs found.** For both, the folder `cases` has a.in and a.out, each holding `hi`.

### Bug 1: a solution that only fails for lack of memory is told that memory is an unlikely cause

    memlimit --cases cases python3 -c 'import random; bytes(random.randint(20<<20, 400<<20)); print(input())'

**The right answer** is a figure near 410 MiB with a fuzzy boundary, or at least a refusal that doesn't
point away from memory. SPEC.md asks the tool to tell running out of memory from ordinary bugs, and this
solution never fails with plenty of room.

**What it did,** in 15 searches of 20, was to give no figure, with a report like this:

    Flaky: a.in sometimes fails with room to spare, so there's no memory figure.
    At 405440 KiB it failed 1 of 20 runs: exit code 1 ("Traceback (most recent call last): ... MemoryError").
    It doesn't fail repeatedly even with half of that, so memory is an unlikely cause.

README.md's rule for a rare crash allows the refusal, but the last line is false. Run by hand with half
of that limit, the solution failed 132 runs of 200. `-v` shows that this search made no run within a step
of half, and that it failed 16 of its 20 runs below half and none of its 100 roomy ones. The other 14
made no run within a step of half either.

An ordinary exercise meets it too. A C++ quickselect of a million numbers, which takes a random pivot and
copies both sides, got that line in 2 searches of 40. By hand, it failed about 90% of runs at half.

### Bug 2: a solution that uses the terminal is called broken, with a stray line on standard error
From a terminal:

    memlimit --cases cases --timeout 500ms sh -c 'stty sane </dev/tty; cat' 2>err

**The right answer** has an empty `err`, since NOTES.md says "Without `-v`, a search that comes to a
verdict prints nothing on standard error." It should also be a figure. The solution passes at once by
hand in a terminal, and gets 2.7 MiB when the tool is started with none, by `setsid -w`.

**What it did** was to say "Broken", "ran out of time" and "raise --timeout", and to write this to `err`:

    Exec: the terminal stopped a child that used it from the background, in its own process group. To keep the child in the foreground, use group: :inherit. (said once an hour)

A solution that waits for a key, as `sh -c 'cat; read x </dev/tty'` does, is fairly called broken, but
gets the same stray line.

### More gaps, for the owner to decide
Each follows from a rule in README.md or NOTES.md, or could have been wanted. The worst is first.

1. **A rare large need gets far too low a figure.** A program that takes 100 MiB in 5% of runs, and
   otherwise 10, got under 20 MiB in 36 searches of 40. Eight of those were called sharp.
2. **Cases in a subfolder, or named B.IN, are skipped without a word,** even with a B.out left over. With
   only the small case found, the figure was 12.5 MiB, where the large one needs 32.5.
3. **A process that isn't the solution's can be killed, silently.** Only the children that the tool began
   with are spared, and not what they later leave in the background. This never makes `saved`, though it
   does with `exec sleep 2`:

       sh -c '(sleep 0.2; (sleep 1; touch saved) &) & exec memlimit --cases cases sh -c "sleep 0.05; cat"'

4. **A list whose lines end in a bare CR is read as one solution,** with the other lines as its arguments.
   If it ignores those, there's a limit and exit code 0, though no rejected solution was tried.
5. **A byte order mark gets no hint.** In a.out it makes a right solution "Broken". In a list it gives
   "expected accept or reject" for line 1, even if that's a comment.
6. **"Seen in all" counts shared memory once for each process.** A 30 MiB program that forks eight idle
   children showed 276.2 MiB. And a file in memory isn't counted at all: a program that keeps 240 MiB in a
   memfd got a limit of 2.4 MiB, and "at least 1.5 MiB" resident.

### Also tried, with no bug found
- 600 random searches and 600 random lists, with known needs, many ties, and odd steps and rooms, against
  limits, hungriest and stopping inputs, and exit codes that were worked out separately.
- C++, with and without AddressSanitizer, Rust, Perl and awk. Solutions that stop themselves, ask to be
  traced, close their output, end their first thread early, start 2,000 threads or leave 500 daemons.
- Starting the tool with closed streams, ignored or blocked signals, tight limits, one CPU, and an empty,
  huge or non-UTF-8 environment. Arguments that look like its options, and relative folders in PATH.
- The tool as its own solution, eight searches at once, deleting the tool or replacing the solution
  during a search, a 5 GiB input, and whether the tool's own memory is ever shown as the solution's.
