# memlimit

memlimit helps a programming teacher set a fair memory limit for an assignment. You give it a solution,
some inputs and their answers. It runs the solution under many limits to find the lowest one that it can
pass under, and it tells running out of memory apart from ordinary bugs. It runs on Linux.

**The limit is on address space,** as `ulimit -v` sets it. That counts all the memory that a process
reserves, so it can be far above the *resident* memory that the process really uses. Go and Java, for
example, reserve hundreds of MiB that they never touch. Each of a solution's processes has the limit to
itself, so it's the largest of them that matters, and not their sum.

This page and the reports use three terms:
- A run **passes** if the solution prints the right answer and exits with 0 in time. Spaces, tabs and CRs
  at the ends of lines don't count, and nor do blank lines at the end.
- **Plenty of room** is a limit so high that memory shouldn't be the problem. It's 4 GiB unless you give
  `--room`. A run with that much is called *roomy*.
- A solution's **figure** is the lowest limit that the tool found for it. Every input passed repeatedly
  there, and no run failed there or higher. A solution that fails with plenty of room gets no figure.

Build the tool in this folder. The examples below run from here too.

    stet release -o out/memlimit

## Measuring one solution
Put each input in a folder as NAME.in, with its answer as NAME.out. Then give the tool that folder and
the solution's command. The solution gets each input on standard input.

    mkdir cases
    echo 10 > cases/small.in;      echo 45 > cases/small.out
    echo 1000000 > cases/big.in;   echo 499999500000 > cases/big.out
    out/memlimit --cases cases python3 -c 'print(sum(list(range(int(input())))))'

The report looks like this, though the details depend on your machine and your Python:

    Smallest limit:   54.9 MiB (ulimit -v 56192)
    Hungriest input:  big.in
      The boundary is fuzzy, so another input may need as much.
    Resident memory:  51.6 MiB
    Boundary:         fuzzy. For 640 KiB below the limit it may pass or fail, so leave a margin.
      at 4 GiB it passed 128 of 128 runs
      at 56192 KiB it passed 20 of 20 runs
      at 56128 KiB it failed 1 of 8 runs: exit code 1 ("Traceback (most recent call last): ... MemoryError")
      at 55488 KiB it failed 5 of 5 runs: exit code 1 ("Traceback (most recent call last): ... MemoryError")

    At the limit:
    input     passes  resident  slowest  with room  a step lower
    big.in        20  51.6 MiB   0.082s     0.123s  failed
    small.in       5  13.3 MiB   0.042s     0.045s  passed

The first line is the figure. The *hungriest* input is the one that needed the most. The boundary is
*sharp* if that input always failed below the figure, and *fuzzy* if it sometimes passed there.

If there's no figure, the report says how the solution failed. It's **broken** if an input failed every
time with plenty of room. It's **flaky** if an input only failed sometimes, either with plenty of room or
at a limit that doesn't explain the failure.

## Finding one limit for a list of solutions
To set the limit for a whole assignment, list the solutions that should get through and those that
shouldn't. Each line has `accept` or `reject`, a name and a command. This example uses the cases above.

    cat > week3 <<'END'
    # Week 3
    accept ann python3 -c 'print(sum(range(int(input()))))'
    reject hog python3 -c 'print(sum(list(range(int(input())))))'
    END
    out/memlimit --cases cases --solutions week3

The report looks like this:

    ann: accepted, needs 11.5 MiB
    hog: rejected, needs 54.9 MiB, stopped by big.in
    Limit to set: 15 MiB (ulimit -v 15360)

Each solution is measured as it would be alone. The limit to set is the highest accepted figure plus
`--margin`, rounded up to a whole MiB. Every solution with a figure is then tried at exactly that limit:
- An accepted one has to pass every input `--repeats` times.
- A rejected one is **stopped** if an input fails there every time, in at least `--repeats` runs. The
  report names the first such input.
- A failure above a solution's figure raises the figure or makes it flaky. If that changes the limit,
  the new one is tried too.

A broken or flaky solution has its own report shown below its line. There's no limit if that's an
accepted one, or if the limit would be above `--room`. A rejected one with no figure isn't stopped.

If your judge only takes limits up to some size, give that as `--at-most`. A higher limit is cut to it
before it's tried or compared with `--room`. With `--at-most 14M`, the report above ends like this:

    The margin was cut to fit --at-most.
    Limit to set: 14 MiB (ulimit -v 14336)

Only the margin can be cut, so there's no limit if an accepted solution fails at that size or above.
Plenty of room is still `--room`, so a figure may be above `--at-most`.

In a list, spaces, tabs and CRs separate words, and text in single or double quotes is kept whole.
Nothing else is special, and commands run in your working folder. Blank lines and lines that begin with
`#` are skipped, and so is one byte order mark at the very start. Names have to differ, and at least one
solution has to be accepted.

## Options and exit codes
Options go before the solution's command.

| Option | Default | Meaning |
|-|-|-|
| `--cases FOLDER` | | the folder of inputs and answers, which you have to give |
| `--room SIZE` | 4G | the limit that counts as plenty of room |
| `--step SIZE` | 64K | how closely to find the figure |
| `--repeats N` | 5 | how many times each input has to pass |
| `--timeout TIME` | 10s | how long one run may take, with or without room |
| `--solutions FILE` | | a list of solutions to find one limit for, in place of a command |
| `--margin PERCENT` | 25 | what to add to a list's highest accepted figure |
| `--at-most SIZE` | | the highest limit to set for a list, a whole number of MiB |
| `-v` | | print each run as it ends, after its solution's name if there's a list |

The tool exits with 0 if it found a figure, or for a list, a limit that stops every rejected solution.
Any other report comes with 1. If it couldn't do the job, it says why, prints no report and exits with 2.

## Warnings
**This isn't a sandbox.** The solution runs as you, in your working folder, and files that it writes stay
there. Don't run it as root, who may be able to raise the limit.

**The runs are only a sample,** so leave a margin, and try the limit that you choose by giving it as both
`--room` and `--step`. With a list, the tool does both for you.
- A rare bug can go unseen, or pass for a fuzzy boundary if it strikes at up to twice what's needed.
- A solution whose need varies from run to run can be called flaky, though it has no bug. One that only
  rarely has a large need can get far too low a figure, even with a sharp boundary.
- A program with threads can fail with more room, because its runtime then reserves more. Few limits are
  tried, so it may fail above its figure or pass well below it, and luck can move the figure a long way
  from one search to the next. A failure higher up can also rule out an `--at-most` at which it would pass.
- Which input is called the hungriest can rest on one run, and so can a tie. At a fuzzy boundary luck can
  decide, and the report warns of that.

**Each run finds the files that earlier ones left.** A solution that caches its work in a file gets too
low a figure, since its later runs skip the work. One that leaves a lock file when it runs out of memory
can be called flaky.

**Plenty of room may not be enough.**
- A solution that needs more than `--room` is called broken. If it's a rejected one, it isn't counted as
  stopped and the tool exits with 1, although the limit would keep it out.
- A roomy run gets no more time or stack than any other. A solution has your shell's stack limit, so raise
  that with `ulimit -s` if it recurses deeply. A report of a failure with plenty of room suggests that if
  the failure it quotes is a SIGSEGV, and suggests a longer `--timeout` if it ran out of time.

**A report doesn't show everything.**
- A list's report leaves out two warnings that one solution's has: that a boundary is fuzzy, and that the
  roomy runs had less than twice the figure. Measure a solution alone to see them.
- A file that a solution keeps in memory without mapping it, as in a memfd, counts toward neither the
  limit nor the resident memory.
- For a solution with several processes, the memory "seen in all" counts what they share once for each.

**A list's lines have to end in LF or CR LF.** If they end in a bare CR, the whole list is read as one
line, so the first solution gets the others as its arguments. You can then get a limit and exit code 0,
though no rejected solution was tried.

**The tool can silently kill a process that isn't the solution's.** If you start it with `exec` from a
shell that has background jobs, it spares those jobs, but not what they later leave in the background.

**The solution has no terminal,** even if you do, so it can't open /dev/tty. From a terminal, the tool
does its work in a second copy of itself that has none, and passes Ctrl-C and Ctrl-Z on to that.

## Cases that it refuses
Before any run, the tool names the file and exits with 2 if the folder has one of these mistakes:
- A NAME.in has no NAME.out.
- An input or an answer can't be read, or isn't a regular file or a link to one.
- An answer begins with a byte order mark, the bytes EF BB BF that some editors add. An input is passed on
  as it is.
- An input would be skipped, which could make the limit too low. That's a name that ends in `.IN`, `.In`
  or `.iN`, or one that ends in `.in` in any capitals and is directly in a subfolder, or in a link to one.

It looks no deeper than that, and ignores a subfolder that it can't read. Other files are ignored too,
including a NAME.out with no NAME.in.

## How it decides
These counts are for the default `--repeats` of 5.
1. Every input runs five times with plenty of room. A failure with that much, now or later, ends the
   search. The solution is broken if that input failed every time, and flaky otherwise.
2. The tool bisects, halving the range of limits until it's one `--step` wide. A crash, a hang and a wrong
   answer are all failures, and after each one the same input runs with plenty of room again.
3. Every input has to pass five times at the figure, and the hungriest twenty. The boundary is sharp if
   that one fails five times of five a step lower.
4. If it has failed at a limit no lower than one where it passed, the boundary is fuzzy. Each failure is
   then weighed against four roomy runs, and both edges are shown. If it can't be made to fail five times
   at one limit that's at least half of its highest failing one, the solution is flaky. The runs can't
   always tell a rare bug from a need for memory that varies, so the report leaves both open.

## What's proved and what's only tested
In short, it's proved that the tool draws fair conclusions from the runs that it made:
- A run never passes with a wrong answer.
- A solution that failed even once with plenty of room gets no figure.
- Every input passed repeatedly at a figure, and no run failed there or higher.
- The same is true of every accepted solution at a list's limit, which is never above `--at-most`.
- A solution is only called stopped if an input kept failing at that limit, and passed with plenty of room.

The proofs don't promise that another run will go the same way. Reading your options and files, handing
them all to the search and printing the report are only tested. So are that the search ends, and that
Linux enforces the limit and shows the tool every process that a run leaves.

### Proved, in detail
These hold whatever the solution does. They rely on Stet's library, and on what the system reports.

**A run**
- It only passes if the solution exited with 0 before it was told to stop, and its answer is right.
- The answer is right exactly when all of its standard output, read until it closed, matches.
- Matching ignores blanks (spaces, tabs and CRs) at the ends of lines, and blank lines at the end.
  Every other byte counts, however the output is cut into pieces.
- Each run opens its input afresh, and goes no further unless it's a regular file.
- It starts one process, on that file, and asks for the limit as both the soft and the hard one,
  with no core files and no gain of privileges. The tool never changes its own memory limit.
- No run begins until the last one's process was seen to end, and then a look for leftovers found
  none, running or exited. Only children that the tool had before the first run are spared.
- The search's record is the runs that were really made, each once and in order, under its own input and
  limit.

**A figure**
- A solution that failed even once with plenty of room gets none.
- Every input passed at least `--repeats` times at the limit, and the hungriest four times as often.
  No run at that limit or a higher one failed.
- The hungriest input failed at most a step below the limit, unless the limit is the first step. No
  input failed higher up than that, and each was tried there at least once. Few lower limits are
  tried, so a solution that can fail with more room may also pass well below its figure.
- Each failure was followed by a pass of that input with plenty of room.
- The boundary is sharp exactly when the hungriest input never passed at or below its highest failure.
  If it's fuzzy, that input has four roomy passes for each failure.
- That input never passed at or below the boundary's lower edge, and did pass within a step above it.
  Unless that edge is 0, it failed there at least `--repeats` times.
- If anything failed, that input failed `--repeats` times at one limit that's at least half of its
  highest failing one.

**No figure**
- A solution is only called broken if an input failed all its roomy runs, at least `--repeats` of them.
- It's only called flaky if an input both passed and failed with plenty of room, or had a rare crash.
- A failure only counts as a rare crash, whatever its cause, if all of these hold:
  - No input ever failed with plenty of room.
  - The input was run at that limit at least 4 × `--repeats` times.
  - It passed with about half as much memory (at most half plus a step).
  - It never failed `--repeats` times at any one limit from that half up.

**A list**
- Every solution that was read from the list is measured, and keeps its role of accepted or rejected.
- Each solution's record is the runs that were really made of it, including those at the limit. All that's
  said above of a run, a figure and no figure holds over that whole record, and no run begins until the
  last one is over, whichever solution's it was.
- You're only given a limit if every accepted solution passed every input at least `--repeats` times at
  exactly that limit, and never failed at it or above.
- The limit is never above `--at-most`.
- It's the highest accepted figure plus the margin, rounded up to a whole MiB. If that's above
  `--at-most`, and only then, it's cut to exactly that size.
- There's no limit exactly when an accepted solution has no figure, or failed at `--at-most` or above,
  or the limit would be above `--room` after any cut.
- A solution is only called stopped if there's a limit, and it's a rejected one with a figure. The input
  that's named failed at the limit every time, in at least `--repeats` runs, and passed with plenty of
  room after each failure. Every input before it passed at the limit at least once.
- If there's a limit, and a rejected solution with a figure isn't stopped, every input passed at the
  limit at least once.

### Only tested, in detail
- The tool comes to a verdict: the search ends, a list's limit settles, and it doesn't exit with 2 for no
  reason. The number of runs grows in step with the number of inputs.
- The options, the list and the cases are read correctly, and all of them reach the search. Each input gets
  its own answer, and each solution its own name and command.
- The mistakes under "Cases that it refuses" are named before any run, and an input that's lost later is
  named too. A program in a list that can't be started is found before any is short of room.
- A solution that exits in time isn't taken for one that hung, even if you suspend the tool.
- An `--at-most` that the limit already fits changes no run, and nothing in the report.
- The report's words, advice and numbers are right, and so is the exit code. The proofs stop at the
  findings that the report is made from. Reports on generated solutions are compared with a separate log
  of their runs, and the limit is read back to see that it wasn't rounded down.
- A verdict comes with nothing on standard error, unless you give `-v`.
- The verdict from a terminal is the one that you'd get without it, and Ctrl-C and Ctrl-Z work.
- How often luck misleads the search is tried on simulated solutions. A process that can't be killed, and
  a `--room` above the shell's hard limit, are tried on a simulated system.
- The kernel does its part. The limit binds the solution alone, no core file is written, the time and
  stack limits work, the numbers from /proc are right, and a look for leftovers sees them all. The scripts
  in test/ try real programs that abort, hang, lie, leave daemons, kill their parent and lend out their
  output.

No test runs a real set-id program. test/confine.sh looks for the kernel's flag that disarms them, but
that only shows something when it's run by hand, since `stet test` sets the flag itself.

To check all this yourself, run `stet prove --thorough` and then `stet test --thorough --scripts`. The
scripts need a C compiler and Python 3.
