# memlimit

Finds the lowest memory limit that a student's solution can pass under, and tells running out of
memory apart from ordinary bugs. It's for Linux. Build it with `stet release -o out/memlimit`.

## Using it
Put each input in a folder as NAME.in, with its answer as NAME.out. The solution reads the input on
standard input, and has to print the answer and exit with 0.

    mkdir cases
    echo 10 > cases/small.in;      echo 45 > cases/small.out
    echo 1000000 > cases/big.in;   echo 499999500000 > cases/big.out
    out/memlimit --cases cases python3 -c 'print(sum(list(range(int(input())))))'

The report looks like this:

    Smallest limit:   54.9 MiB (ulimit -v 56192)
    Hungriest input:  big.in
      The boundary is fuzzy, so another input may need as much.
    Resident memory:  51.6 MiB
    Boundary:         fuzzy. For 640 KiB below the limit it may pass or fail, so leave a margin.
      at 4 GiB it passed 128 of 128 runs
      at 56192 KiB it passed 20 of 20 runs
      at 56128 KiB it failed 1 of 8 runs: exit code 1 ("Traceback (most recent call last): ... MemoryError")
      at 55488 KiB it failed 5 of 5 runs: exit code 1 ("Traceback (most recent call last): ... MemoryError")

    At the limit:
    input     passes  resident  slowest  with room  a step lower
    big.in        20  51.6 MiB   0.082s     0.123s  failed
    small.in       5  13.3 MiB   0.042s     0.045s  passed

| Option | Default | |
|-|-|-|
| `--room SIZE` | 4G | the limit that counts as plenty of room |
| `--step SIZE` | 64K | how closely to find the limit |
| `--repeats N` | 5 | how many times each input has to pass |
| `--timeout TIME` | 10s | how long one run may take, with or without room |
| `--solutions FILE` | | a list of solutions to find one limit for, in place of a command |
| `--margin PERCENT` | 25 | what to add to a list's highest accepted figure |
| `--at-most SIZE` | | the highest limit to set for a list, a whole number of MiB |
| `-v` | | print each run as it ends |

Options go before the solution's command. It exits with 0 if it found a limit, 1 if the solution is
broken or flaky, and 2 if it couldn't do the job.

A skipped input could make the limit too low. So before any run, the tool names the culprit and exits
with 2 if the folder has either of these:
- A name that ends in `.IN`, `.In` or `.iN`.
- A subfolder, or a link to one, that directly holds a name ending in `.in`, in any capitals.

It looks no deeper than that, and ignores a subfolder that it can't read. Other files are ignored too,
including a NAME.out with no NAME.in.

It also names an answer that begins with a byte order mark (the bytes EF BB BF, which some editors add),
and exits with 2 before any run. An input is passed on as it is.

## One limit for a whole assignment
List the solutions that should get through, and those that shouldn't, each with a name and a command:

    # Week 3
    accept ann python3 -c 'print(sum(range(int(input()))))'
    reject hog python3 -c 'print(sum(list(range(int(input())))))'

With that in the file week3, `out/memlimit --cases cases --solutions week3` prints something like:

    ann: accepted, needs 11.5 MiB
    hog: rejected, needs 54.9 MiB, stopped by big.in
    Limit to set: 15 MiB (ulimit -v 15360)

Spaces, tabs and CRs separate words, and text in single or double quotes is kept whole. Nothing else is
special, and commands run in your working folder. Blank lines and lines that begin with `#` are skipped,
and so is one byte order mark at the very start. Names have to differ, and at least one solution has to
be accepted.

Each solution is measured as it would be alone. The limit is the highest accepted figure plus
`--margin`, rounded up to a whole MiB, and every solution with a figure is then tried at exactly that:
- An accepted one has to pass every input `--repeats` times.
- A rejected one is **stopped** if an input fails there every time, in at least `--repeats` runs. The
  report names the first such input.
- A failure above a solution's figure raises the figure or makes it flaky. If that changes the limit,
  the new one is tried too.

A broken or flaky solution has no figure, and its own report is shown below its line. There's no limit
if that's an accepted one, or if the limit would be above `--room`. A rejected one with no figure isn't
stopped. With `-v`, each run's line begins with its solution's name.

If your judge only takes limits up to some size, give that as `--at-most`. A higher limit is cut to it,
before it's tried or compared with `--room`. With `--at-most 14M`, the report above becomes:

    ann: accepted, needs 11.5 MiB
    hog: rejected, needs 54.9 MiB, stopped by big.in
    The margin was cut to fit --at-most.
    Limit to set: 14 MiB (ulimit -v 14336)

Only the margin can be cut. If an accepted solution fails at that size or above, there's no limit, and
the report ends with "No limit: an accepted solution failed at --at-most or above." Plenty of room is
still `--room`, so a figure may be above `--at-most`.

It exits with 0 if there's a limit and every rejected solution is stopped, and otherwise with 1. If it
couldn't do the job, it exits with 2 and prints no report.

## How it decides
1. Every input runs five times with plenty of room. A failure with that much, now or later, ends the
   search. The solution is **broken** if that input failed every time, and **flaky** otherwise.
2. It bisects. A crash, a hang and a wrong answer are all failures, and after each one the same input
   runs with plenty of room again.
3. Every input has to pass five times at the limit, and the hungriest twenty. The boundary is
   **sharp** if that one fails five times of five a step lower.
4. If it has failed at a limit no lower than one where it passed, the boundary is **fuzzy**. Each
   failure is then weighed against four roomy runs, and both edges are shown. If it can't be made to
   fail five times at one limit that's at least half of its highest failing one, the solution is
   flaky. The runs can't always tell a rare bug from a need for memory that varies, so the report
   leaves both open.

The limit is on address space (`ulimit -v`), for each process separately. That can be far above the
resident memory: Go and Java reserve hundreds of MiB that they never touch. The runs are a sample, so
a rare bug can go unseen, or pass for a fuzzy boundary if it strikes at up to twice what's needed.
A solution whose need varies from run to run can be called flaky, though it has no bug. And one that
only rarely has a large need can get too low a figure.

Which input is called the hungriest can rest on one run, and so can a tie, since an input may be tried
just once a step below the limit. At a fuzzy boundary luck can decide, and the report warns of that.

Plenty of room doesn't mean more time or more stack. A solution gets your shell's stack limit, so
raise that with `ulimit -s` if it recurses deeply. A report of a failure with plenty of room suggests
that if the failure it quotes is a SIGSEGV, and a longer `--timeout` if it ran out of time.

Leave some margin, and then try the limit that you chose, by giving it as both `--room` and `--step`.
Few limits above the figure are tried, and a program with threads can fail with more room, because
its runtime then reserves more. `--solutions` adds the margin and tries the limit for you.

This isn't a sandbox. The solution runs as you, in your working folder, and files that it writes stay
there. Don't run it as root, who may be able to raise the limit.

The solution has no terminal, even if you do, so it can't open /dev/tty. From a terminal, the tool does
its work in a second copy of itself that has none, and passes Ctrl-C and Ctrl-Z on to that.

A solution that caches its work in a file gets too low a figure, since its later runs find the file
and skip the work.

## What's proved
These hold whatever the solution does. They rely on Stet's library, and on what the system reports.
They're about the runs that were made, and don't promise that another run will go the same way.

The tool uses the options that you gave, and every case. Reading them and handing them all to the search
is only tested, and so is printing what it found.

**A run**
- It only passes if the solution exited with 0 before it was told to stop, and its answer is right.
- The answer is right exactly when all of its standard output, read until it closed, matches.
- Matching ignores blanks (spaces, tabs and CRs) at the ends of lines, and blank lines at the end.
  Every other byte counts, however the output is cut into pieces.
- Each run opens its input afresh, and goes no further unless it's a regular file.
- It starts one process, on that file, and asks for the limit as both the soft and the hard one,
  with no core files and no gain of privileges. The tool never changes its own memory limit.
- No run begins until the last one's process was seen to end, and then a look for leftovers found
  none, running or exited. Only children that the tool had before the first run are spared.

**The search**
- Its record is the runs that were really made, each once and in order, under its own input and limit.

**A figure**
- A solution that failed even once with plenty of room gets none.
- Every input passed at least `--repeats` times at the limit, and the hungriest four times as often.
  No run at that limit or a higher one failed.
- The hungriest input failed at most a step below the limit, unless the limit is the first step. No
  input failed higher up than that, and each was tried there at least once. Few lower limits are
  tried, so a solution that can fail with more room may also pass well below its figure.
- Each failure was followed by a pass of that input with plenty of room.
- The boundary is sharp exactly when the hungriest input never passed at or below its highest failure.
  If it's fuzzy, that input has four roomy passes for each failure.
- That input never passed at or below the boundary's lower edge, and did pass within a step above it.
  Unless that edge is 0, it failed there at least `--repeats` times.
- If anything failed, that input failed `--repeats` times at one limit that's at least half of its
  highest failing one.

**No figure**
- A solution is only called broken if an input failed all its roomy runs, at least `--repeats` of them.
- It's only called flaky if an input both passed and failed with plenty of room, or had a rare crash.
- A failure only counts as a rare crash, whatever its cause, if all of these hold:
  - No input ever failed with plenty of room.
  - The input was run at that limit at least 4 × `--repeats` times.
  - It passed with about half as much memory (at most half plus a step).
  - It never failed `--repeats` times at any one limit from that half up.

**A list**
- Every solution that was read from the list is measured, and keeps its role of accepted or rejected.
- Each solution's record is the runs that were really made of it, including those at the limit. All that's
  said above of a run, a figure and no figure holds over that whole record, and no run begins until the
  last one is over, whichever solution's it was.
- You're only given a limit if every accepted solution passed every input at least `--repeats` times at
  exactly that limit, and never failed at it or above.
- The limit is never above `--at-most`.
- It's the highest accepted figure plus the margin, rounded up to a whole MiB. If that's above
  `--at-most`, and only then, it's cut to exactly that size.
- There's no limit exactly when an accepted solution has no figure, or failed at `--at-most` or above,
  or the limit would be above `--room` after any cut.
- A solution is only called stopped if there's a limit, and it's a rejected one with a figure. The input
  that's named failed at the limit every time, in at least `--repeats` runs, and passed with plenty of
  room after each failure. Every input before it passed at the limit at least once.
- If there's a limit, and a rejected solution with a figure isn't stopped, every input passed at the
  limit at least once.

## What's only tested
- That the tool comes to a verdict at all: that the search ends, that a list's limit settles, and that
  it doesn't give up with exit code 2 for no reason.
- That a solution which exits in time isn't taken for one that hung, even if you suspend the tool.
- That the number of runs grows in step with the number of inputs.
- Reading the options, such as a SIZE, and handing them and every case to the search.
- Finding the cases, reading each NAME.out as the answer to its NAME.in, and passing on the solution's
  command.
- That no run is made while an input in the folder, or in a subfolder, would be skipped.
- Reading a list, and giving each of its solutions its own name and command.
- That an `--at-most` which the limit already fits changes no run, and nothing in the report.
- That a program in a list that can't be started is found before any is short of room.
- That an answer has to be a regular file with no byte order mark at its start, and that a lost or
  unusable input or answer is named.
- That a verdict comes with nothing on standard error, unless you give `-v`.
- That the verdict from a terminal is the one that you'd get without it, and that Ctrl-C and Ctrl-Z work.
- The report's words, advice and numbers, and the exit code. The proofs stop at the findings that the
  report is made from. Reports on generated solutions are compared with a separate log of their runs,
  and the limit is read back to see that it wasn't rounded down.
- How often luck misleads the search, which is tried on simulated solutions.
- Everything that the kernel has to do: that the limit binds the solution alone, that no core file is
  written, the time and stack limits, the figures from /proc, and that a look for leftovers sees them
  all. The scripts in test/, which need a C compiler and Python, try real programs that abort, hang, lie,
  leave daemons, kill their parent and lend out their output.
- A process that can't be killed, and a `--room` above the shell's hard limit, on a simulated system.

No test runs a real set-id program. test/confine.sh looks for the kernel's flag that disarms them, but
that only shows something when it's run by hand, since `stet test` sets the flag itself.
