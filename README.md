# memlimit

Finds the lowest memory limit that a student's solution can pass under, and tells running out of
memory apart from ordinary bugs. It's for Linux. Build it with `stet release -o out/memlimit`.

## Using it
Put each input in a folder as NAME.in, with its answer as NAME.out. The solution reads the input on
standard input, and has to print the answer and exit with 0.

    mkdir cases
    echo 10 > cases/small.in;      echo 45 > cases/small.out
    echo 1000000 > cases/big.in;   echo 499999500000 > cases/big.out
    out/memlimit --cases cases python3 -c 'print(sum(list(range(int(input())))))'

The report looks like this:

    Smallest limit:   54.9 MiB (ulimit -v 56192)
    Hungriest input:  big.in
    Resident memory:  51.6 MiB
    Boundary:         fuzzy. For 640 KiB below the limit it may pass or fail, so leave a margin.
      at 4 GiB it passed 128 of 128 runs
      at 56192 KiB it passed 20 of 20 runs
      at 56128 KiB it failed 1 of 8 runs: exit code 1 ("Traceback (most recent call last): ... MemoryError")
      at 55488 KiB it failed 5 of 5 runs: exit code 1 ("Traceback (most recent call last): ... MemoryError")

    At the limit:
    input     passes  resident  slowest  with room  a step lower
    big.in        20  51.6 MiB   0.082s     0.123s  failed
    small.in       5  13.3 MiB   0.042s     0.045s  passed

| Option | Default | |
|-|-|-|
| `--room SIZE` | 4G | the limit that counts as plenty of room |
| `--step SIZE` | 64K | how closely to find the limit |
| `--repeats N` | 5 | how many times each input has to pass |
| `--timeout TIME` | 10s | how long one run may take, with or without room |
| `-v` | | print each run as it ends |

Options go before the solution's command. It exits with 0 if it found a limit, 1 if the solution is
broken or flaky, and 2 if it couldn't do the job.

## How it decides
1. Every input runs five times with plenty of room. A failure with that much, now or later, ends the
   search. The solution is **broken** if that input failed every time, and **flaky** otherwise.
2. It bisects. A crash, a hang and a wrong answer are all failures, and after each one the same input
   runs with plenty of room again.
3. Every input has to pass five times at the limit, and the hungriest twenty. The boundary is
   **sharp** if that one fails five times of five a step lower.
4. If it has failed at a limit no lower than one where it passed, the boundary is **fuzzy**. Each
   failure is then weighed against four roomy runs, and both edges are shown. If it can't be made to
   fail five times at one limit that's at least half of its highest failing one, that failure is
   taken for an ordinary bug, and the solution is flaky.

The limit is on address space (`ulimit -v`), for each process separately. That can be far above the
resident memory: Go and Java reserve hundreds of MiB that they never touch. The runs are a sample, so
a rare bug can go unseen, or pass for a fuzzy boundary if it strikes near one. Leave some margin.

This isn't a sandbox. The solution runs as you, in your working folder, and files that it writes stay
there. Don't run it as root, who may be able to raise the limit.

## What's proved
These are about the runs that the search recorded, whatever the solution does:
- A run only counts as a pass if it exited with 0 and its answer was judged right.
- A solution that failed even once with plenty of room gets no figure.
- Every input passed at least `--repeats` times at the limit, and none failed at it or above it.
- The hungriest input failed at most a step below the limit, unless the limit is the first step.
- If there's a figure, each failure was followed by a pass of that input with plenty of room.
- A solution is only called broken if an input failed all its roomy runs, at least `--repeats` of them.
  It's only called flaky if an input passed at one limit, and failed at the same or a higher one.

It's also proved that no run gives a result before the sweep for leftover processes has succeeded.

## What's only tested
- Judging an answer, which is compared with a plain version of the rule.
- That the search records each run and comes to an end, the rules for a fuzzy boundary and for rare
  crashes, and the report's words and numbers.
- Everything that involves the kernel: that the limit binds the solution alone, the time limit, the
  figures from /proc, and that the sweep leaves nothing alive. The scripts in test/, which need a C
  compiler, try real programs that abort, hang, lie, leave daemons and kill their parent.
