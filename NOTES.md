# Notes

## Rules that must always hold
They hold for every solution, alone or in a list, over all of its runs.
1. A solution that fails even once with plenty of room never gets a memory figure.
2. A run only counts as surviving if its answer is right.
3. Every input passed repeatedly at exactly a solution's figure, and no run that was made at it or above
   it failed. A list only gets a limit if the same is true of every accepted solution at that limit.
4. A figure is no larger than it has to be: an input failed at most a step below it, unless it's the first
   step.
5. Memory isn't blamed for a failure, and so no solution is called stopped, until the same input has
   passed with plenty of room after each failure.
6. The limit binds only the solution.
7. Nothing from one run is still alive when the next begins, whichever solution's it was.
8. A case's file that's missing or isn't a regular file is named as the cause, and never blamed on the
   solution.
9. No run is made while an input in the folder, or in a readable subfolder directly inside it, is being
   skipped.
10. The limit to set is never above `--at-most`.
11. Advice never changes a verdict or a figure.
12. A report never points away from memory for a solution that always passed with plenty of room.

## Other rules that a user would notice
Options and cases:
- Sizes count in 1,024s and have to be multiples of 4K. `--repeats` is at least 2.
- Only the first mistake is reported. The options are checked first, then the list from its top, and then
  the folder in order of names.
- The answers are read before any run, so a later change to one doesn't matter.
- If an input is gone, can't be opened or is no longer a regular file when a run needs it, the tool names
  it and exits with 2. One that's lost after its last run began goes unnoticed, and one that's edited can
  make a solution flaky.

Runs:
- A run ends when the solution's first process does. Whatever it left running is killed, and doesn't
  make it fail.
- The tool exits with 2 if a solution can't be started, if a process can't be killed within 30 seconds,
  or if a process outside the run still holds the solution's output or errors open after 30 seconds.
- While the tool is suspended, as by Ctrl-Z, the solution runs on but its time isn't counted. Each
  pause costs that run at most a tenth of `--timeout`, or 10 ms if that's more. So a run that's too
  slow can pass, if it ends during a pause.
- From a terminal, the tool gives up /dev/tty as the solution does, so a list that's typed has to be named
  as /dev/stdin. Ctrl-Z pauses the search there, but a SIGSTOP that's sent to the job doesn't.

Reports:
- A figure is exact in the report's `ulimit -v`, and beside that it's rounded up to a tenth of a MiB.
- Resident memory is the peak of the largest process, in the runs at the figure. It's marked "at
  least" if it's only from looks at /proc, and "not seen" if the runs ended before the first look.
- A broken or flaky report names only the first input that was caught.
- If `--step` is too large to tell a rare crash from a fuzzy boundary, the solution is called flaky and
  gets no figure. The report says that memory may be the cause, and to try a smaller step.

Lists:
- Quoted text joins what it touches, so `a"b c"` is one word, and `""` is an empty one. A quote has to
  close on its own line. A command whose first word is empty counts as no command.
- The list needn't be UTF-8. Control characters and invalid bytes in a name are shown as U+FFFD.
- Each solution runs once with plenty of room before any runs again.
- The margin is added to the exact figure, and not to the rounded one in the report.
- A limit is tried on the solutions in the list's order, and on all that have a figure before it's worked
  out again. Runs that a search already made at exactly that limit count. A rejected solution's inputs are
  tried in order until one stops it, and one pass shows that an input doesn't.
- The limit needn't be a multiple of `--step`, so a figure that's moved by a run there needn't be either.
  A figure falls to the limit if that's less than a step below it and the solution passes there. So a
  figure that's above `--at-most` just because of a coarse `--step` doesn't cost the limit.
- If there are several reasons for no limit, "No limit: an accepted solution has no figure." comes first.
