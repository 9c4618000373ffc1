# Notes

## Rules that must always hold
1. A solution that fails even once with plenty of room never gets a memory figure.
2. A run only counts as surviving if its answer is right.
3. Every input passed repeatedly at a solution's figure, and no run that was made at it or above it
   failed.
4. A figure is no larger than it has to be: an input failed one step below it.
5. Memory isn't blamed for a failure until the same input has passed again with plenty of room.
6. The limit binds only the solution.
7. Nothing from one run is still alive when the next begins.
8. A case's file that's missing or isn't a regular file is named as the cause, and never blamed on the
   solution.
9. Advice never changes a verdict or a figure.
10. I'm only given a limit to set if every accepted solution passed every input repeatedly at exactly
    that limit, and never failed at it or above.
11. A solution is only called stopped if memory stopped it: after each failure, that input passed with
    plenty of room.
12. These rules hold for every solution in a list, over all of its runs. Nothing from one solution is
    alive when another runs.
13. The limit to set is never above `--at-most`.
14. A report never points away from memory for a solution that always passed with plenty of room.
15. No run is made while an input in the folder, or in a readable subfolder directly inside it, is being
    skipped.

## Other rules that a user would notice
- Plenty of room is 4 GiB of address space unless `--room` says otherwise, so that a runaway leak is
  stopped. A solution that needs more than that is called broken.
- Blanks at the ends of an answer's lines, and blank lines at its end, don't count. Everything else has
  to match, and the solution has to exit with 0.
- Each of a solution's processes has the limit to itself, so the figure is for the largest of them, and
  not for their sum.
- If `--step` is too large to tell a rare crash from a fuzzy boundary, the solution is called flaky and
  gets no figure. The report says that memory may be the cause, and to try a smaller step.
- The limits above the figure aren't searched, though more room can make a solution fail.
- An input has to pass five times unless `--repeats` says otherwise, though that can miss rare trouble.
- One run is enough to call a tie.
- Runs share the working folder, so each finds the files that the earlier ones left.
- A broken or flaky report names only the first input that was caught.
- Without `-v`, a search that comes to a verdict prints nothing on standard error. A bad input or
  answer gets just the tool's own one line there.
- A NAME.in with no NAME.out is an error. Only the folder's first mistake, in order of names, is reported.
- An input or an answer has to be a regular file, or a link to one. Otherwise the tool names it and
  exits with 2 before any run. The answers are read then, so a later change to one doesn't matter.
- Each run opens its input afresh. If that's gone, can't be opened or is no longer a regular file, the
  tool names it and exits with 2, with no report. One that's lost after its last run began goes
  unnoticed, and one that's edited can make a solution flaky.
- Sizes count in 1,024s and have to be multiples of 4K. `--repeats` is at least 2.
- The limit is exact in the report's `ulimit -v`, and beside that it's rounded up to a tenth of a MiB.
- A run ends when the solution's first process does. Whatever it left running is killed, and doesn't
  make it fail.
- While the tool is suspended, as by Ctrl-Z, the solution runs on but its time isn't counted. Each
  pause costs that run at most a tenth of `--timeout`, or 10 ms if that's more. So a run that's too
  slow can pass, if it ends during a pause.
- From a terminal, the tool gives up /dev/tty as the solution does, so a list that's typed has to be named
  as /dev/stdin. Ctrl-Z pauses the search there, but a SIGSTOP that's sent to the job doesn't.
- A solution that can't be started, or a process that can't be killed within 30 seconds, ends the
  tool with 2.
- An answer is only judged once the output has ended. If some process outside the run still holds
  the solution's output or errors open after 30 seconds, that ends the tool with 2 as well.
- The solution writes no core files, and can't gain privileges through a set-id program.
- Resident memory is the peak of the largest process, in the runs at the limit. It's marked "at
  least" if it's only from looks at /proc, and "not seen" if the runs ended before the first look.
- If the limit is over half of `--room`, the report warns that the roomy runs weren't very roomy.

With `--solutions`:
- Quoted text joins what it touches, so `a"b c"` is one word, and `""` is an empty one. A quote has to
  close on its own line. A command whose first word is empty counts as no command.
- The list needn't be UTF-8. Control characters and invalid bytes in a name are shown as U+FFFD.
- Only a list's first mistake is reported.
- Each solution runs once with plenty of room before any runs again. That's how a program that can't be
  started is found early.
- The margin is added to the exact figure, and not to the rounded one in the report.
- A limit is tried on every solution that has a figure, in the list's order, before it's worked out
  again. Runs that a search already made at exactly that limit count.
- A rejected solution's inputs are tried in order until one stops it. One pass at the limit shows that
  an input doesn't.
- The limit needn't be a multiple of `--step`, so a figure that's moved by a run there needn't be
  either. A rejected solution's figure can also fall, if it passes at a limit less than a step below.
  Either way, an input failed at most a step below the figure.
- A limit that's cut to `--at-most` is tried like any other, and the uncut one isn't tried.
- `--at-most` only costs the limit if an accepted solution failed at that size or above. If its figure
  is higher just because of a coarse `--step`, it's tried there, and its figure falls if it passes.
- If there are several reasons for no limit, "No limit: an accepted solution has no figure." comes first,
  then a failure at `--at-most` or above, and then a limit above `--room`.
