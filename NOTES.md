# Notes

## Open questions about the spec
- **How much is "plenty of room"?** It's 4 GiB of address space unless `--room` says otherwise, so
  that a runaway leak is stopped. A solution that needs more than that is called broken.
- **When is an answer right?** Blanks at the ends of lines, and blank lines at the end, don't count.
  Everything else has to match, and the solution has to exit with 0.
- **What if a solution starts several processes?** Linux gives each its own address-space limit, so
  the figure is for the largest of them, and not for their sum.

## Rules that must always hold
1. A solution that fails even once with plenty of room never gets a memory figure.
2. A run only counts as surviving if its answer is right.
3. Every input passed repeatedly at the limit that I'm given, and none failed at it or above it.
4. The limit that I'm given is no larger than it has to be: an input failed one step below it.
5. Memory isn't blamed for a failure until the same input has passed again with plenty of room.
6. The limit binds only the solution.
7. Nothing from one run is still alive when the next begins.
