// A student's solution. It reads a number of MiB, uses that much memory, and prints the number.
// Its argument says what it does when the memory isn't there, or that it keeps it for a while.
#include <stdio.h>
#include <stdlib.h>
#include <string.h>
#include <unistd.h>

int main(int argc, char **argv) {
  const char *habit = argc > 1 ? argv[1] : "abort";
  size_t mib;
  if (scanf("%zu", &mib) != 1) return 2;

  volatile char *memory = malloc(mib << 20);
  if (!memory) {
    if (!strcmp(habit, "hang")) for (;;) pause();
    if (!strcmp(habit, "babble")) for (;;) puts("nonsense");
    if (!strcmp(habit, "lie")) return puts("0") < 0;
    fputs("out of memory\n", stderr);
    abort();
  }

  for (size_t at = 0; at < mib << 20; at += 4096) memory[at] = 1;
  if (!strcmp(habit, "linger")) usleep(500000);
  printf("%zu\n", mib);
  return 0;
}
