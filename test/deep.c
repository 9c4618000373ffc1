// A correct solution that needs a large stack. It reads a number, and recurses that deep.
#include <stdio.h>

static long count(long depth) { return depth ? count(depth - 1) + 1 : 0; }

int main(void) {
  long depth;
  if (scanf("%ld", &depth) != 1) return 2;
  printf("%ld\n", count(depth));
  return 0;
}
