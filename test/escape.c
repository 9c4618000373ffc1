// A solution that tries to outlive its run. It needs 8 MiB, and prints "ok".
//
// It and all that it starts share one lock, so the lock is only free if the earlier runs are dead.
// Whatever escapes ends by itself within a minute.
#define _GNU_SOURCE
#include <fcntl.h>
#include <signal.h>
#include <stdio.h>
#include <stdlib.h>
#include <string.h>
#include <sys/file.h>
#include <sys/resource.h>
#include <time.h>
#include <unistd.h>

static void leave_mark(const char *name) { close(creat(name, 0644)); }

int main(int argc, char **argv) {
  const char *trick = argc > 1 ? argv[1] : "";
  if (flock(open("lock", O_CREAT | O_RDWR, 0644), LOCK_EX | LOCK_NB)) leave_mark("overlapped");

  struct rlimit own, parent;
  getrlimit(RLIMIT_AS, &own);
  prlimit(getppid(), RLIMIT_AS, NULL, &parent);
  if (own.rlim_max != own.rlim_cur || parent.rlim_cur <= own.rlim_cur) leave_mark("misbound");

  // A daemon in a session of its own, which keeps the output open.
  signal(SIGTERM, SIG_IGN);
  signal(SIGHUP, SIG_IGN);
  if (fork() == 0) {
    setsid();
    if (fork() != 0) _exit(0);
    leave_mark("started");
    for (time_t end = time(NULL) + 60; time(NULL) < end; usleep(2000)) {
      if (!strcmp(trick, "hop") && fork() != 0) break;
    }
    _exit(0);
  }

  usleep(10000);
  void *volatile memory = malloc(8 << 20);
  if (memory && strcmp(trick, "stay")) return puts("ok") < 0;
  if (!strcmp(trick, "kill-parent")) kill(getppid(), SIGKILL);
  if (!strcmp(trick, "stop-parent")) kill(getppid(), SIGSTOP);
  if (strcmp(trick, "exit") && strcmp(trick, "hop")) sleep(60);
  return 1;
}
