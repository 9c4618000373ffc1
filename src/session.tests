expect terminal_in("71 (memlimit) R 70 71 69 34816 71 4194304") == 34816
expect terminal_in("71 (a) b 1 2 3 4) R 70 71 69 0 -1 4194304") == 0
