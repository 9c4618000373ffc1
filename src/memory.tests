import system { FakeDisk }

with Fs, Disk, FileInfo, FileControl = FakeDisk.new()

// Its peak is twice `kib`, and its address space three times.
fn put_process(pid: Int, parent: Int, kib: Int, children: Str = "") {
  memory = "VmPeak:\t  {3 * kib} kB\nVmHWM:\t  {2 * kib} kB\nVmRSS:\t  {kib} kB\n"
  io.make_folders("/proc/{pid}/task/{pid}")
  io.save("/proc/{pid}/status", "Name:\tVmHWM: 9\nPPid:\t{parent}\n{memory}Threads:\t1\n")
  io.save("/proc/{pid}/task/{pid}/children", children)
}

test "counts the solution, its children and its orphans, and not the tracker" {
  put_process(10, 1, 9000, "11 13 ")
  put_process(11, 10, 100, "12 99 ")
  put_process(12, 11, 400)
  put_process(13, 10, 50)
  var watcher = Watcher(11)
  watcher.sample()
  expect watcher.seen == Memory {
    resident: 800 << 10,
    address_space: 1200 << 10,
    processes: 3,
    resident_together: 550 << 10,
  }
}

test "keeps the peak once the process has shrunk, exited or gone" {
  put_process(11, 10, 400)
  var watcher = Watcher(11)
  watcher.sample()
  put_process(11, 10, 100)
  watcher.sample()
  io.save("/proc/11/status", "Name:\tsolve\nState:\tZ (zombie)\nPPid:\t10\n")
  watcher.sample()
  io.remove_tree("/proc/11")
  watcher.sample()
  expect watcher.seen.resident == 800 << 10
}

expect parse_status("\nPPid:0\nVmPeak:23372036854775807\nVmHWM:8\nVmRSS:0") is none
