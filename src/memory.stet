// Watches the memory of a running solution, and of the processes that it starts, in /proc.
import io
import ./runs { Memory }

// What /proc/PID/status says, in bytes.
data Status { parent: Int, resident: Int, peak_resident: Int, peak_address_space: Int }

pub type Watcher {
  pid: Int,
  // The solution's parent, which adopts its orphans. It isn't counted itself.
  tracker: Int? = none,
  pub readonly seen: Memory = Memory {},
}

pub fn Watcher.new(pid: Int) -> Watcher { Watcher { pid } }

// Takes one look at every process.
pub fn Watcher.sample(edit self) {
  if @tracker is none { @tracker = read_status(@pid)?.parent }
  var pending: List<Int> = [@pid], visited = Set<Int>()
  if @tracker is some(tracker) { pending.append(read_children(tracker)) }

  var processes = 0, together = 0
  while pending.pop() is some(pid) {
    if visited.has(pid) { continue }
    visited.add(pid)
    pending.append(read_children(pid))
    status = read_status(pid) else continue
    processes += 1
    together += status.resident
    @seen.resident = max(@seen.resident, status.peak_resident)
    @seen.address_space = max(@seen.address_space, status.peak_address_space)
  }

  @seen.processes = max(@seen.processes, processes)
  @seen.resident_together = max(@seen.resident_together, together)
}

// Returns none for a process that has exited.
fn read_status(pid: Int) -> Status? { parse_status(try read_live_file("/proc/{pid}/status")) }

fn parse_status(text: [u8]) -> Status? {
  Status {
    parent: try number_after(text, "\nPPid:"),
    resident: try size_after(text, "\nVmRSS:"),
    peak_resident: try size_after(text, "\nVmHWM:"),
    peak_address_space: try size_after(text, "\nVmPeak:"),
  }
}

// The file counts in KiB. Returns bytes, or none if no address space could hold that many.
fn size_after(text: [u8], label: Str) -> Size? {
  kib = try number_after(text, label)
  Size.of(try kib.checked_mul(1024))
}

fn number_after(text: [u8], label: Str) -> Int? {
  (_, rest) = text.cut_bytes(label)
  (try (try rest).words().first()).to_int()
}

// Each thread has its own list.
fn read_children(pid: Int) -> List<Int> {
  threads = io.list_names("/proc/{pid}/task") catch _ { return [] }
  var children = List<Int>()
  for thread in threads {
    list = read_live_file("/proc/{pid}/task/{thread}/children") else continue
    children.append(list.words().filter_map(word => word.to_int()))
  }

  children
}

// A process can exit or hide itself at any moment, and Linux has several errors for that. A missed
// look only makes the figures lower bounds, which they already are.
fn read_live_file(path: Path) -> List<u8>? {
  contents = io.read(path) catch _ { return none }
  contents
}
