// Kills whatever a run has left behind.
//
// A solution runs under a tracker process, which normally kills its descendants. But a solution can
// kill the tracker. Its descendants then become this program's children, and are found here.
import error
import exec
import tasks
import ./timer { Timer }

// A process that has been killed can take a while to give back a lot of memory.
pub const time_to_die = 30s

pub type Sweeper {
  // The children that this program was started with, such as the `tee` of `> >(tee log)`.
  bystanders: List<Int>,
}

pub fn Sweeper.new() -> Sweeper {
  // Without this, what a run leaves would go to init, where no look would find it.
  claim if succeeds { Exec.adopt_orphans returned :done }

  // The only processes that it spares are ones that were already there.
  claim if succeeds {
    last Exec.adopted returned :ok(running)
      and last Exec.unreaped returned :ok(exited)
      and result.bystanders == running + exited
  }

  if Exec.adopt_orphans() is :failed(cause) {
    fail error.other("can't keep track of the solution's processes: {cause}")
  }

  Sweeper { bystanders: list_children() }
}

spec fn Sweeper.spares_all(self, pids: [Int]) -> Bool {
  every pid in pids { @bystanders.has(pid) }
}

// Returns once nothing is left, and fails if something won't die.
pub fn Sweeper.sweep(self) {
  // It only returns after a look that found no process but the bystanders, running or exited.
  claim if succeeds {
    last Exec.adopted returned :ok(running) and @spares_all(running)
  }

  claim if succeeds {
    last Exec.unreaped returned :ok(exited) and @spares_all(exited)
  }

  // In the other order, one that forked and exited between the two lists would be missed.
  claim if succeeds {
    after Exec.adopted returned _ { Exec.unreaped called }
  }

  // No bystander is killed.
  claim before Exec.take_adopted(pid) { not @bystanders.has(pid) }

  var dying = Timer(time_to_die)
  loop {
    // Each one that dies may hand over children of its own, so look again after every round.
    strays = list_children().filter(pid => not @bystanders.has(pid))
    if strays.is_empty() { return }
    dying.update()
    if dying.has_run_out() {
      fail error.other("the solution left a process that can't be killed: {strays[0]}")
    }

    for pid in strays {
      if Exec.take_adopted(pid) is :ok(stray) { _ = exec.stop(stray, :kill, 0s) }
    }

    _ = tasks.sleep(1ms)
  }
}

// The running ones are listed first, so that one that exits meanwhile isn't missed.
fn list_children() -> List<Int> {
  :ok(running) = Exec.adopted() else fail error.other("can't list the running processes")
  :ok(exited) = Exec.unreaped() else fail error.other("can't list the exited processes")
  running + exited
}
