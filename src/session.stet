// Keeps the teacher's terminal from the solution. A run is in the background, so the kernel would
// stop it for touching /dev/tty.
//
// Only a new session has no terminal. But std/exec can't both give a run its own session and kill
// what it leaves. So it's a copy of this whole program that gets the session, and does the work.
import error
import exec
import io
import sockets { Signals }
import unix { Process, ProcessControl, SignalKind }

// What came of letting the copy run.
type Turn = ended(exec.StopResult) | stopped(exec.Child)

pub fn has_terminal() -> Bool {
  stat = io.read("/proc/self/stat") catch io.Error { reason: :missing, .. } { return false }
  terminal_in(stat) is some(device) and device != 0
}

// It's the fifth field after the program's name, which is in parentheses and may hold anything.
fn terminal_in(stat: [u8]) -> Int? { (try (try stat.cut_last(')').1).words().get(4)).to_int() }

// Runs this program again with no terminal, and ends as that copy does. The runtime passes Ctrl-C
// on to the copy, and kills it if this program is killed.
pub fn rerun_without_terminal() -> u8 {
  // The copy gets a session of its own, and no limit.
  claim before exec.start(_, options) {
    options.group is :new_session and options.limits.is_empty()
  }

  // All that it does with ProcessControl is to suspend this program.
  claim before ProcessControl.signal(pid, kind) { kind == :tstp and Process.pid returned pid }

  var turn = run_until_ctrl_z(none)
  loop {
    match take turn {
      :ended(ending) => return end_likewise(ending)
      :stopped(child) => {
        _ = ProcessControl.signal(Process.pid(), :tstp)  // It returns once the job resumes.
        turn = run_until_ctrl_z(child)
      }
    }
  }
}

// Resumes the copy, or starts it if there's none yet, and waits for it to end. Ctrl-Z can't reach
// the copy, so if that comes first, this stops it.
//
// It can't then suspend this program itself. Inside `receive_signals`, a SIGTSTP would only be
// queued, as the teacher's was. So it returns first, and hands back the child, which would be
// killed if it were dropped.
fn run_until_ctrl_z(take stopped: exec.Child?) -> Turn {
  sockets.receive_signals([:tstp, :chld], signals => {
    // If it started any sooner, a Ctrl-Z could suspend this program and leave the copy running.
    child = stopped.take() else start_copy()
    _ = Exec.signal(child, :cont, false)
    while not Exec.has_ended(child) {
      if signals.next() == :tstp {
        _ = Exec.signal(child, :stop, false)
        return Turn.stopped(child)
      }
    }

    Turn.ended(exec.wait_for_end(child))
  })
}

// Returns the copy's exit code, or ends this program by the signal that killed the copy.
fn end_likewise(ending: exec.StopResult) -> u8 {
  match ending {
    :exited(code) => u8(code)
    :killed(number) => {
      if SignalKind.of_number(number) is some(signal) { Signals.exit_with_signal(signal) }
      u8(128 + number)
    }
    :timed_out | :gone => panic("the copy has ended, and nothing else waits for it")
  }
}

fn start_copy() -> exec.Child {
  command = exec.any_program("/proc/self/exe", Env.args().map(argument => "{argument}"))
  options = exec.Start {
    input: :inherit,
    output: :inherit,
    error: :inherit,
    passes_inherited_fds: true,  // The list may be a shell's <(command).
    group: :new_session,
  }

  match exec.start(command, options) {
    :started(child) => child
    :not_runnable => panic("this program is running")
    :failed(cause) => fail error.other("can't start again without the terminal: {cause}")
  }
}
