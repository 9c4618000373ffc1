// memlimit --cases FOLDER [OPTION...] PROGRAM [ARGUMENT...]
// memlimit --cases FOLDER [OPTION...] --solutions FILE
//
// Exits with 0 if it found a limit, 1 if the solution is broken or flaky, and 2 if it couldn't
// tell. With a list, 1 means that there's no limit, or that a rejected solution isn't stopped.
import cli
import error
import exec
import io
import unix { Process }
import ./command_line
import ./list_job
import ./session
import ./single_job
import ./sizes { kib }
import ./solution { Solution }
import ./strays { Sweeper }

// No run begins until every earlier one has been swept up.
claim before exec.start(_, _) {
  after exec.start(_, _) returned _ { Sweeper.sweep returned _ }
}

// The processes that a sweep spares were listed before the first run, so none is the solution's.
claim before Sweeper.new { exec.start never called }

// There's no other way to start a process, but for the copy of this program that has no terminal.
claim never uses Exec.spawn except [exec.start]
claim never uses exec.start except [Solution.run, session.rerun_without_terminal]

// A child can't be given more than this program's own hard limit.
fn check_room(room: Int) {
  if Process.resource_limit(:memory) is :ok(_, hard) and hard < room {
    fail error.other("--room is above this shell's own limit of {hard / kib} KiB")
  }
}

// Returns whether it found all that the teacher asked for.
fn do_job() -> Bool {
  (options, job) = command_line.read()
  check_room(options.room.bytes)
  match job {
    :single(program, arguments) => single_job.report_on_solution(options, program, arguments)
    :list(path) => list_job.report_on_list(options, path)
  }
}

fn main() -> u8 {
  // Runs are only made by a process that found it had no terminal to pass on.
  claim before do_job { session.has_terminal returned false }
  claim never uses Solution.run except [do_job]

  is_success = {
    if session.has_terminal() { return session.rerun_without_terminal() }
    do_job()
  } catch e {
    return if e is cli.Error(mistake) { cli.report(mistake) } else { io.report(2, "memlimit: {e}") }
  }

  if is_success { 0 } else { 1 }
}
