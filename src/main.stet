// memlimit --cases FOLDER [OPTION...] PROGRAM [ARGUMENT...]
//
// Exits with 0 if it found a limit, 1 if the solution is broken or flaky, and 2 if it couldn't
// tell.
import cli
import error
import exec
import io
import unix { Process }
import ./cases
import ./report
import ./search { Plan, Verdict }
import ./sizes { Limit }
import ./solution { Solution }
import ./strays { Sweeper }

// Finds the smallest address-space limit under which a solution still gives the right answers.
data Options {
  cases: cli.File,                          // the folder of inputs and answers: NAME.in, NAME.out
  room: Limit = Limit { bytes: 4 << 30 },   // the limit that counts as plenty of room
  step: Limit = Limit { bytes: 64 << 10 },  // how closely to find the limit
  repeats: Repeats = 5,                     // how many times each input has to pass
  timeout: TimeLimit = 10s,                 // how long one run may take
  verbose: Bool,                            // print each run on standard error
  program: cli.Setting,
  arguments: cli.Rest,
} where step.bytes <= room.bytes, "--step is larger than --room"

type Repeats = u32 where it >= 2, "must be at least 2"
type TimeLimit = Duration where it > 0s, "must be more than 0s"

Options is cli.Cli {
  cases as "--cases FOLDER",
  room as "--room SIZE",
  step as "--step SIZE",
  timeout as "--timeout TIME",
  verbose as "-v --verbose",
  program as "PROGRAM",
  arguments as "ARGUMENT"
}

// No run begins until every earlier one has been swept up.
claim before exec.start(_, _) {
  after exec.start(_, _) returned _ { Sweeper.sweep returned _ }
}

// The processes that a sweep spares were listed before the first run, so none is the solution's.
claim before Sweeper.new { exec.start never called }

// There's no other way to start a process.
claim never uses Exec.spawn except [exec.start]
claim never uses exec.start except [Solution.run]

fn run(options: Options) -> Verdict {
  plan = Plan { room: options.room.bytes, step: options.step.bytes, repeats: options.repeats }
  check_room(plan.room)
  loaded = cases.load(options.cases.path())
  solution = Solution(options.program.text(), options.arguments.texts(), options.timeout)

  findings = search.measure(plan, loaded.size, (input, limit) => {
    case = loaded[input]
    outcome = solution.run(case.input, case.answer, limit)
    if options.verbose {
      io.print_error(report.describe_run(case.name, limit, outcome))
    }

    outcome
  })

  io.write_stdout(report.render(findings, plan, loaded.map(case => copy case.name)))
  findings.verdict
}

// A child can't be given more than this program's own hard limit.
fn check_room(room: Int) {
  if Process.resource_limit(:memory) is :ok(_, hard) and hard < room {
    fail error.other("--room is above this shell's own limit of {hard >> 10} KiB")
  }
}

fn main() -> u8 {
  options = cli.read<Options>("memlimit") catch e { return cli.report(e) }
  verdict = run(options) catch e { return io.report(2, "memlimit: {e}") }
  if verdict is :measured(_) { 0 } else { 1 }
}
