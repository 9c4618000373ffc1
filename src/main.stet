// memlimit --cases FOLDER [OPTION...] PROGRAM [ARGUMENT...]
//
// Exits with 0 if it found a limit, 1 if the solution is broken or flaky, and 2 if it couldn't
// tell.
import cli
import error
import exec
import io
import unix { Process }
import ./answer { Answer }
import ./cases { Case }
import ./report
import ./runs { Run }
import ./search { Findings, Plan, Verdict }
import ./sizes { Limit }
import ./solution { Solution }
import ./strays { Sweeper }

// Finds the smallest address-space limit under which a solution still gives the right answers.
data Options {
  cases: cli.File,                          // the folder of inputs and answers: NAME.in, NAME.out
  room: Limit = Limit { bytes: 4 << 30 },   // the limit that counts as plenty of room
  step: Limit = Limit { bytes: 64 << 10 },  // how closely to find the limit
  repeats: Repeats = 5,                     // how many times each input has to pass
  timeout: TimeLimit = 10s,                 // how long one run may take
  verbose: Bool,                            // print each run on standard error
  program: cli.Setting,
  arguments: cli.Rest,
} where step.bytes <= room.bytes, "--step is larger than --room"

type Repeats = u32 where it >= 2, "must be at least 2"
type TimeLimit = Duration where it > 0s, "must be more than 0s"

Options is cli.Cli {
  cases as "--cases FOLDER",
  room as "--room SIZE",
  step as "--step SIZE",
  timeout as "--timeout TIME",
  verbose as "-v --verbose",
  program as "PROGRAM",
  arguments as "ARGUMENT"
}

// No run begins until every earlier one has been swept up.
claim before exec.start(_, _) {
  after exec.start(_, _) returned _ { Sweeper.sweep returned _ }
}

// The processes that a sweep spares were listed before the first run, so none is the solution's.
claim before Sweeper.new { exec.start never called }

// There's no other way to start a process.
claim never uses Exec.spawn except [exec.start]
claim never uses exec.start except [Solution.run]

fn run(options: Options) -> Verdict {
  // There's one search, on the teacher's terms and all her cases, and the report is of that search.
  claim measure_solution.calls.size <= 1
  claim never uses Solution.run except [measure_solution]
  claim before measure_solution(plan, _, loaded, _) {
    (plan.room, plan.step) == (options.room.bytes, options.step.bytes)
      and plan.repeats == options.repeats
      and cases.load returned loaded
  }

  claim before report.render(findings, _, _) { measure_solution returned findings }

  plan = Plan { room: options.room.bytes, step: options.step.bytes, repeats: options.repeats }
  check_room(plan.room)
  loaded = cases.load(options.cases.path())
  solution = Solution(options.program.text(), options.arguments.texts(), options.timeout)

  findings = measure_solution(plan, solution, loaded, options.verbose)
  io.write_stdout(report.render(findings, plan, loaded.map(case => copy case.name)))
  findings.verdict
}

spec fn is_case(case: Case, input: Path, answer: Answer) -> Bool {
  input == case.input and answer.text == case.answer.text
}

fn measure_solution(plan: Plan, solution: Solution, loaded: [Case], is_verbose: Bool) -> Findings {
  // The search's trials are the solution's runs, one for one and in order.
  claim if succeeds {
    search.attempt.calls.map(call => call.result?.run.outcome)
      == Solution.run.calls.map(call => call.result)
  }

  // Each run is recorded under its own input and limit, and nothing else is recorded.
  claim if succeeds {
    every Solution.run(_, path, answer, limit) returned outcome {
      any input, case in loaded {
        is_case(case, path, answer) and result.histories[input].runs.has(Run { limit, outcome })
      }
    }
  }

  claim if succeeds {
    every input, history in result.histories {
      every recorded in history.runs {
        any Solution.run(_, path, answer, limit) returned outcome {
          is_case(loaded[input], path, answer) and recorded == Run { limit, outcome }
        }
      }
    }
  }

  // Whatever was recorded, no run at the figure or above it went wrong, and roomy ones are above.
  claim if succeeds and result.verdict is :measured(figure) {
    figure.limit <= plan.room
      and every Solution.run(_, _, _, limit) returned outcome {
        limit < figure.limit or (outcome.is_answer_right and outcome.exit is :exited(0))
      }
  }

  search.measure(plan, loaded.size, (input, limit) => {
    case = loaded[input]
    outcome = solution.run(case.input, case.answer, limit)
    if is_verbose {
      io.print_error(report.describe_run(case.name, limit, outcome))
    }

    outcome
  })
}

// A child can't be given more than this program's own hard limit.
fn check_room(room: Int) {
  if Process.resource_limit(:memory) is :ok(_, hard) and hard < room {
    fail error.other("--room is above this shell's own limit of {hard >> 10} KiB")
  }
}

fn main() -> u8 {
  options = cli.read<Options>("memlimit") catch e { return cli.report(e) }
  verdict = run(options) catch e { return io.report(2, "memlimit: {e}") }
  if verdict is :measured(_) { 0 } else { 1 }
}
