// memlimit --cases FOLDER [OPTION...] PROGRAM [ARGUMENT...]
// memlimit --cases FOLDER [OPTION...] --solutions FILE
//
// Exits with 0 if it found a limit, 1 if the solution is broken or flaky, and 2 if it couldn't
// tell. With a list, 1 means that there's no limit, or that a rejected solution isn't stopped.
import cli
import error
import exec
import io
import unix { Process }
import ./assignment { Assessment, Ceiling, Percent }
import ./bench { Bench, is_case }
import ./command_line { CommandLine, Options }
import ./report
import ./roster { Entry, Role }
import ./runs { Run }
import ./search { Findings }
import ./session
import ./solution { Solution }
import ./strays { Sweeper }

// No run begins until every earlier one has been swept up.
claim before exec.start(_, _) {
  after exec.start(_, _) returned _ { Sweeper.sweep returned _ }
}

// The processes that a sweep spares were listed before the first run, so none is the solution's.
claim before Sweeper.new { exec.start never called }

// There's no other way to start a process, but for the copy of this program that has no terminal.
claim never uses Exec.spawn except [exec.start]
claim never uses exec.start except [Solution.run, session.rerun_without_terminal]

// Measures one solution and prints its report. Returns whether it got a figure.
fn report_on_solution(options: Options, program: Str, arguments: [Text]) -> Bool {
  // There's one search, on the teacher's terms and all her cases, and the report is of that search.
  claim measure_solution.calls.size <= 1
  claim never uses Solution.run except [measure_solution]
  claim before measure_solution(bench, _) { bench.follows(options) }
  claim before report.render(findings, _, _) { measure_solution returned findings }

  bench = Bench(options)
  findings = measure_solution(bench, Solution(program, arguments, options.timeout))
  io.write_stdout(report.render(findings, bench.plan, bench.input_names()))
  findings.verdict is :measured(_)
}

fn measure_solution(bench: Bench, solution: Solution) -> Findings {
  // The search's trials are the solution's runs, one for one and in order.
  claim if succeeds {
    search.attempt.calls.map(call => call.result?.run.outcome)
      == Solution.run.calls.map(call => call.result)
  }

  // Each run is recorded under its own input and limit, and nothing else is recorded.
  claim if succeeds {
    every Solution.run(_, path, answer, limit) returned outcome {
      any input, case in bench.cases {
        is_case(case, path, answer) and result.histories[input].runs.has(Run { limit, outcome })
      }
    }
  }

  claim if succeeds {
    every input, history in result.histories {
      every recorded in history.runs {
        any Solution.run(_, path, answer, limit) returned outcome {
          is_case(bench.cases[input], path, answer) and recorded == Run { limit, outcome }
        }
      }
    }
  }

  // Whatever was recorded, no run at the figure or above it went wrong, and roomy ones are above.
  claim if succeeds and result.verdict is :measured(figure) {
    figure.limit <= bench.plan.room
      and every Solution.run(_, _, _, limit) returned outcome {
        limit < figure.limit or (outcome.is_answer_right and outcome.exit is :exited(0))
      }
  }

  search.measure(bench.plan, bench.cases.size, (input, limit) => bench.run(solution, input, limit))
}

// A solution from the list, ready to run.
data Candidate { name: Text, role: Role, solution: Solution }

fn prepare(entries: [Entry], time_limit: Duration) -> List<Candidate> {
  claim if succeeds { is_whole_list(result, entries) }

  var candidates = List<Candidate>()
  for entry in entries {
    solution = Solution(entry.program, entry.arguments, time_limit)
    candidates.push(Candidate { name: entry.name, role: entry.role, solution })
  }

  candidates
}

// Assesses a list and prints its report. Returns whether there's a limit that stops every rejected
// solution.
fn report_on_list(options: Options, list: Path) -> Bool {
  // There's one assessment, on the teacher's terms, of her whole list on all her cases, and the
  // report is of that assessment.
  claim assess_solutions.calls.size <= 1
  claim never uses Solution.run except [assess_solutions]
  claim before assess_solutions(bench, margin, ceiling, candidates) {
    bench.follows(options)
      and margin == (options.margin else 25)
      and ceiling == options.at_most?.bytes
      and any roster.parse returned entries { is_whole_list(candidates, entries) }
  }

  claim before report.render_assessment(assessment, _, _, _) {
    assess_solutions returned assessment
  }

  // The limit to set is never above --at-most.
  claim before report.render_assessment(assessment, _, _, _) {
    if assessment.ruling is :limit(limit, _) and options.at_most is some(most) {
      limit <= most.bytes
    }
  }

  entries = roster.parse(io.read(list))
  bench = Bench(options)
  candidates = prepare(entries, options.timeout)
  assessment =
    assess_solutions(bench, options.margin_or_default(), options.at_most?.bytes, candidates)
  names = candidates.map(candidate => copy candidate.name)
  io.write_stdout(report.render_assessment(assessment, bench.plan, names, bench.input_names()))
  assessment.is_success()
}

// There's one for each entry, in order and with its role.
spec fn is_whole_list(candidates: [Candidate], entries: [Entry]) -> Bool {
  candidates.size == entries.size
    and every at, candidate in candidates { candidate.role == entries[at].role }
}

spec fn was_made(trial: assignment.Trial, bench: Bench, candidates: [Candidate]) -> Bool {
  any Solution.run(solution, path, answer, limit) returned outcome {
    solution == candidates[trial.solution].solution
      and is_case(bench.cases[trial.input], path, answer)
      and trial.run == Run { limit, outcome }
  }
}

fn assess_solutions(
  bench: Bench,
  margin: Percent,
  ceiling: Ceiling?,
  candidates: [Candidate],
) -> Assessment {
  // The assessment's trials are the solutions' runs, one for one and in order.
  claim if succeeds {
    assignment.attempt.calls.map(call => call.result?.run.outcome)
      == Solution.run.calls.map(call => call.result)
  }

  // Each trial is a run of its own solution, on its own input and under its own limit.
  claim if succeeds {
    not any assignment.attempt returned trial { not was_made(trial, bench, candidates) }
  }

  claim if succeeds {
    result.standings.size == candidates.size
      and every at, standing in result.standings { standing.role == candidates[at].role }
  }

  // The ruling is on the terms that were given.
  claim if succeeds {
    assignment.is_fair_ruling(result.ruling, margin, ceiling, bench.plan.room, result.standings)
  }

  claim if succeeds and result.ruling is :limit(limit, _) and ceiling is some(most) {
    limit <= most
  }

  roles = candidates.map(candidate => candidate.role)
  assignment.assess(
    bench.plan,
    margin,
    ceiling,
    roles,
    bench.cases.size,
    (solution, input, limit) => {
      candidate = candidates[solution]
      bench.run(candidate.solution, input, limit, candidate.name)
    },
  )
}

// A child can't be given more than this program's own hard limit.
fn check_room(room: Int) {
  if Process.resource_limit(:memory) is :ok(_, hard) and hard < room {
    fail error.other("--room is above this shell's own limit of {hard >> 10} KiB")
  }
}

// Returns whether it found all that the teacher asked for.
fn run_command_line() -> Bool {
  // std/cli can't make PROGRAM optional, so a line that has none is read again without it.
  line = cli.read<CommandLine>("memlimit") catch e {
    if e.reason is not :too_few { fail e }
    options = cli.read<Options>("memlimit")
    list = options.solutions else fail e
    check_room(options.room.bytes)
    return report_on_list(options, list.path())
  }

  check_room(line.options.room.bytes)
  report_on_solution(line.options, line.program.text(), line.arguments.texts())
}

fn main() -> u8 {
  // Runs are only made by a process that found it had no terminal to pass on.
  claim before run_command_line { session.has_terminal returned false }
  claim never uses Solution.run except [run_command_line]

  is_success = {
    if session.has_terminal() { return session.rerun_without_terminal() }
    run_command_line()
  } catch e {
    return if e is cli.Error(mistake) { cli.report(mistake) } else { io.report(2, "memlimit: {e}") }
  }

  if is_success { 0 } else { 1 }
}
