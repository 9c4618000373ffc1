// memlimit --cases FOLDER [OPTION...] PROGRAM [ARGUMENT...]
// memlimit --cases FOLDER [OPTION...] --solutions FILE
//
// Exits with 0 if it found a limit, 1 if the solution is broken or flaky, and 2 if it couldn't
// tell. With a list, 1 means that there's no limit, or that a rejected solution isn't stopped.
import cli
import error
import exec
import io
import unix { Process }
import ./answer { Answer }
import ./assignment { Assessment, Ceiling, Percent }
import ./cases { Case }
import ./command_line { CommandLine, Options }
import ./report
import ./roster { Entry }
import ./runs { Run }
import ./search { Findings, Plan, Verdict }
import ./session
import ./solution { Solution }
import ./strays { Sweeper }

// No run begins until every earlier one has been swept up.
claim before exec.start(_, _) {
  after exec.start(_, _) returned _ { Sweeper.sweep returned _ }
}

// The processes that a sweep spares were listed before the first run, so none is the solution's.
claim before Sweeper.new { exec.start never called }

// There's no other way to start a process, but for the copy of this program that has no terminal.
claim never uses Exec.spawn except [exec.start]
claim never uses exec.start except [Solution.run, session.rerun_without_terminal]

fn run(options: Options, program: Str, arguments: [Text]) -> Verdict {
  // There's one search, on the teacher's terms and all her cases, and the report is of that search.
  claim measure_solution.calls.size <= 1
  claim never uses Solution.run except [measure_solution]
  claim before measure_solution(plan, _, loaded, _) {
    (plan.room, plan.step) == (options.room.bytes, options.step.bytes)
      and plan.repeats == options.repeats
      and cases.load returned loaded
  }

  claim before report.render(findings, _, _) { measure_solution returned findings }

  plan = options.plan()
  check_room(plan.room)
  loaded = cases.load(options.cases.path())
  solution = Solution(program, arguments, options.timeout)

  findings = measure_solution(plan, solution, loaded, options.verbose)
  io.write_stdout(report.render(findings, plan, loaded.map(case => copy case.name)))
  findings.verdict
}

spec fn is_case(case: Case, input: Path, answer: Answer) -> Bool {
  input == case.input and answer.text == case.answer.text
}

fn measure_solution(plan: Plan, solution: Solution, loaded: [Case], is_verbose: Bool) -> Findings {
  // The search's trials are the solution's runs, one for one and in order.
  claim if succeeds {
    search.attempt.calls.map(call => call.result?.run.outcome)
      == Solution.run.calls.map(call => call.result)
  }

  // Each run is recorded under its own input and limit, and nothing else is recorded.
  claim if succeeds {
    every Solution.run(_, path, answer, limit) returned outcome {
      any input, case in loaded {
        is_case(case, path, answer) and result.histories[input].runs.has(Run { limit, outcome })
      }
    }
  }

  claim if succeeds {
    every input, history in result.histories {
      every recorded in history.runs {
        any Solution.run(_, path, answer, limit) returned outcome {
          is_case(loaded[input], path, answer) and recorded == Run { limit, outcome }
        }
      }
    }
  }

  // Whatever was recorded, no run at the figure or above it went wrong, and roomy ones are above.
  claim if succeeds and result.verdict is :measured(figure) {
    figure.limit <= plan.room
      and every Solution.run(_, _, _, limit) returned outcome {
        limit < figure.limit or (outcome.is_answer_right and outcome.exit is :exited(0))
      }
  }

  search.measure(plan, loaded.size, (input, limit) => {
    case = loaded[input]
    outcome = solution.run(case.input, case.answer, limit)
    if is_verbose {
      io.print_error(report.describe_run(case.name, limit, outcome))
    }

    outcome
  })
}

fn run_list(options: Options, list: Path) -> Assessment {
  // There's one assessment, on the teacher's terms, of her whole list on all her cases, and the
  // report is of that assessment.
  claim assess_solutions.calls.size <= 1
  claim never uses Solution.run except [assess_solutions]
  claim before assess_solutions(plan, margin, ceiling, entries, _, loaded, _) {
    (plan.room, plan.step) == (options.room.bytes, options.step.bytes)
      and plan.repeats == options.repeats
      and margin == (options.margin else 25)
      and ceiling == options.at_most?.bytes
      and roster.parse returned entries
      and cases.load returned loaded
  }

  claim before report.render_assessment(assessment, _, _, _) {
    assess_solutions returned assessment
  }

  // The limit to set is never above --at-most.
  claim before report.render_assessment(assessment, _, _, _) {
    if assessment.ruling is :limit(limit, _) and options.at_most is some(most) {
      limit <= most.bytes
    }
  }

  plan = options.plan()
  check_room(plan.room)
  entries = roster.parse(io.read(list))
  loaded = cases.load(options.cases.path())
  solutions = entries.map(entry => Solution(entry.program, entry.arguments, options.timeout))

  margin = options.margin_or_default()
  ceiling = options.at_most?.bytes
  assessment = assess_solutions(plan, margin, ceiling, entries, solutions, loaded, options.verbose)
  names = entries.map(entry => copy entry.name)
  io.write_stdout(
    report.render_assessment(assessment, plan, names, loaded.map(case => copy case.name))
  )
  assessment
}

spec fn was_made(trial: assignment.Trial, solutions: [Solution], loaded: [Case]) -> Bool {
  any Solution.run(solution, path, answer, limit) returned outcome {
    solution == solutions[trial.solution]
      and is_case(loaded[trial.input], path, answer)
      and trial.run == Run { limit, outcome }
  }
}

fn assess_solutions(
  plan: Plan,
  margin: Percent,
  ceiling: Ceiling?,
  entries: [Entry],
  solutions: [Solution],
  loaded: [Case],
  is_verbose: Bool,
) -> Assessment {
  require solutions.size == entries.size

  // The assessment's trials are the solutions' runs, one for one and in order.
  claim if succeeds {
    assignment.attempt.calls.map(call => call.result?.run.outcome)
      == Solution.run.calls.map(call => call.result)
  }

  // Each trial is a run of its own solution, on its own input and under its own limit.
  claim if succeeds {
    not any assignment.attempt returned trial { not was_made(trial, solutions, loaded) }
  }

  claim if succeeds {
    result.standings.size == entries.size
      and every at, standing in result.standings { standing.role == entries[at].role }
  }

  // The ruling is on the terms that were given.
  claim if succeeds {
    assignment.is_fair_ruling(result.ruling, margin, ceiling, plan.room, result.standings)
  }

  claim if succeeds and result.ruling is :limit(limit, _) and ceiling is some(most) {
    limit <= most
  }

  roles = entries.map(entry => entry.role)
  assignment.assess(plan, margin, ceiling, roles, loaded.size, (solution, input, limit) => {
    case = loaded[input]
    outcome = solutions[solution].run(case.input, case.answer, limit)
    if is_verbose {
      io.print_error(report.describe_run("{entries[solution].name}: {case.name}", limit, outcome))
    }

    outcome
  })
}

// A child can't be given more than this program's own hard limit.
fn check_room(room: Int) {
  if Process.resource_limit(:memory) is :ok(_, hard) and hard < room {
    fail error.other("--room is above this shell's own limit of {hard >> 10} KiB")
  }
}

// Returns whether it found all that the teacher asked for.
fn run_command_line() -> Bool {
  // std/cli can't make PROGRAM optional, so a line that has none is read again without it.
  line = cli.read<CommandLine>("memlimit") catch e {
    if e.reason is not :too_few { fail e }
    options = cli.read<Options>("memlimit")
    list = options.solutions else fail e
    return run_list(options, list.path()).is_success()
  }

  run(line.options, line.program.text(), line.arguments.texts()) is :measured(_)
}

fn main() -> u8 {
  // Runs are only made by a process that found it had no terminal to pass on.
  claim before run_command_line { session.has_terminal returned false }
  claim never uses Solution.run except [run_command_line]

  is_success = {
    if session.has_terminal() { return session.rerun_without_terminal() }
    run_command_line()
  } catch e {
    return if e is cli.Error(mistake) { cli.report(mistake) } else { io.report(2, "memlimit: {e}") }
  }

  if is_success { 0 } else { 1 }
}
