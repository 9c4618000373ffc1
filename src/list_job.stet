// The job for --solutions: find one limit for a list of solutions, and report on it.
import io
import ./assignment { Assessment, Policy }
import ./bench { Bench, is_case }
import ./command_line { Options }
import ./report
import ./roster { Entry, Role }
import ./runs { Run }
import ./solution { Solution }

// A solution from the list, ready to run.
data Candidate { name: Text, role: Role, solution: Solution }

// Prints the report, and returns whether there's a limit that stops every rejected solution.
pub fn report_on_list(options: Options, list: Path) -> Bool {
  // There's one assessment, on the teacher's terms, of her whole list on all her cases, and the
  // report is of that assessment.
  claim assess_solutions.calls.size <= 1
  claim never uses Solution.run except [assess_solutions]
  claim before assess_solutions(bench, policy, candidates) {
    bench.follows(options)
      and policy.margin == (options.margin else 25)
      and policy.at_most == options.at_most
      and any roster.parse returned entries { is_whole_list(candidates, entries) }
  }

  claim before report.render_assessment(assessment, _, _, _) {
    assess_solutions returned assessment
  }

  // The limit to set is never above --at-most.
  claim before report.render_assessment(assessment, _, _, _) {
    if assessment.ruling is :limit(limit, _) and options.at_most is some(at_most) {
      limit <= at_most.bytes
    }
  }

  entries = roster.parse(io.read(list))
  bench = Bench(options)
  candidates = prepare(entries, options.timeout)
  assessment = assess_solutions(bench, options.policy(), candidates)
  names = candidates.map(candidate => copy candidate.name)
  io.write_stdout(report.render_assessment(assessment, bench.plan, names, bench.input_names()))
  assessment.is_success()
}

// There's one for each entry, in order and with its role.
spec fn is_whole_list(candidates: [Candidate], entries: [Entry]) -> Bool {
  candidates.size == entries.size
    and every at, candidate in candidates { candidate.role == entries[at].role }
}

fn prepare(entries: [Entry], time_limit: Duration) -> List<Candidate> {
  claim if succeeds { is_whole_list(result, entries) }

  var candidates = List<Candidate>()
  for entry in entries {
    solution = Solution(entry.program, entry.arguments, time_limit)
    candidates.push(Candidate { name: entry.name, role: entry.role, solution })
  }

  candidates
}

spec fn was_made(trial: assignment.SolutionTrial, bench: Bench, candidates: [Candidate]) -> Bool {
  any Solution.run(solution, path, answer, limit) returned outcome {
    solution == candidates[trial.solution].solution
      and is_case(bench.cases[trial.input], path, answer)
      and trial.run == Run { limit, outcome }
  }
}

fn assess_solutions(bench: Bench, policy: Policy, candidates: [Candidate]) -> Assessment {
  // The assessment's trials are the solutions' runs, one for one and in order.
  claim if succeeds {
    assignment.attempt_solution.calls.map(call => call.result?.run.outcome)
      == Solution.run.calls.map(call => call.result)
  }

  // Each trial is a run of its own solution, on its own input and under its own limit.
  claim if succeeds {
    not any assignment.attempt_solution returned trial { not was_made(trial, bench, candidates) }
  }

  claim if succeeds {
    result.standings.size == candidates.size
      and every at, standing in result.standings { standing.role == candidates[at].role }
  }

  // The ruling is on the terms that were given.
  claim if succeeds {
    assignment.is_fair_ruling(result.ruling, policy, bench.plan.room, result.standings)
  }

  claim if succeeds and result.ruling is :limit(limit, _) and policy.at_most is some(at_most) {
    limit <= at_most.bytes
  }

  roles = candidates.map(candidate => candidate.role)
  assignment.assess(bench.plan, policy, roles, bench.cases.size, (solution, input, limit) => {
    candidate = candidates[solution]
    bench.run(candidate.solution, input, limit, candidate.name)
  })
}
