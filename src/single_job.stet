// The job for one solution: find its figure, and report on it.
import io
import ./bench { Bench, is_case }
import ./command_line { Options }
import ./report
import ./runs { Run }
import ./search { Findings }
import ./solution { Solution }

// Prints the report, and returns whether the solution got a figure.
pub fn report_on_solution(options: Options, program: Str, arguments: [Text]) -> Bool {
  // There's one search, on the teacher's terms and all her cases, and the report is of that search.
  claim measure_solution.calls.size <= 1
  claim never uses Solution.run except [measure_solution]
  claim before measure_solution(bench, _) { bench.follows(options) }
  claim before report.render(findings, _, _) { measure_solution returned findings }

  bench = Bench(options)
  findings = measure_solution(bench, Solution(program, arguments, options.timeout))
  io.write_stdout(report.render(findings, bench.plan, bench.input_names()))
  findings.verdict is :measured(_)
}

fn measure_solution(bench: Bench, solution: Solution) -> Findings {
  // The search's trials are the solution's runs, one for one and in order.
  claim if succeeds {
    search.attempt.calls.map(call => call.result?.run.outcome)
      == Solution.run.calls.map(call => call.result)
  }

  // Each run is recorded under its own input and limit, and nothing else is recorded.
  claim if succeeds {
    every Solution.run(_, path, answer, limit) returned outcome {
      any input, case in bench.cases {
        is_case(case, path, answer) and result.histories[input].runs.has(Run { limit, outcome })
      }
    }
  }

  claim if succeeds {
    every input, history in result.histories {
      every recorded in history.runs {
        any Solution.run(_, path, answer, limit) returned outcome {
          is_case(bench.cases[input], path, answer) and recorded == Run { limit, outcome }
        }
      }
    }
  }

  // Whatever was recorded, no run at the figure or above it went wrong, and roomy ones are above.
  claim if succeeds and result.verdict is :measured(figure) {
    figure.limit <= bench.plan.room
      and every Solution.run(_, _, _, limit) returned outcome {
        limit < figure.limit or (outcome.is_answer_right and outcome.exit is :exited(0))
      }
  }

  search.measure(bench.plan, bench.cases.size, (input, limit) => bench.run(solution, input, limit))
}
