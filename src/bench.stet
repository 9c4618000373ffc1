// What both jobs work with: the plan for a search, and the cases to run a solution on.
import io
import ./answer { Answer }
import ./cases { Case }
import ./command_line { Options }
import ./report
import ./runs { Outcome }
import ./search { Plan }
import ./solution { Solution }

pub type Bench { pub readonly plan: Plan, pub readonly cases: List<Case>, is_verbose: Bool }

pub fn Bench.new(options: Options) -> Bench {
  Bench {
    plan: options.plan(),
    cases: cases.load(options.cases.path()),
    is_verbose: options.verbose,
  }
}

pub fn Bench.input_names(self) -> List<Text> { @cases.map(case => copy case.name) }

// Makes one run, and prints it for -v. Only a solution from a list has a name.
pub fn Bench.run(self, solution: Solution, input: Int, limit: Int, name: Str? = none) -> Outcome {
  case = @cases[input]
  outcome = solution.run(case.input, case.answer, limit)
  if @is_verbose {
    label = if name is some(listed) { "{listed}: {case.name}" } else { case.name }
    io.print_error(report.describe_run(label, limit, outcome))
  }

  outcome
}

// It has the teacher's terms, and all her cases.
pub spec fn Bench.follows(self, options: Options) -> Bool {
  (@plan.room, @plan.step) == (options.room.bytes, options.step.bytes)
    and @plan.repeats == options.repeats
    and any cases.load returned loaded { loaded == @cases }
}

pub spec fn is_case(case: Case, input: Path, answer: Answer) -> Bool {
  input == case.input and answer.text == case.answer.text
}
