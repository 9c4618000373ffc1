import ./runs { Exit }

const mib = 1 << 20
const usual = Plan { room: 4096 * mib, step: 64 << 10, repeats: 5 }

fn outcome_of(passes: Bool) -> Outcome {
  Outcome { exit: if passes { :exited(0) } else { :killed(6) }, is_answer_right: passes }
}

// Measures a solution that passes whenever `passes` says so, given the input and the limit.
fn measure_fake(plan: Plan, inputs: Size, passes: fn(Int, Int) -> Bool) -> Findings {
  measure(plan, inputs, (input, limit) => outcome_of(passes(input, limit)))
}

fn measure_needs(plan: Plan, needs: [Int]) -> Findings {
  measure_fake(plan, needs.size, (input, limit) => limit >= needs[input])
}

fn Findings.figure(self) -> Figure {
  :measured(figure) = @verdict else panic("expected a figure")
  figure
}

fn Findings.run_count(self) -> Int { @histories.sum(history => history.runs.size) }

test "finds the limit and the hungriest input" {
  findings = measure_needs(usual, [3 * mib, 20 * mib + 1, 7 * mib])
  expect findings.figure().limit == 20 * mib + usual.step
  expect findings.figure().hungriest == 1
  expect findings.histories[1].failures_at(20 * mib) == 5
  expect findings.run_count() < 100
}

type Small = Int where 1 <= it <= 200

test "agrees with trying every limit in turn" (first: Small, rest: List<Small>, step: Small) {
  plan = Plan { room: 200, step, repeats: 2 }
  var needs: List<Int> = [first]
  for need in rest { needs.push(need) }
  var smallest: Int = step
  while needs.any(need => need > smallest) { smallest = min(smallest + step, 200) }

  figure = measure_needs(plan, needs).figure()
  expect figure.limit == smallest
  expect needs[figure.hungriest] > smallest - step
}

test "an abort, an error, a hang and a wrong answer all count as starving" {
  exit = each(Exit.killed(6), Exit.exited(1), Exit.timed_out, Exit.exited(0))
  starved = Outcome { exit, is_answer_right: exit != :exited(0) }
  findings = measure(usual, 1, (_, limit) => if limit < mib { starved } else { outcome_of(true) })
  expect findings.figure().limit == mib
}

test "a solution that fails with plenty of room is broken, and is never limited" {
  findings = measure_fake(usual, 3, (input, _) => input != 2)
  expect findings.verdict == :broken(2)
  expect findings.histories.map(history => history.runs.size) == [1, 1, 5]
  expect findings.histories.all(history => history.runs.all(run => run.limit == usual.room))
}

test "one failure with plenty of room makes it flaky, however late it comes" {
  roomy_runs = measure_needs(usual, [9 * mib]).histories[0].runs_at(usual.room)
  unlucky = each(0..roomy_runs)
  var seen = 0
  findings = measure_fake(usual, 1, (_, limit) => {
    if limit < usual.room { return limit >= 9 * mib }
    seen += 1
    seen != unlucky + 1
  })

  expect findings.verdict == :flaky(0)
}

test "a solution that stops working partway isn't taken for a starved one" {
  good_runs = each(1..measure_needs(usual, [9 * mib]).run_count())
  var seen = 0
  findings = measure_fake(usual, 1, (_, limit) => {
    seen += 1
    seen <= good_runs and limit >= 9 * mib
  })

  expect findings.verdict == :flaky(0)
}

test "each failure is followed at once by the same input with plenty of room" {
  var owed: Int? = none
  _ = measure_fake(usual, 3, (input, limit) => {
    if owed is some(failed) { expect (input, limit) == (failed, usual.room) }
    passes = limit >= (input + 1) * 5 * mib
    owed = if passes { none } else { input }
    passes
  })

  expect owed is none
}
