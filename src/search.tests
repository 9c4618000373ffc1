import random
import ./helpers { outcome_of, usual }
import ./runs { Exit, Memory }
import ./sizes { mib }

// Measures a solution that passes whenever `passes` says so, given the input and the limit.
fn measure_fake(plan: Plan, inputs: Size, passes: fn(Int, Int) -> Bool) -> Findings {
  measure(plan, inputs, (input, limit) => outcome_of(passes(input, limit)))
}

fn measure_needs(plan: Plan, needs: [Int]) -> Findings {
  measure_fake(plan, needs.size, (input, limit) => limit >= needs[input])
}

fn Findings.figure(self) -> Figure {
  :measured(figure) = @verdict else panic("expected a figure")
  figure
}

fn Findings.run_count(self) -> Int { @histories.sum(history => history.runs.size) }

test "finds the limit and the hungriest input" {
  findings = measure_needs(usual, [3 * mib, 20 * mib + 1, 7 * mib])
  expect findings.figure().limit == 20 * mib + usual.step
  expect findings.figure().hungriest == 1
  expect findings.figure().always_failed_at == 20 * mib
  expect findings.histories[1].failures_at(20 * mib) == 5
  expect findings.run_count() < 100
}

test "the input that took the most with room is tried first, which spares the others" {
  findings = measure(usual, 50, (input, limit) => {
    need = (input + 1) * mib
    Outcome { ..outcome_of(limit >= need), memory: Memory { address_space: need } }
  })

  expect findings.figure().limit == 50 * mib

  // Five runs with room, five at the limit, and one a step below it.
  expect findings.histories[..49].all(history => history.runs.size == 11)
}

test "inputs that grow one after another aren't each bisected in turn" {
  findings = measure_needs(usual, List.filled_by(100, input => (input + 1) * mib))
  expect findings.figure().limit == 100 * mib
  expect findings.run_count() < 1500
}

// The needs rise or fall in groups. What's seen with room says nothing about them, or misleads.
test "the runs grow no faster than the inputs, in whatever order their needs come" {
  inputs = each(12, 27, 48)
  group = each(2, 5, 16, 48)
  is_falling = each(false, true)
  is_misleading = each(false, true)
  var needs = List.filled_by(inputs, input => (input % group + 1) * mib)
  if is_falling { needs.reverse() }
  findings = measure(usual, inputs, (input, limit) => {
    address_space = if is_misleading { usual.room - needs[input] } else { 0 }
    Outcome { ..outcome_of(limit >= needs[input]), memory: Memory { address_space } }
  })

  expect findings.figure().limit == needs.max()

  // An input takes 11 runs or so, and a bisection about 30.
  expect findings.run_count() <= 14 * inputs + 8 * 30
}

type Small = Int where 1 <= it <= 200

test "agrees with trying every limit in turn" (first: Small, rest: List<Small>, step: Small) {
  plan = Plan { room: 200, step, repeats: 2 }
  var needs: List<Int> = [first]
  for need in rest { needs.push(need) }
  var smallest: Int = step
  while needs.any(need => need > smallest) { smallest = min(smallest + step, 200) }

  figure = measure_needs(plan, needs).figure()
  expect figure.limit == smallest
  expect needs[figure.hungriest] > smallest - step
}

test "an abort, an error, a hang and a wrong answer all count as starving" {
  exit = each(Exit.killed(6), Exit.exited(1), Exit.timed_out, Exit.exited(0))
  starved = Outcome { exit, is_answer_right: exit != :exited(0) }
  findings = measure(usual, 1, (_, limit) => if limit < mib { starved } else { outcome_of(true) })
  expect findings.figure().limit == mib
}

test "a solution that fails with plenty of room is broken, and is never limited" {
  findings = measure_fake(usual, 3, (input, _) => input != 2)
  expect findings.verdict == :broken(2)
  expect findings.histories.map(history => history.runs.size) == [1, 1, 5]
  expect findings.histories.all(history => history.runs.all(run => run.limit == usual.room))
}

test "one failure with plenty of room makes a solution flaky, however late it comes" {
  roomy_runs = measure_needs(usual, [9 * mib]).histories[0].runs_at(usual.room)
  unlucky = each(0..roomy_runs)
  var seen = 0
  findings = measure_fake(usual, 1, (_, limit) => {
    if limit < usual.room { return limit >= 9 * mib }
    seen += 1
    seen != unlucky + 1
  })

  expect findings.verdict == :flaky(0)
}

test "a solution that stops working partway isn't taken for a starved one" {
  good_runs = each(1..measure_needs(usual, [9 * mib]).run_count())
  var seen = 0
  findings = measure_fake(usual, 1, (_, limit) => {
    seen += 1
    seen <= good_runs and limit >= 9 * mib
  })

  expect findings.verdict == :flaky(0)
}

test "each failure is followed at once by the same input with plenty of room" {
  var owed: Int? = none
  _ = measure_fake(usual, 3, (input, limit) => {
    if owed is some(failed) { expect (input, limit) == (failed, usual.room) }
    passes = limit >= (input + 1) * 5 * mib
    owed = if passes { none } else { input }
    passes
  })

  expect owed is none
}

// Measures a solution that fails its second run at each limit from `low` up to `high`.
fn measure_fuzzy(low: Int, high: Int) -> Findings {
  var seen = Map<Int, Int>()
  measure_fake(usual, 1, (_, limit) => {
    seen.get_or_insert(limit, 0) += 1
    limit >= high or (limit >= low and seen.get(limit) != 2)
  })
}

test "a fuzzy boundary gives both of its edges, and the figure is the upper one" {
  high = each(10 * mib + usual.step, 12 * mib, 19 * mib)
  findings = measure_fuzzy(10 * mib, high)
  expect findings.figure() == Figure {
    limit: high,
    hungriest: 0,
    failed_at: high - usual.step,
    always_failed_at: 10 * mib - usual.step,
  }

  expect findings.histories[0].passes_at(high) == 20
}

test "a single crash with far more than it needs isn't blamed on memory" {
  var has_crashed = false
  findings = measure_fake(usual, 1, (_, limit) => {
    crashes = limit == 256 * mib and not has_crashed
    if crashes { has_crashed = true }
    limit >= 9 * mib and not crashes
  })

  expect findings.verdict == :erratic(0, 256 * mib)
}

test "a crash that has nothing to do with memory is only mistaken for it near the boundary" {
  crash_rate = each(0.01, 0.03, 0.1, 0.3)
  for seed in 0..200 {
    var rng = random.new(u64(seed))
    findings = measure_fake(usual, 1, (_, limit) => not rng.chance(crash_rate) and limit >= 9 * mib)

    // A crash close to the boundary can't be told from a fuzzy one.
    if findings.verdict is :measured(figure) { expect 9 * mib <= figure.limit <= 18 * mib }
  }
}

test "a solution whose appetite varies widely gets a figure for its hungriest days" {
  for seed in 0..50 {
    var rng = random.new(u64(seed))
    findings = measure_fake(usual, 1, (_, limit) => {
      limit >= if rng.chance(0.5) { 50 * mib } else { 10 * mib }
    })

    expect findings.figure().limit == 50 * mib
  }
}

test "a limit that fails one run in four is seldom given out by luck" {
  var unsafe = 0
  for seed in 0..200 {
    var rng = random.new(u64(seed))
    findings = measure_fake(usual, 1, (_, limit) => {
      limit >= 10 * mib + if rng.chance(0.25) { 2 * usual.step } else { 0 }
    })

    if findings.figure().limit < 10 * mib + 2 * usual.step { unsafe += 1 }
  }

  // Twenty lucky passes in a row come once in 300 tries.
  expect unsafe <= 3
}

test "the search ends whatever the solution does" (results: List<Bool>) {
  var seen = 0
  findings = measure_fake(usual, 2, (_, limit) => {
    seen += 1
    limit == usual.room or (results.size > 0 and results[seen % results.size])
  })

  expect findings.run_count() < 3000
}
