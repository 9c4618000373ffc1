import random
import ./helpers { Appetite, Gap, Spread, Tried, outcome_of, policy_of, usual }

// Assesses solutions that pass whenever `passes` says so, given the solution, input and limit.
fn assess_fakes(roles: [Role], inputs: Size, passes: fn(Int, Int, Int) -> Bool) -> Assessment {
  assess(usual, policy_of(), roles, inputs, (solution, input, limit) => {
    outcome_of(passes(solution, input, limit))
  })
}

fn ruling_for(need: Int, margin: Percent, room: Int, at_most: Int? = none) -> Ruling {
  plan = Plan { ..usual, room }
  assess(
    plan,
    policy_of(margin, at_most),
    [:accept],
    1,
    (_, _, limit) => outcome_of(limit >= need),
  ).ruling
}

fn Assessment.figures(self) -> List<Int?> {
  @standings.map(standing => {
    :measured(figure) = standing.findings.verdict else return none
    figure.limit
  })
}

test "the limit comes from the highest accepted figure" {
  needs = [8 * mib, 40 * mib, 20 * mib, 12 * mib]
  assessment = assess_fakes([:accept, :reject, :accept, :accept], 2, (solution, _, limit) => {
    limit >= needs[solution]
  })

  expect assessment.figures() == [8 * mib, 40 * mib, 20 * mib, 12 * mib]
  expect assessment.ruling == :limit(25 * mib, is_cut: false)
}

// The margin is added to the exact figure, and the sum is rounded up.
expect ruling_for(20 * mib, 0, usual.room) == :limit(20 * mib, is_cut: false)
expect ruling_for(20 * mib + 1, 0, usual.room) == :limit(21 * mib, is_cut: false)
expect ruling_for(20 * mib + 1, 10, usual.room) == :limit(23 * mib, is_cut: false)
expect ruling_for(1, 25, usual.room) == :limit(mib, is_cut: false)
expect ruling_for(mib + 1, 88, usual.room) == :limit(2 * mib, is_cut: false)

// The limit may be as high as the room, and no higher.
expect ruling_for(20 * mib, 25, 25 * mib) == :limit(25 * mib, is_cut: false)
expect ruling_for(20 * mib, 25, 25 * mib - 4096) == :above_room(25 * mib)

expect ruling_for(200 * mib, Int.max_value(), usual.room)
  == :above_room((2 * i128(Int.max_value()) + 200) * mib)

test "a broken solution only costs the limit if it's accepted, and the others are still measured" {
  role = each(Role.all)
  assessment =
    assess_fakes([role, :accept], 2, (solution, _, limit) => { solution == 1 and limit >= 8 * mib })

  expect assessment.standings[0].findings.verdict == :broken(0)
  expect assessment.figures() == [none, 8 * mib]
  expect assessment.ruling
    == if role is :accept { :no_figure } else { :limit(10 * mib, is_cut: false) }
}

test "a missing figure is the reason, even if the limit would be above the room too" {
  broken = each(0, 1)
  assessment = assess_fakes([:accept, :accept], 1, (solution, _, limit) => {
    solution != broken and limit >= 4000 * mib
  })

  expect assessment.ruling == :no_figure
}

test "every solution has run before any is short of room" {
  var started = Set<Int>()
  _ = assess_fakes([:accept, :reject, :reject], 2, (solution, _, limit) => {
    expect limit == usual.room or started.size == 3
    started.add(solution)
    limit >= 8 * mib
  })
}

test "a solution's search is the one that it would have alone" (results: List<Bool>) {
  var seen = 0, seen_alone = 0
  in_list = assess_fakes([:accept, :reject], 2, (solution, _, limit) => {
    if solution == 0 { return false }
    seen += 1
    limit >= 9 * mib and (results.get(seen / 4) else true)
  })

  alone = search.measure(usual, 2, (_, limit) => {
    seen_alone += 1
    outcome_of(limit >= 9 * mib and (results.get(seen_alone / 4) else true))
  })

  expect in_list.standings[1].findings == alone
}

test "an accepted solution passes every input repeatedly at exactly the limit" {
  assessment = assess_fakes([:accept, :accept], 3, (solution, _, limit) => {
    limit >= [8 * mib, 20 * mib][solution]
  })

  expect assessment.ruling == :limit(25 * mib, is_cut: false) and assessment.is_success()
  for standing in assessment.standings {
    expect standing.findings.histories.map(history => history.passes_at(25 * mib)) == [5, 5, 5]
  }
}

test "a rejected solution is stopped by the first input that fails every time" {
  var seen = 0
  assessment = assess_fakes([:accept, :reject], 4, (solution, input, limit) => {
    if solution == 0 { return limit >= 20 * mib }
    if (input, limit) == (1, 25 * mib) {
      seen += 1
      return seen == 5
    }

    limit >= [mib, 24 * mib, 30 * mib, 40 * mib][input]
  })

  hog = assessment.standings[1]
  expect hog.stopped_by == 2 and assessment.is_success()
  expect hog.findings.histories.map(history => history.failures_at(25 * mib)) == [0, 4, 5, 0]
}

test "a rejected solution that passes at the limit isn't stopped, whatever its figure" {
  need = each(22 * mib, 25 * mib, 40 * mib)
  assessment = assess_fakes([:accept, :reject], 2, (solution, _, limit) => {
    limit >= [20 * mib, need][solution] or limit == 25 * mib
  })

  expect assessment.figures() == [20 * mib, need]
    and assessment.ruling == :limit(25 * mib, is_cut: false)
  expect assessment.standings[1].stopped_by is none and not assessment.is_success()
}

test "a rejected solution that goes on to fail with plenty of room isn't stopped" {
  var has_worn_out = false
  assessment = assess_fakes([:accept, :reject], 1, (solution, _, limit) => {
    if solution == 0 { return limit >= 20 * mib }
    if limit == 25 * mib { has_worn_out = true }
    limit >= 40 * mib and not has_worn_out
  })

  expect assessment.standings[1].findings.verdict == :flaky(0)
  expect assessment.standings[1].stopped_by is none
    and assessment.ruling == :limit(25 * mib, is_cut: false)
}

// It needs 20 MiB, but can't run with exactly 25 or 33 MiB, or a little more.
fn passes_between_gaps(limit: Int) -> Bool {
  limit >= 20 * mib and limit / mib != 25 and limit / mib != 33
}

test "each failure at the limit raises the figure, and the new limit is tried on everyone" {
  assessment = assess_fakes([:reject, :accept, :accept, :reject], 2, (solution, input, limit) => {
    if (solution, input) == (2, 1) { return passes_between_gaps(limit) }
    limit >= [40 * mib, 8 * mib, mib, 50 * mib][solution]
  })

  expect assessment.figures() == [40 * mib, 8 * mib, 34 * mib, 50 * mib]
  expect assessment.ruling == :limit(43 * mib, is_cut: false)
  expect assessment.standings.map(standing => standing.stopped_by) == [none, none, none, 0]
  expect assessment.standings[1].findings.histories.all(history => history.passes_at(43 * mib) == 5)
}

test "a limit that rises above the room is withdrawn, and stops nobody" {
  plan = Plan { ..usual, room: 32 * mib }
  assessment = assess(plan, policy_of(), [:reject, :accept], 1, (solution, _, limit) => {
    outcome_of(if solution == 0 { limit >= 30 * mib } else { passes_between_gaps(limit) })
  })

  expect assessment.ruling == :above_room(33 * mib) and assessment.standings[0].stopped_by is none
}

test "a rejected solution's failure at the limit raises its figure, and not the limit" {
  assessment = assess_fakes([:accept, :reject], 1, (solution, _, limit) => {
    if solution == 0 { limit >= 20 * mib } else { passes_between_gaps(limit) }
  })

  expect assessment.figures() == [20 * mib, 26 * mib]
    and assessment.ruling == :limit(25 * mib, is_cut: false)
  expect assessment.standings[1].stopped_by == 0
}

test "one crash at the limit, far above an accepted figure, leaves no limit" {
  unlucky = each(1..=5)
  var seen = 0
  assessment = assess_fakes([:accept, :accept], 1, (solution, _, limit) => {
    if solution == 0 { return limit >= 20 * mib }
    if limit == 25 * mib { seen += 1 }
    limit >= 8 * mib and (limit, seen) != (25 * mib, unlucky)
  })

  expect assessment.standings[1].findings.verdict == :erratic(0, 25 * mib)
  expect assessment.ruling == :no_figure
}

test "a limit between two steps is still tried exactly" {
  plan = Plan { ..usual, step: 4 * mib }
  assessment = assess(plan, policy_of(), [:accept, :reject, :reject], 1, (solution, _, limit) => {
    outcome_of(limit >= [20 * mib, 25 * mib, 25 * mib + 1][solution])
  })

  expect assessment.figures() == [20 * mib, 25 * mib, 28 * mib]
  expect assessment.standings.map(standing => standing.stopped_by) == [none, none, 0]
}

// A limit is only cut if it's above --at-most, and the whole margin may go.
expect ruling_for(20 * mib, 25, usual.room, each(25, 26) * mib) == :limit(25 * mib, is_cut: false)
expect ruling_for(20 * mib, 25, usual.room, 24 * mib) == :limit(24 * mib, is_cut: true)
expect ruling_for(20 * mib, 25, usual.room, 20 * mib) == :limit(20 * mib, is_cut: true)
expect ruling_for(20 * mib, 0, usual.room, 20 * mib) == :limit(20 * mib, is_cut: false)
expect ruling_for(1, Int.max_value(), usual.room, mib) == :limit(mib, is_cut: true)

// It's the limit after the cut that has to be within the room.
expect ruling_for(20 * mib, 400, 64 * mib, 64 * mib) == :limit(64 * mib, is_cut: true)
expect ruling_for(20 * mib, 400, 64 * mib, 80 * mib) == :above_room(80 * mib)
expect ruling_for(20 * mib, 400, 64 * mib, 200 * mib) == :above_room(100 * mib)

// It's never cut to less than an accepted solution needs.
expect ruling_for(each(20 * mib + 1, 40 * mib), each(0, 25), usual.room, 20 * mib)
  == :failed_at_most_or_above

test "a missing figure is the reason, even if another solution failed at --at-most or above" {
  broken = each(0, 1)
  assessment = assess(
    usual,
    policy_of(at_most: 8 * mib),
    [:accept, :accept],
    1,
    (solution, _, limit) => { outcome_of(solution != broken and limit >= 20 * mib) },
  )

  expect assessment.ruling == :no_figure
}

test "a limit that a failure raises is cut, unless that failure was at --at-most" {
  (at_most, ruling, stopped_by) = each<(Int, Ruling, Int?)>(
    (30 * mib, :limit(30 * mib, is_cut: true), 0),
    (25 * mib, :failed_at_most_or_above, none),
  )
  assessment = assess(
    usual,
    policy_of(at_most: at_most),
    [:reject, :accept],
    1,
    (solution, _, limit) => {
      outcome_of(if solution == 0 { limit >= 32 * mib } else { passes_between_gaps(limit) })
    },
  )

  expect assessment.figures() == [32 * mib, 26 * mib] and assessment.ruling == ruling
  expect assessment.standings[0].stopped_by == stopped_by
}

test "an --at-most less than a step below an accepted figure is tried before it's ruled out" {
  plan = Plan { ..usual, step: 4 * mib }
  (needs, figure, ruling) = each(
    ([21 * mib, 22 * mib], 22 * mib, Ruling.limit(22 * mib, is_cut: true)),
    ([21 * mib, 23 * mib], 24 * mib, Ruling.failed_at_most_or_above),
    ([23 * mib, 21 * mib], 24 * mib, Ruling.failed_at_most_or_above),
  )
  assessment = assess(plan, policy_of(at_most: 22 * mib), [:accept], 2, (_, input, limit) => {
    outcome_of(limit >= needs[input])
  })

  expect assessment.figures() == [figure] and assessment.ruling == ruling
}

// Its gap is counted from its need, so that it always takes away limits that would have passed.
data FakeInput { appetite: Appetite, gap: Gap }
data Fake { role: Role, inputs: [FakeInput; 2] }
type Fakes = List<Fake> where 1 <= it.size <= 4

// Most generated lists get a limit in this room, and a few outgrow it.
const room_mib = 52
const room_and_margin_mib = room_mib * 125 / 100

type AtMostMib = Int where 1 <= it <= room_and_margin_mib

fn plan_for(seed: u64) -> Plan {
  Plan { room: room_mib * mib, step: [mib / 2, mib, 3 * mib][seed % 3], repeats: 2 }
}

fn roles_of(fakes: Fakes) -> List<Role> {
  List.filled_by(fakes.size, at => if at == 0 { Role.accept } else { fakes[at].role })
}

// Returns the test's own log of the runs too.
fn assess_and_log(fakes: Fakes, policy: Policy, seed: u64) -> (Assessment, List<Tried>) {
  plan = plan_for(seed)
  roles = roles_of(fakes)
  var rng = random.new(seed), log = List<Tried>()
  assessment = assess(plan, policy, roles, 2, (solution, input, limit) => {
    expect log.size < 20_000  // It ends.
    if log.last() is some(last) and not last.passed and last.limit < plan.room {
      expect (solution, input, limit) == (last.solution, last.input, plan.room)
    }

    FakeInput { appetite, gap } = fakes[solution].inputs[input]
    passed = appetite.passes(limit, edit rng) and not gap.has(limit - appetite.need * mib)
    log.push(Tried { solution, input, limit, passed })
    outcome_of(passed)
  })

  (assessment, log)
}

// The findings are compared with the log.
fn check_against_log(fakes: Fakes, policy: Policy, seed: u64) {
  plan = plan_for(seed)
  roles = roles_of(fakes)
  (assessment, log) = assess_and_log(fakes, policy, seed)

  var highest: Int? = 0
  for solution, figure in assessment.figures() {
    if figure is some(needed) {
      failures = log.filter(run => run.solution == solution and not run.passed)
      expect needed - plan.step <= (failures.map(run => run.limit).max() else 0) < needed
    }

    if roles[solution] is :accept {
      highest = if (highest, figure) is (some(a), some(b)) { max(a, b) } else { none }
    }
  }

  var limit = 0
  while limit * 100 < (highest else 0) * (100 + policy.margin) { limit += mib }
  var is_cut = false
  if policy.at_most is some(at_most) and limit > at_most.bytes {
    limit = at_most.bytes
    is_cut = true
  }

  is_too_low =
    log.any(run => roles[run.solution] is :accept and not run.passed and run.limit >= limit)
  expected: Ruling = if highest is none {
    :no_figure
  } else if limit > plan.room {
    :above_room(limit)
  } else if is_cut and is_too_low {
    :failed_at_most_or_above
  } else {
    :limit(limit, is_cut)
  }

  expect assessment.ruling == expected
  if expected is not :limit(_, _) {
    expect assessment.standings.all(standing => standing.stopped_by is none)
    return
  }

  for solution, standing in assessment.standings {
    own = log.filter(run => run.solution == solution)
    at_limit =
      List.filled_by(2, input => own.filter(run => (run.input, run.limit) == (input, limit)))
    if roles[solution] is :accept {
      expect at_limit.all(runs => runs.size >= 2)
        and own.all(run => run.passed or run.limit < limit)
    } else if standing.findings.verdict is :measured(_) {
      stopper = at_limit.find_where(runs => runs.size >= 2 and runs.all(run => not run.passed))
      expect standing.stopped_by == stopper
      expect at_limit[..stopper else 2].all(runs => runs.any(run => run.passed))
    } else {
      expect standing.stopped_by is none
    }
  }
}

test "the limit and who it stops are true of the runs" (fakes: Fakes, margin: u8, seed: u64) {
  check_against_log(fakes, policy_of(margin % 60), seed)
}

test "with --at-most, the limit and who it stops are true of the runs" (
  fakes: Fakes,
  margin: u8,
  at_most: AtMostMib,
  seed: u64,
) {
  check_against_log(fakes, policy_of(margin, at_most * mib), seed)
}

test "an --at-most that the limit fits changes no run" (fakes: Fakes, spare: Spread, seed: u64) {
  (assessment, log) = assess_and_log(fakes, policy_of(), seed)
  limit = if assessment.ruling is :limit(chosen, _) { chosen } else { room_and_margin_mib * mib }
  expect assess_and_log(fakes, policy_of(at_most: limit + spare * mib), seed) == (assessment, log)
}
