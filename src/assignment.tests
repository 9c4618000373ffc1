const usual = Plan { room: 4096 * mib, step: 64 << 10, repeats: 5 }

fn outcome_of(passes: Bool) -> Outcome {
  Outcome { exit: if passes { :exited(0) } else { :killed(6) }, is_answer_right: passes }
}

// Assesses solutions that pass whenever `passes` says so, given the solution, input and limit.
fn assess_fakes(roles: [Role], inputs: Size, passes: fn(Int, Int, Int) -> Bool) -> Assessment {
  assess(usual, 25, roles, inputs, (solution, input, limit) => {
    outcome_of(passes(solution, input, limit))
  })
}

fn ruling_for(need: Int, margin: Percent, room: Int) -> Ruling {
  plan = Plan { ..usual, room }
  assess(plan, margin, [:accept], 1, (_, _, limit) => outcome_of(limit >= need)).ruling
}

fn Assessment.figures(self) -> List<Int?> {
  @standings.map(standing => {
    :measured(figure) = standing.findings.verdict else return none
    figure.limit
  })
}

test "the limit comes from the highest accepted figure" {
  needs = [8 * mib, 40 * mib, 20 * mib, 12 * mib]
  assessment = assess_fakes([:accept, :reject, :accept, :accept], 2, (solution, _, limit) => {
    limit >= needs[solution]
  })

  expect assessment.figures() == [8 * mib, 40 * mib, 20 * mib, 12 * mib]
  expect assessment.ruling == :limit(25 * mib)
}

// The margin is added to the exact figure, and the sum is rounded up.
expect ruling_for(20 * mib, 0, usual.room) == :limit(20 * mib)
expect ruling_for(20 * mib + 1, 0, usual.room) == :limit(21 * mib)
expect ruling_for(20 * mib + 1, 10, usual.room) == :limit(23 * mib)
expect ruling_for(1, 25, usual.room) == :limit(mib)
expect ruling_for(mib + 1, 88, usual.room) == :limit(2 * mib)

// The limit may be as high as the room, and no higher.
expect ruling_for(20 * mib, 25, 25 * mib) == :limit(25 * mib)
expect ruling_for(20 * mib, 25, 25 * mib - 4096) == :above_room(25)

expect ruling_for(200 * mib, Int.max_value(), usual.room)
  == :above_room(2 * i128(Int.max_value()) + 200)

test "the others are still measured after a broken one, and only an accepted one costs the limit" {
  role = each(Role.all)
  assessment =
    assess_fakes([role, :accept], 2, (solution, _, limit) => { solution == 1 and limit >= 8 * mib })

  expect assessment.standings[0].findings.verdict == :broken(0)
  expect assessment.figures() == [none, 8 * mib]
  expect assessment.ruling == if role is :accept { :no_figure } else { :limit(10 * mib) }
}

test "a missing figure is the reason, even if the limit would be above the room too" {
  broken = each(0, 1)
  assessment = assess_fakes([:accept, :accept], 1, (solution, _, limit) => {
    solution != broken and limit >= 4000 * mib
  })

  expect assessment.ruling == :no_figure
}

test "every solution has run before any is short of room" {
  var started = Set<Int>()
  _ = assess_fakes([:accept, :reject, :reject], 2, (solution, _, limit) => {
    expect limit == usual.room or started.size == 3
    started.add(solution)
    limit >= 8 * mib
  })
}

test "a solution's search is the one that it would have alone" (results: List<Bool>) {
  var seen = 0, seen_alone = 0
  in_list = assess_fakes([:accept, :reject], 2, (solution, _, limit) => {
    if solution == 0 { return false }
    seen += 1
    limit >= 9 * mib and (results.get(seen / 4) else true)
  })

  alone = search.measure(usual, 2, (_, limit) => {
    seen_alone += 1
    outcome_of(limit >= 9 * mib and (results.get(seen_alone / 4) else true))
  })

  expect in_list.standings[1].findings == alone
}
