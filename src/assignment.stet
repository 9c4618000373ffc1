// Finds one limit for a list of solutions. It starts no process itself. A solution is known by its
// position in the list.
part assignment_specs

import ./roster { Role }
import ./runs { History, Outcome, Run }
import ./search { Figure, Findings, Plan, Step, Verdict, is_checked, is_fair, is_within_room }
import ./sizes { WholeMib, mib }

pub type Percent = Int where it >= 0, "must be 0 or more"

// How the teacher wants a limit made from the accepted figures.
pub data Policy {
  margin: Percent,
  at_most: WholeMib?,  // the highest limit that her judge will take
}

pub type Ruling =
  | limit(bytes: Int, is_cut: Bool)  // It's cut if the whole margin would take it above --at-most.
  | failed_at_most_or_above          // An accepted solution failed at --at-most or above.
  | no_figure                        // An accepted solution is broken or flaky.
  | above_room(bytes: i128)          // A large margin can take it beyond an Int.

pub data Standing {
  role: Role,
  findings: Findings,
  stopped_by: Int?,  // the first input that stops a rejected solution at the limit
}

pub data Assessment { ruling: Ruling, standings: List<Standing> }

pub fn Assessment.is_success(self) -> Bool {
  @ruling is :limit(_, _)
    and @standings.all(standing => standing.role is :accept or standing.stopped_by is not none)
}

pub data SolutionTrial { solution: Int, input: Int, run: Run }

// Calls `try_input` with a solution, an input and a limit, one run after another.
pub fn assess<E>(
  plan: Plan,
  policy: Policy,
  roles: [Role],
  inputs: Size,
  try_input: fn(Int, Int, Int) -> Outcome fails E,
) -> Assessment {
  require inputs > 0 and roles.has(:accept)

  // Every solution is measured by the rules for one, over all of its runs.
  claim if succeeds {
    result.standings.size == roles.size and every solution, standing in result.standings {
      standing.role == roles[solution]
        and standing.findings.histories.size == inputs
        and is_fair(standing.findings.verdict, plan, standing.findings.histories)
    }
  }

  claim if succeeds {
    is_fair_ruling(result.ruling, policy, plan.room, result.standings)
  }

  // The judge will take the limit.
  claim if succeeds and result.ruling is :limit(limit, _) and policy.at_most is some(at_most) {
    limit <= at_most.bytes
  }

  // However the limit was chosen, it was seen to let every accepted solution through.
  claim if succeeds and result.ruling is :limit(limit, _) {
    every standing in result.standings {
      standing.role is :reject or lets_through(limit, plan, standing.findings.histories)
    }
  }

  // A solution is called stopped just if it's a rejected one, and memory stopped it at the limit.
  claim if succeeds {
    every standing in result.standings {
      if result.ruling is :limit(limit, _)
          and standing.role is :reject
          and standing.findings.verdict is :measured(_) {
        is_first_starved(standing.stopped_by, limit, plan, standing.findings.histories)
      } else {
        standing.stopped_by is none
      }
    }
  }

  // Each solution's history of each input is exactly the runs that were made of it, in order.
  claim if succeeds {
    every solution, standing in result.standings {
      every input, history in standing.findings.histories {
        history.runs == runs_made(solution, input)
      }
    }
  }

  claim every attempt_solution returned trial {
    0 <= trial.solution < roles.size and 0 <= trial.input < inputs
  }

  claim before attempt_solution(solution, input, limit, _) {
    0 <= solution < roles.size and 0 <= input < inputs and 0 < limit <= plan.room
  }

  // Each solution's first run comes early, so that one that can't be started wastes little time.
  var records = List.filled(roles.size, List.filled(inputs, History {}))
  for solution in 0..roles.size {
    invariant has_every_run_made(records)

    records[solution][0].runs.push(attempt_solution(solution, 0, plan.room, try_input).run)
  }

  // The first round only measures. Each later one tries the limit that came of the one before, and
  // a failure there can raise an accepted figure, and so the limit.
  var tried: Int? = none
  loop {
    invariant has_every_run_made(records)

    var standings = List<Standing>()
    for solution, role in roles {
      invariant has_every_run_made(records)
      invariant standings.size == solution and every done, standing in standings {
        standing.role == roles[done]
          and standing.stopped_by is none
          and standing.findings.histories == records[done]
          and is_settled(
            standing.findings.verdict, standing.role, tried, plan, standing.findings.histories,
          )
      }

      verdict = finish_round(plan, solution, role, tried, edit records[solution], try_input)
      findings = Findings { verdict, histories: records[solution] }
      standings.push(Standing { role, findings, stopped_by: none })
    }

    ruling = choose_limit(standings, policy, plan.room)
    :limit(limit, _) = ruling else return Assessment { ruling, standings }
    if tried == limit {
      return Assessment { ruling, standings: standings.map(standing => standing.judged_at(limit)) }
    }

    tried = limit
  }
}

// Runs one solution until its search has a verdict, and it has been tried at the limit, if any.
fn finish_round<E>(
  plan: Plan,
  solution: Int,
  role: Role,
  tried: Int?,
  edit histories: List<History>,
  try_input: fn(Int, Int, Int) -> Outcome fails E,
) -> Verdict {
  proved require histories.size > 0 and is_within_room(histories, plan.room)
  proved require if tried is some(limit) { 0 < limit <= plan.room }
  claim histories.size == old histories.size and is_within_room(histories, plan.room)
  claim if succeeds { is_settled(result, role, tried, plan, histories) }
  claim if succeeds {
    every input, history in histories {
      history.runs == (old histories)[input].runs + runs_made(solution, input)
    }
  }

  claim every attempt_solution returned trial {
    trial.solution == solution and 0 <= trial.input < histories.size
  }

  claim before attempt_solution(which, input, limit, _) {
    which == solution and 0 <= input < old histories.size and 0 < limit <= plan.room
  }

  loop {
    invariant every input, history in histories {
      history.runs == (old histories)[input].runs + runs_made(solution, input)
    }

    match next_step_in_round(plan, role, tried, histories) {
      :run(input, limit) => {
        trial = attempt_solution(solution, input, limit, try_input)
        histories[input].runs.push(trial.run)
      }
      :done(verdict) => return verdict
    }
  }
}

// Claims can't name the calls of a closure, so every run goes through here.
fn attempt_solution<E>(
  solution: Int,
  input: Int,
  limit: Int,
  try_input: fn(Int, Int, Int) -> Outcome fails E,
) -> SolutionTrial {
  claim if succeeds {
    (result.solution, result.input, result.run.limit) == (solution, input, limit)
  }

  SolutionTrial { solution, input, run: Run { limit, outcome: try_input(solution, input, limit) } }
}

// The search goes first, so a run at the limit is followed up like any other of its runs.
fn next_step_in_round(plan: Plan, role: Role, tried: Int?, histories: [History]) -> Step {
  proved require histories.size > 0 and is_within_room(histories, plan.room)
  proved require if tried is some(limit) { 0 < limit <= plan.room }
  claim if result is :run(input, limit) { 0 <= input < histories.size and 0 < limit <= plan.room }
  claim if result is :done(verdict) { is_settled(verdict, role, tried, plan, histories) }

  step = search.next_step(plan, histories)
  :done(:measured(figure)) = step else return step
  limit = tried else return step
  needs_a_run = match role {
    :accept if figure.failed_at >= limit => none  // The limit has to rise, or be withdrawn.
    :accept => first_short_of_repeats(plan, histories, limit)
    :reject => input_to_starve(plan, histories, limit)
  }

  if needs_a_run is some(input) { :run(input, limit) } else { step }
}

fn first_short_of_repeats(plan: Plan, histories: [History], limit: Int) -> Int? {
  histories.find_where(history => history.passes_at(limit) < plan.repeats)
}

fn input_to_starve(plan: Plan, histories: [History], limit: Int) -> Int? {
  input = try first_without_pass(histories, limit)
  if histories[input].failures_at(limit) < plan.repeats { input } else { none }
}

// One pass shows that an input doesn't stop the solution.
fn first_without_pass(histories: [History], limit: Int) -> Int? {
  histories.find_where(history => history.passes_at(limit) == 0)
}

// The solution has to have finished its round at this limit.
fn Standing.judged_at(self, limit: Int) -> Standing {
  if @role is :accept or @findings.verdict is not :measured(_) { return self }
  Standing { ..self, stopped_by: first_without_pass(@findings.histories, limit) }
}

// The highest accepted figure plus the margin, rounded up to a whole MiB and cut to --at-most.
fn choose_limit(standings: [Standing], policy: Policy, room: Int) -> Ruling {
  proved require standings.any(standing => standing.role is :accept)
  proved require every standing in standings {
    if standing.findings.verdict is :measured(figure) {
      0 <= figure.failed_at < figure.limit
        and (figure.failed_at == 0
          or has_failed_from(figure.failed_at, standing.findings.histories))
    }
  }

  claim is_fair_ruling(result, policy, room, standings)
  claim if result is :limit(limit, _) {
    every standing in standings {
      standing.role is :reject
        or (standing.findings.verdict is :measured(figure) and figure.failed_at < limit)
    }
  }

  figures = accepted_figures(standings) else return :no_figure
  highest = figures.map(figure => figure.limit).max() else panic("a solution is accepted")
  uncut = add_margin(highest, policy.margin)
  if policy.at_most is some(at_most) and uncut > at_most.bytes {
    // Only a failure rules out the cut. A figure can be up to a step more than a solution needs.
    if figures.any(figure => figure.failed_at >= at_most.bytes) { return :failed_at_most_or_above }
    return limit_within_room(at_most.bytes, room, is_cut: true)
  }

  limit_within_room(uncut, room, is_cut: false)
}

// Returns none if any accepted solution has no figure.
fn accepted_figures(standings: [Standing]) -> List<Figure>? {
  claim (result is not none) == has_every_figure(standings)
  claim if result is some(found) { are_accepted_figures(found, standings) }

  var figures = List<Figure>()
  for standing in standings {
    if standing.role is :reject { continue }
    :measured(figure) = standing.findings.verdict else return none
    figures.push(figure)
  }

  figures
}

// Adds the margin, and rounds up to a whole MiB. It counts in hundredths of a byte until then, so
// that the margin is exact.
fn add_margin(bytes: Int, margin: Percent) -> i128 {
  hundredths = i128(bytes) * (100 + i128(margin))
  whole_mib = divide_rounding_up(hundredths, 100 * mib)
  whole_mib * mib
}

// An i128 has no `ceil_div`.
fn divide_rounding_up(amount: i128, unit: i128) -> i128 { (amount + unit - 1) / unit }

fn limit_within_room(limit: i128, room: Int, is_cut: Bool) -> Ruling {
  if limit > room { :above_room(limit) } else { :limit(Int(limit), is_cut) }
}
