// Finds one limit for a list of solutions. It starts no process itself. A solution is known by its
// position in the list.
import ./roster { Role }
import ./runs { History, Outcome, Run }
import ./search { Findings, Plan, Step, Verdict }

const mib = 1 << 20

pub type Percent = Int where it >= 0, "must be 0 or more"

pub type Ruling =
  | limit(Int)
  | no_figure              // An accepted solution is broken or flaky.
  | above_room(mib: i128)  // A large margin can take it beyond an Int.

pub data Standing {
  role: Role,
  findings: Findings,
  stopped_by: Int?,  // the first input that stops a rejected solution at the limit
}

pub data Assessment { ruling: Ruling, standings: List<Standing> }

pub fn Assessment.is_success(self) -> Bool {
  @ruling is :limit(_)
    and @standings.all(standing => standing.role is :accept or standing.stopped_by is not none)
}

data Trial { solution: Int, input: Int, run: Run }

// Calls `try_input` with a solution, an input and a limit, one run after another.
pub fn assess<E>(
  plan: Plan,
  margin: Percent,
  roles: [Role],
  inputs: Size,
  try_input: fn(Int, Int, Int) -> Outcome fails E,
) -> Assessment {
  require inputs > 0 and roles.has(:accept)

  // Each solution's first run comes early, so that one that can't be started wastes little time.
  var records = List.filled(roles.size, List.filled(inputs, History {}))
  for solution in 0..roles.size {
    records[solution][0].runs.push(attempt(solution, 0, plan.room, try_input).run)
  }

  // The first round only measures. Each later one tries the limit that came of the one before, and
  // a failure there can raise an accepted figure, and so the limit.
  var tried: Int? = none
  loop {
    var standings = List<Standing>()
    for solution, role in roles {
      verdict = finish_round(plan, solution, role, tried, edit records[solution], try_input)
      findings = Findings { verdict, histories: records[solution] }
      standings.push(Standing { role, findings, stopped_by: none })
    }

    ruling = choose_limit(standings, margin, plan.room)
    :limit(limit) = ruling else return Assessment { ruling, standings }
    if tried == limit {
      return Assessment { ruling, standings: standings.map(standing => standing.judged_at(limit)) }
    }

    tried = limit
  }
}

// Runs one solution until its search has a verdict, and it has been tried at the limit, if any.
fn finish_round<E>(
  plan: Plan,
  solution: Int,
  role: Role,
  tried: Int?,
  edit histories: List<History>,
  try_input: fn(Int, Int, Int) -> Outcome fails E,
) -> Verdict {
  loop {
    match next_step(plan, role, tried, histories) {
      :run(input, limit) => {
        trial = attempt(solution, input, limit, try_input)
        histories[input].runs.push(trial.run)
      }
      :done(verdict) => return verdict
    }
  }
}

// Claims can't name the calls of a closure, so every run goes through here.
fn attempt<E>(
  solution: Int,
  input: Int,
  limit: Int,
  try_input: fn(Int, Int, Int) -> Outcome fails E,
) -> Trial {
  Trial { solution, input, run: Run { limit, outcome: try_input(solution, input, limit) } }
}

// The search goes first, so a run at the limit is followed up like any other of its runs.
fn next_step(plan: Plan, role: Role, tried: Int?, histories: [History]) -> Step {
  step = search.next_step(plan, histories)
  :done(:measured(figure)) = step else return step
  limit = tried else return step
  needs_a_run = match role {
    :accept if figure.limit > limit => none  // It has failed there, so the limit has to rise.
    :accept => input_to_confirm(plan, histories, limit)
    :reject => input_to_starve(plan, histories, limit)
  }

  if needs_a_run is some(input) { :run(input, limit) } else { step }
}

fn input_to_confirm(plan: Plan, histories: [History], limit: Int) -> Int? {
  histories.find_where(history => history.passes_at(limit) < plan.repeats)
}

fn input_to_starve(plan: Plan, histories: [History], limit: Int) -> Int? {
  input = try first_without_pass(histories, limit)
  if histories[input].failures_at(limit) < plan.repeats { input } else { none }
}

// One pass shows that an input doesn't stop the solution.
fn first_without_pass(histories: [History], limit: Int) -> Int? {
  histories.find_where(history => history.passes_at(limit) == 0)
}

// The solution has to have finished its round at this limit.
fn Standing.judged_at(self, limit: Int) -> Standing {
  if @role is :accept or @findings.verdict is not :measured(_) { return self }
  Standing { ..self, stopped_by: first_without_pass(@findings.histories, limit) }
}

// The highest accepted figure plus the margin, rounded up to a whole MiB.
fn choose_limit(standings: [Standing], margin: Percent, room: Int) -> Ruling {
  var highest = 0
  for standing in standings {
    if standing.role is :reject { continue }
    :measured(figure) = standing.findings.verdict else return :no_figure
    highest = max(highest, figure.limit)
  }

  whole_mib = (i128(highest) * (i128(margin) + 100) + 100 * mib - 1) / (100 * mib)
  if whole_mib > room / mib { :above_room(whole_mib) } else { :limit(Int(whole_mib) * mib) }
}
