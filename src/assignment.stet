// Finds one limit for a list of solutions. It starts no process itself. A solution is known by its
// position in the list.
import ./roster { Role }
import ./runs { History, Outcome, Run }
import ./search { Findings, Plan, Verdict }

const mib = 1 << 20

pub type Percent = Int where it >= 0, "must be 0 or more"

pub type Ruling =
  | limit(Int)
  | no_figure              // An accepted solution is broken or flaky.
  | above_room(mib: i128)  // A large margin can take it beyond an Int.

pub data Standing { role: Role, findings: Findings }

pub data Assessment { ruling: Ruling, standings: List<Standing> }

data Trial { solution: Int, input: Int, run: Run }

// Calls `try_input` with a solution, an input and a limit, one run after another.
pub fn assess<E>(
  plan: Plan,
  margin: Percent,
  roles: [Role],
  inputs: Size,
  try_input: fn(Int, Int, Int) -> Outcome fails E,
) -> Assessment {
  require inputs > 0 and roles.has(:accept)

  // Each solution's first run comes early, so that one that can't be started wastes little time.
  var records = List.filled(roles.size, List.filled(inputs, History {}))
  for solution in 0..roles.size {
    records[solution][0].runs.push(attempt(solution, 0, plan.room, try_input).run)
  }

  var standings = List<Standing>()
  for solution, role in roles {
    verdict = finish_search(plan, solution, edit records[solution], try_input)
    standings.push(Standing { role, findings: Findings { verdict, histories: records[solution] } })
  }

  Assessment { ruling: choose_limit(standings, margin, plan.room), standings }
}

fn finish_search<E>(
  plan: Plan,
  solution: Int,
  edit histories: List<History>,
  try_input: fn(Int, Int, Int) -> Outcome fails E,
) -> Verdict {
  loop {
    match search.next_step(plan, histories) {
      :run(input, limit) => {
        trial = attempt(solution, input, limit, try_input)
        histories[input].runs.push(trial.run)
      }
      :done(verdict) => return verdict
    }
  }
}

// Claims can't name the calls of a closure, so every run goes through here.
fn attempt<E>(
  solution: Int,
  input: Int,
  limit: Int,
  try_input: fn(Int, Int, Int) -> Outcome fails E,
) -> Trial {
  Trial { solution, input, run: Run { limit, outcome: try_input(solution, input, limit) } }
}

// The highest accepted figure plus the margin, rounded up to a whole MiB.
fn choose_limit(standings: [Standing], margin: Percent, room: Int) -> Ruling {
  var highest = 0
  for standing in standings {
    if standing.role is :reject { continue }
    :measured(figure) = standing.findings.verdict else return :no_figure
    highest = max(highest, figure.limit)
  }

  whole_mib = (i128(highest) * (i128(margin) + 100) + 100 * mib - 1) / (100 * mib)
  if whole_mib > room / mib { :above_room(whole_mib) } else { :limit(Int(whole_mib) * mib) }
}
