// Decides which run to make next, and what the runs so far mean. It starts no process itself.
// An input is known by its position in the list of histories.
import ./runs { History, Outcome, Run }

// Near a boundary, luck may explain a few passes. So the hungriest input, and any that wavers, has
// to pass this many times as often as the others.
const doubt_factor = 4

pub data Plan {
  room: Int,     // the limit that counts as plenty
  step: Int,     // the search moves by multiples of this
  repeats: Int,  // how many runs that agree are convincing
} where 0 < step <= room, repeats >= 2

pub type Verdict =
  | measured(Figure)
  | broken(input: Int)  // It failed every time with plenty of room.
  | flaky(input: Int)   // It both passed and failed with plenty of room.
  // It failed now and then at a limit that's far above any where it was seen to fail repeatedly.
  // That may be a rare bug, or a need for memory that varies.
  | erratic(input: Int, limit: Int)

pub data Figure {
  limit: Int,
  hungriest: Int,
  // The highest limit at which the hungriest input failed, or 0 if nothing ever failed.
  failed_at: Int,
  // It never passed at or below this. It's lower than `failed_at` if the boundary is fuzzy.
  always_failed_at: Int,
}

pub fn Figure.is_fuzzy(self) -> Bool { @always_failed_at < @failed_at }

pub data Findings { verdict: Verdict, histories: List<History> }

pub data Trial { input: Int, run: Run }

pub type Step = run(input: Int, limit: Int) | done(Verdict)

// What has to be true of the runs before a limit is given out.
spec fn is_safe(limit: Int, plan: Plan, histories: [History]) -> Bool {
  0 < limit <= plan.room and every history in histories {
    history.runs.count(run => run.limit == limit and run.passed()) >= plan.repeats
      and history.runs.count(run => run.limit == plan.room and run.passed()) >= plan.repeats
      and every run in history.runs { run.passed() or run.limit < limit }
  }
}

// The limit is no larger than it has to be.
spec fn is_tight(figure: Figure, plan: Plan, histories: [History]) -> Bool {
  0 <= figure.hungriest < histories.size
    and figure.limit - plan.step <= figure.failed_at < figure.limit
    and (figure.failed_at == 0 or any run in histories[figure.hungriest].runs {
      run.limit == figure.failed_at and not run.passed()
    })
}

// Nothing failed higher up than the hungriest input, and every input was tried where that one did.
spec fn is_hungriest(figure: Figure, histories: [History]) -> Bool {
  every history in histories {
    (figure.failed_at == 0 or history.runs.any(run => run.limit == figure.failed_at))
      and every run in history.runs { run.passed() or run.limit <= figure.failed_at }
  }
}

// It failed repeatedly at the lower edge, never passed there or below, and passed a step above.
spec fn is_lower_edge(edge: Int, plan: Plan, history: History) -> Bool {
  (edge == 0 or history.runs.count(run => run.limit == edge and not run.passed()) >= plan.repeats)
    and history.runs.any(run => run.passed() and run.limit <= edge + plan.step)
    and every run in history.runs { run.limit > edge or not run.passed() }
}

// It failed repeatedly at one limit that's at least half of this one.
spec fn starves_near(limit: Int, plan: Plan, history: History) -> Bool {
  any near in history.runs {
    near.limit >= limit / 2
      and history.runs.count(run => run.limit == near.limit and not run.passed()) >= plan.repeats
  }
}

// What has to be true of the hungriest input's runs before its boundary is shown.
spec fn is_true_boundary(figure: Figure, plan: Plan, history: History) -> Bool {
  passes_with_room = history.runs.count(run => run.limit == plan.room and run.passed())
  0 <= figure.always_failed_at <= figure.failed_at
    and is_lower_edge(figure.always_failed_at, plan, history)
    and figure.is_fuzzy() == history.runs.any(run => run.passed() and run.limit <= figure.failed_at)
    and (figure.failed_at == 0 or starves_near(figure.failed_at, plan, history))
    and history.runs.count(run => run.limit == figure.limit and run.passed()) >= 4 * plan.repeats
    and (not figure.is_fuzzy()
      or passes_with_room >= 4 * history.runs.count(run => not run.passed()))
}

// A failure with less than plenty of room only costs the figure if it wouldn't repeat in many
// tries, and the input could pass with about half as much. A fuzzy boundary isn't enough.
spec fn is_rare_crash(limit: Int, plan: Plan, history: History) -> Bool {
  history.runs.count(run => run.limit == limit) >= 4 * plan.repeats
    and not starves_near(limit, plan, history)
    and history.runs.any(run => run.passed() and run.limit <= limit / 2 + plan.step)
}

// After each failure, the same input passed with plenty of room.
pub spec fn is_checked(history: History, room: Int) -> Bool {
  every i, run in history.runs {
    run.passed() or any j in i + 1..history.runs.size {
      history.runs[j].limit == room and history.runs[j].passed()
    }
  }
}

// A verdict needs its evidence, and so a figure can't be refused without cause either.
pub spec fn is_fair(verdict: Verdict, plan: Plan, histories: [History]) -> Bool {
  match verdict {
    :measured(figure) => is_safe(figure.limit, plan, histories)
      and is_tight(figure, plan, histories)
      and is_hungriest(figure, histories)
      and is_true_boundary(figure, plan, histories[figure.hungriest])
      and every history in histories { is_checked(history, plan.room) }
    :broken(input) => 0 <= input < histories.size
      and histories[input].runs.count(run => run.limit == plan.room) >= plan.repeats
      and every run in histories[input].runs { run.limit != plan.room or not run.passed() }
    :flaky(input) => 0 <= input < histories.size
      and histories[input].runs.any(run => run.limit == plan.room and run.passed())
      and histories[input].runs.any(run => run.limit == plan.room and not run.passed())
    :erratic(input, limit) => 0 <= input < histories.size
      and histories[input].runs.any(run => run.limit == limit and not run.passed())
      and histories[input].runs.any(run => run.limit <= limit and run.passed())
      and is_rare_crash(limit, plan, histories[input])
      and every history in histories {
        history.runs.count(run => run.limit == plan.room and not run.passed()) == 0
      }
  }
}

pub spec fn is_within_room(histories: [History], room: Int) -> Bool {
  every history in histories {
    every run in history.runs { 0 < run.limit <= room }
  }
}

spec fn is_full_record(histories: [History]) -> Bool {
  every input, history in histories {
    history.runs == attempt.calls.flat_map(call => {
      if call.result is some(trial) and trial.input == input { [trial.run] } else { [] }
    })
  }
}

// Calls `try_input` with an input and a limit, one run after another, until there's a verdict.
pub fn measure<E>(
  plan: Plan,
  inputs: Size,
  try_input: fn(Int, Int) -> Outcome fails E,
) -> Findings {
  require inputs > 0
  claim if succeeds {
    result.histories.size == inputs and is_fair(result.verdict, plan, result.histories)
  }

  // A solution that failed even once with plenty of room never gets a figure.
  claim if succeeds and result.verdict is :measured(_) {
    every history in result.histories {
      every run in history.runs { run.limit < plan.room or run.passed() }
    }
  }

  // Each input's history is exactly the runs that were made of it, in order.
  claim if succeeds { is_full_record(result.histories) }
  claim before attempt(input, limit, _) { 0 <= input < inputs and 0 < limit <= plan.room }

  var histories = List.filled(inputs, History {})
  loop {
    invariant is_full_record(histories)

    match next_step(plan, histories) {
      :run(input, limit) => {
        trial = attempt(input, limit, try_input)
        histories[input].runs.push(trial.run)
      }
      :done(verdict) => return Findings { verdict, histories }
    }
  }
}

// Claims can't name the calls of a closure, so every run goes through here.
fn attempt<E>(input: Int, limit: Int, try_input: fn(Int, Int) -> Outcome fails E) -> Trial {
  claim if succeeds { result.input == input and result.run.limit == limit }

  Trial { input, run: Run { limit, outcome: try_input(input, limit) } }
}

// Each stage returns none once it has nothing more to ask. They all start again from the histories
// after every run, so a late surprise reopens whichever question it bears on.
pub fn next_step(plan: Plan, histories: [History]) -> Step {
  proved require histories.size > 0 and is_within_room(histories, plan.room)
  claim if result is :run(input, limit) { 0 <= input < histories.size and 0 < limit <= plan.room }
  claim if result is :done(verdict) { is_fair(verdict, plan, histories) }

  if judge_failure_with_room(plan, histories) is some(step) { return step }
  if input_to_run_with_room(plan, histories) is some(input) { return :run(input, plan.room) }

  hungriest = find_hungriest(histories)
  history = histories[hungriest]
  failed_at = history.highest_failure()
  limit = history.lowest_pass_above(failed_at, plan.room)
  if probe_upper_edge(plan, history, failed_at, limit) is some(probe) {
    return :run(hungriest, probe)
  }

  if input_to_try(histories, limit) is some(input) { return :run(input, limit) }
  if input_to_confirm(plan, histories, limit) is some(input) { return :run(input, limit) }
  if history.passes_at(limit) < doubt_factor * plan.repeats { return :run(hungriest, limit) }

  always_failed_at = history.highest_failure_below_passes(plan.room)
  if probe_lower_edge(plan, history, always_failed_at) is some(probe) {
    return :run(hungriest, probe)
  }

  if not is_failure_repeatable(plan, history, failed_at) {
    if history.runs_at(failed_at) < plan.runs_needed(history) { return :run(hungriest, failed_at) }
    return :done(:erratic(hungriest, failed_at))
  }

  // Others may need just as much, and then it would be misleading to name only one.
  if failed_at > 0 and histories.find_where(other => other.runs_at(failed_at) == 0) is some(input) {
    return :run(input, failed_at)
  }

  :done(:measured(Figure { limit, hungriest, failed_at, always_failed_at }))
}

// One failure with plenty of room ends the search. The runs after it only tell broken from flaky.
fn judge_failure_with_room(plan: Plan, histories: [History]) -> Step? {
  input = try histories.find_where(history => history.failures_at(plan.room) > 0)
  history = histories[input]
  if history.runs_at(plan.room) < plan.repeats { return :run(input, plan.room) }
  :done(if history.passes_at(plan.room) == 0 { :broken(input) } else { :flaky(input) })
}

// Each input runs with plenty of room before the search begins, and again after each failure. Once
// it wavers, an ordinary bug is a likelier cause, so each failure is weighed against several runs.
fn input_to_run_with_room(plan: Plan, histories: [History]) -> Int? {
  histories.find_where(history => history.has_unchecked_failure(plan.room))
    else input_to_confirm(plan, histories, plan.room)
    else histories.find_where(history => {
      failures = history.runs.count(run => not run.passed())
      history.wavers() and history.passes_at(plan.room) < doubt_factor * failures
    })
}

// Finds an input that has yet to pass at this limit. Each one that fails starts a new bisection,
// and inputs are often numbered from small to large, so they're taken in a scattered order.
fn input_to_try(histories: [History], limit: Int) -> Int? {
  inputs = List.filled_by(histories.size, input => input)
  inputs.filter(input => histories[input].passes_at(limit) == 0).max_by(scatter)
}

// Fibonacci hashing, which spreads any range of numbers evenly.
fn scatter(input: Int) -> u32 { u32.wrap(input) *% 0x9e37_79b9 }

// Finds an input that hasn't passed often enough at this limit. Every input gets one run before any
// gets the rest, so that one that always fails is found early.
fn input_to_confirm(plan: Plan, histories: [History], limit: Int) -> Int? {
  histories.find_where(history => history.passes_at(limit) == 0)
    else histories.find_where(history => history.passes_at(limit) < plan.runs_needed(history))
}

// Only this input is bisected. If another fails at its limit, that one takes over from there. Until
// one has failed, the best guess is the one that took the most address space.
fn find_hungriest(histories: [History]) -> Int {
  claim 0 <= result < histories.size
  claim every history in histories {
    history.highest_failure() <= histories[result].highest_failure()
  }

  histories.find_max_by(history => (history.highest_failure(), history.first_address_space()))
    else panic("there is an input")
}

// Closes in on the lowest limit where it always passes. An input that wavers has to earn each upper
// bound first, or lucky passes would lead the search into the fuzzy range.
fn probe_upper_edge(plan: Plan, history: History, failed_at: Int, limit: Int) -> Int? {
  if history.wavers() and history.passes_at(limit) < plan.runs_needed(history) { return limit }
  plan.halfway(failed_at, limit)
}

// Closes in on the highest limit where it always fails.
fn probe_lower_edge(plan: Plan, history: History, always_failed_at: Int) -> Int? {
  if always_failed_at > 0 and history.runs_at(always_failed_at) < plan.repeats {
    return always_failed_at
  }

  plan.halfway(always_failed_at, history.lowest_pass_above(0, plan.room))
}

// Starving happens again at about the same limit, and a rare bug that struck there doesn't. The
// failures have to be at a single limit, or a long search would collect enough of them by chance.
fn is_failure_repeatable(plan: Plan, history: History, failed_at: Int) -> Bool {
  failed_at == 0 or history.runs.any(run => {
    run.limit >= failed_at / 2 and history.failures_at(run.limit) >= plan.repeats
  })
}

fn Plan.runs_needed(self, history: History) -> Int {
  if history.wavers() { doubt_factor * @repeats } else { @repeats }
}

// Returns a limit to try between two others, unless they're within a step of each other.
fn Plan.halfway(self, low: Int, high: Int) -> Int? {
  claim if result is some(limit) { low < limit < high } else { high - low <= @step }

  if high - low <= @step { return none }
  low + max((high - low) / @step / 2, 1) * @step
}
