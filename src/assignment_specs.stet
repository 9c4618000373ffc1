// What the claims in assignment.stet mean. None of this is ever run.
part of assignment

// It's the lowest whole number of MiB that has the margin over every accepted figure.
spec fn is_figure_plus_margin(limit: Int, margin: Int, standings: [Standing]) -> Bool {
  limit % mib == 0
    and (every standing in standings {
      standing.role is :reject
        or (standing.findings.verdict is :measured(figure)
          and limit * 100 >= figure.limit * (100 + margin))
    })
    and any standing in standings {
      standing.role is :accept
        and standing.findings.verdict is :measured(figure)
        and (limit - mib) * 100 < figure.limit * (100 + margin)
    }
}

spec fn has_every_figure(standings: [Standing]) -> Bool {
  every standing in standings {
    standing.role is :reject or standing.findings.verdict is :measured(_)
  }
}

// It has the figure of each accepted solution, and no other.
spec fn are_accepted_figures(figures: [Figure], standings: [Standing]) -> Bool {
  (every standing in standings {
    standing.role is :reject
      or (standing.findings.verdict is :measured(figure) and figures.has(figure))
  })
    and every figure in figures {
      any standing in standings {
        standing.role is :accept and standing.findings.verdict == :measured(figure)
      }
    }
}

// It's the highest accepted figure plus the margin, and that's within any --at-most.
spec fn fits_uncut(limit: Int, policy: Policy, standings: [Standing]) -> Bool {
  is_figure_plus_margin(limit, policy.margin, standings)
    and if policy.at_most is some(at_most) { limit <= at_most.bytes }
}

// It's --at-most, and an accepted figure plus the margin is above that.
spec fn is_cut_to_fit(limit: Int, policy: Policy, standings: [Standing]) -> Bool {
  policy.at_most?.bytes == limit and has_every_figure(standings) and any standing in standings {
    standing.role is :accept
      and standing.findings.verdict is :measured(figure)
      and limit * 100 < figure.limit * (100 + policy.margin)
  }
}

spec fn has_failed_from(limit: Int, histories: [History]) -> Bool {
  any history in histories {
    any run in history.runs { run.limit >= limit and not run.passed() }
  }
}

// A limit can't be refused without cause either.
pub spec fn is_fair_ruling(
  ruling: Ruling,
  policy: Policy,
  room: Int,
  standings: [Standing],
) -> Bool {
  match ruling {
    :limit(limit, is_cut) => 0 < limit <= room
      and limit % mib == 0
      and if is_cut {
        is_cut_to_fit(limit, policy, standings)
      } else {
        fits_uncut(limit, policy, standings)
      }
    :above_room(limit) => limit > room
      and (fits_uncut(limit, policy, standings) or is_cut_to_fit(limit, policy, standings))
    :failed_at_most_or_above => policy.at_most is some(at_most)
      and has_every_figure(standings)
      and any standing in standings {
        standing.role is :accept and has_failed_from(at_most.bytes, standing.findings.histories)
      }
    :no_figure => any standing in standings {
      standing.role is :accept and standing.findings.verdict is not :measured(_)
    }
  }
}

// Every input passed repeatedly at exactly this limit, and never failed at it or above.
spec fn lets_through(limit: Int, plan: Plan, histories: [History]) -> Bool {
  every history in histories {
    history.runs.count(run => run.limit == limit and run.passed()) >= plan.repeats
      and every run in history.runs { run.passed() or run.limit < limit }
  }
}

spec fn has_passed_at(limit: Int, history: History) -> Bool {
  history.runs.any(run => run.limit == limit and run.passed())
}

// It failed at this limit repeatedly and every time, and passed with room after each failure.
spec fn is_starved(limit: Int, plan: Plan, history: History) -> Bool {
  not has_passed_at(limit, history)
    and history.runs.count(run => run.limit == limit and not run.passed()) >= plan.repeats
    and is_checked(history, plan.room)
}

// The input that's named stops the solution, and none before it does. If none is named, none does.
spec fn is_first_starved(stopped_by: Int?, limit: Int, plan: Plan, histories: [History]) -> Bool {
  match stopped_by {
    some(input) => 0 <= input < histories.size
      and is_starved(limit, plan, histories[input])
      and every earlier in 0..input { has_passed_at(limit, histories[earlier]) }
    none => every history in histories { has_passed_at(limit, history) }
  }
}

// What's known of a solution with a figure, once it has been tried at a limit.
spec fn was_tried(
  role: Role,
  failed_at: Int,
  limit: Int,
  plan: Plan,
  histories: [History],
) -> Bool {
  match role {
    :accept => failed_at >= limit or lets_through(limit, plan, histories)
    :reject => is_first_starved(first_without_pass(histories, limit), limit, plan, histories)
  }
}

spec fn is_settled(
  verdict: Verdict,
  role: Role,
  tried: Int?,
  plan: Plan,
  histories: [History],
) -> Bool {
  is_fair(verdict, plan, histories)
    and if verdict is :measured(figure) and tried is some(limit) {
      was_tried(role, figure.failed_at, limit, plan, histories)
    }
}

// The runs that were made of one solution on one input, in order.
spec fn runs_made(solution: Int, input: Int) -> [Run] {
  attempt_solution.calls.flat_map(call => {
    if call.result is some(trial) and trial.solution == solution and trial.input == input {
      [trial.run]
    } else {
      []
    }
  })
}

spec fn has_every_run_made(records: [List<History>]) -> Bool {
  every solution, histories in records {
    every input, history in histories { history.runs == runs_made(solution, input) }
  }
}
