// Words the findings for the teacher.
import printf
import unicode
import unix
import ./assignment { Assessment, Ruling, Standing }
import ./runs { Exit, History, Memory, Outcome }
import ./search { Figure, Findings, Plan }
import ./sizes { format_limit, format_limit_briefly, format_usage, kib, mib }

// `names` has the name of each input.
pub fn render(findings: Findings, plan: Plan, names: [Text]) -> Text {
  histories = findings.histories
  room = format_limit(plan.room)
  lines: List<Text?> = match findings.verdict {
    :measured(figure) => return render_figure(figure, plan, histories, names)
    :broken(input) => [
      "Broken: {names[input]} fails with plenty of room, so there's no memory figure.",
      "At {room} it {describe_failures(histories[input], plan.room)}.",
      advice_for(latest_failure(histories[input], plan.room).exit),
      "If it may really need more than {room} of address space, raise --room.",
    ]
    :flaky(input) => [
      "Flaky: {names[input]} sometimes fails with plenty of room, so there's no memory figure.",
      "At {room} it {describe_failures(histories[input], plan.room)}.",
      advice_for(latest_failure(histories[input], plan.room).exit),
    ]
    // With a large step, the search may not have been able to try anything that low.
    :erratic(input, limit) if histories[input].lowest_pass_above(0, plan.room) > limit / 2 => [
      "Flaky: {names[input]} fails now and then, so there's no memory figure.",
      "At {format_limit(limit)} it {describe_failures(histories[input], limit)}.",
      "It wasn't seen to pass with half of that, so memory may be the cause. Try a smaller --step.",
    ]
    :erratic(input, limit) => [
      "Flaky: {names[input]} sometimes fails with room to spare, so there's no memory figure.",
      "At {format_limit(limit)} it {describe_failures(histories[input], limit)}.",
      "It never failed with plenty of room. The cause may be a rare bug, or a need for memory that varies.",
    ]
  }

  join_lines(lines.filter_map(line => line))
}

// `solutions` and `inputs` have the name of each.
pub fn render_assessment(
  assessment: Assessment,
  plan: Plan,
  solutions: [Text],
  inputs: [Text],
) -> Text {
  var lines = List<Text>()
  for solution, standing in assessment.standings {
    role = if standing.role is :accept { "accepted" } else { "rejected" }
    heading = "{solutions[solution]}: {role}"
    if standing.findings.verdict is :measured(figure) {
      effect = describe_effect(assessment.ruling, standing, inputs)
      lines.push("{heading}, needs {format_limit_briefly(figure.limit)}{effect}")
    } else {
      lines.push("{heading}, no figure")
      for line in render(standing.findings, plan, inputs).lines() { lines.push("  {line}") }
    }
  }

  if assessment.ruling is :limit(_, true) { lines.push("The margin was cut to fit --at-most.") }
  lines.push(describe_ruling(assessment.ruling))
  join_lines(lines)
}

fn describe_effect(ruling: Ruling, standing: Standing, inputs: [Text]) -> Text {
  if standing.role is :accept or ruling is not :limit(_, _) { return "" }
  if standing.stopped_by is some(input) { ", stopped by {inputs[input]}" } else { ", not stopped" }
}

fn describe_ruling(ruling: Ruling) -> Text {
  match ruling {
    :limit(limit, _) => "Limit to set: {limit / mib} MiB (ulimit -v {limit / kib})"
    :no_figure => "No limit: an accepted solution has no figure."
    :failed_at_most_or_above => "No limit: an accepted solution failed at --at-most or above."
    :above_room(limit) => "No limit: {limit / mib} MiB would be above --room."
  }
}

// A run that has plenty of address space may still be short of time or stack.
fn advice_for(exit: Exit) -> Text? {
  match exit {
    :timed_out => "If it may really need more time, raise --timeout."
    :killed(signal) if signal == unix.SignalKind.segv.number =>
      "If it recurses deeply, it may have run out of stack. Raise that with ulimit -s."
    :killed(_) | :exited(_) => none
  }
}

// One line, for following a search as it goes.
pub fn describe_run(name: Str, limit: Int, outcome: Outcome) -> Text {
  usage = "{format_time(outcome.time)}, resident {format_resident([outcome.memory])}"
  printf.replace_control_chars(
    "{name} at {format_limit(limit)}: {describe_outcome(outcome)}, {usage}"
  )
}

fn render_figure(figure: Figure, plan: Plan, histories: [History], names: [Text]) -> Text {
  limit = figure.limit
  var lines: List<Text> = [
    "Smallest limit:   {format_limit_briefly(limit)} (ulimit -v {limit / kib})",
  ]
  lines.push(
    if figure.failed_at == 0 {
      "Hungriest input:  not known, since none failed. Try a smaller --step."
    } else {
      "Hungriest input:  {names[figure.hungriest]}{describe_ties(figure, histories)}"
    }
  )

  if figure.is_fuzzy() and histories.size >= 2 {
    lines.push("  The boundary is fuzzy, so another input may need as much.")
  }

  lines.append(describe_memory(histories.flat_map(history => memory_at(history, limit))))
  if figure.failed_at > 0 {
    lines.append(describe_boundary(figure, plan, histories[figure.hungriest]))
  }

  if limit > plan.room / 2 {
    lines.append(["", "The roomy runs had less than twice this limit. Raise --room to be sure."])
  }

  "{join_lines(lines)}\n{input_table(figure, plan, histories, names)}"
}

fn describe_ties(figure: Figure, histories: [History]) -> Text {
  others = histories.count(history => history.failures_at(figure.failed_at) > 0) - 1
  if others == 0 { "" } else { " (tied with {others.with_noun("other", "others")})" }
}

fn describe_memory(runs: [Memory]) -> List<Text> {
  var lines: List<Text> = ["Resident memory:  {format_resident(runs)}"]
  if runs.max_by(run => run.resident_together) is some(run) and run.processes > 1 {
    together = format_usage(run.resident_together)
    lines.push(
      "  That's its largest process. It ran up to {run.processes} at once, with up to {together} seen in all."
    )
    lines.push("  The limit applies to each process separately.")
  }

  lines
}

fn format_resident(runs: [Memory]) -> Text {
  largest = runs.max_by(run => run.resident) else panic("every input ran at the limit")
  if largest.resident == 0 { return "not seen" }
  "{if largest.has_final_peak { "" } else { "at least " }}{format_usage(largest.resident)}"
}

fn memory_at(history: History, limit: Int) -> List<Memory> {
  history.runs.filter(run => run.limit == limit).map(run => run.outcome.memory)
}

fn describe_boundary(figure: Figure, plan: Plan, history: History) -> List<Text> {
  var lines: List<Text> = [
    if figure.is_fuzzy() {
      width = format_limit(figure.failed_at - figure.always_failed_at)
      "Boundary:         fuzzy. For {width} below the limit it may pass or fail, so leave a margin."
    } else {
      "Boundary:         sharp"
    },
  ]

  var limits: List<Int> = [plan.room, figure.limit, figure.failed_at, figure.always_failed_at]
  limits.dedup()
  for limit in limits {
    if limit > 0 {
      lines.push("  at {format_limit(limit)} it {describe_runs(history, limit)}")
    }
  }

  lines
}

fn input_table(figure: Figure, plan: Plan, histories: [History], names: [Text]) -> Text {
  limit = figure.limit
  var rows: List<List<Text>> = [
    ["input", "passes", "resident", "slowest", "with room", "a step lower"],
  ]
  for input, history in histories {
    rows.push([
      names[input],
      "{history.passes_at(limit)}",
      format_resident(memory_at(history, limit)),
      format_time(slowest_at(history, limit)),
      format_time(slowest_at(history, plan.room)),
      summarize_runs(history, figure.failed_at),
    ])
  }

  "At the limit:\n{unicode.format_table(rows, [:left, :right, :right, :right, :right])}"
}

fn summarize_runs(history: History, limit: Int) -> Text {
  if history.failures_at(limit) > 0 { return "failed" }
  if history.passes_at(limit) > 0 { "passed" } else { "not tried" }
}

fn slowest_at(history: History, limit: Int) -> Duration {
  times = history.runs.filter(run => run.limit == limit).map(run => run.outcome.time)
  times.max() else panic("every input ran at the limit, and with room")
}

fn format_time(time: Duration) -> Text { "{time.float_seconds().to_fixed(3)}s" }

fn describe_runs(history: History, limit: Int) -> Text {
  if history.failures_at(limit) > 0 { return describe_failures(history, limit) }
  "passed {history.passes_at(limit)} of {history.runs_at(limit)} runs"
}

fn describe_failures(history: History, limit: Int) -> Text {
  count = "{history.failures_at(limit)} of {history.runs_at(limit)} runs"
  "failed {count}: {describe_outcome(latest_failure(history, limit))}"
}

fn latest_failure(history: History, limit: Int) -> Outcome {
  latest = history.runs.last_where(run => run.limit == limit and not run.passed())
    else panic("it failed at this limit")
  latest.outcome
}

fn describe_outcome(outcome: Outcome) -> Text {
  ending: Text = match outcome.exit {
    :exited(0) if outcome.is_answer_right => return "passed"
    :exited(0) => "wrong answer"
    :exited(code) => "exit code {code}"
    :killed(signal) => "killed by {signal_name(signal)}"
    :timed_out => "ran out of time"
  }

  if outcome.errors.is_empty() { ending } else { "{ending} (\"{outcome.errors}\")" }
}

fn signal_name(number: Int) -> Text {
  signal = unix.SignalKind.of_number(number) else return "signal {number}"
  "SIG{signal.name.upper_ascii()}"
}

// What a solution wrote mustn't be able to control the terminal.
fn join_lines(lines: [Text]) -> Text {
  lines.map(line => "{printf.replace_control_chars(line)}\n").join("")
}
