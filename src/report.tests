import random
import settings
import ./helpers { Appetite, Gap, Mib, Tried, policy_of, usual }
import ./roster { Role }
import ./sizes { gib }

const memory = Memory { resident: 18 * mib, processes: 1, has_final_peak: true }
const passing = Outcome { exit: :exited(0), is_answer_right: true, time: 250ms, memory }
const brief = Outcome { ..passing, memory: Memory { resident: 300 * kib, processes: 1 } }
const aborting = Outcome { exit: :killed(6), is_answer_right: false, errors: "bad_alloc" }
const more_time = "If it may really need more time, raise --timeout."
const more_stack = "If it recurses deeply, it may have run out of stack. Raise that with ulimit -s."
const luck_warning = "  The boundary is fuzzy, so another input may need as much."

const bug_or_memory = "It never failed with plenty of room. "
  + "The cause may be a rare bug, or a need for memory that varies."

// Reports on a solution that always passes small.in, and does as `big` says with big.in.
fn report_on(big: fn(Int) -> Outcome) -> Text {
  findings = search.measure(usual, 2, (input, limit) => {
    if input == 1 { big(limit) } else if limit >= mib { brief } else { aborting }
  })

  render(findings, usual, ["small.in", "big.in"])
}

test "a sharp boundary's report has the figure, the runs around it and a row for each input" {
  expect report_on(limit => if limit >= 20 * mib { passing } else { aborting }) == """
    Smallest limit:   20.0 MiB (ulimit -v 20480)
    Hungriest input:  big.in
    Resident memory:  18.0 MiB
    Boundary:         sharp
      at 4 GiB it passed 13 of 13 runs
      at 20 MiB it passed 20 of 20 runs
      at 20416 KiB it failed 5 of 5 runs: killed by SIGABRT ("bad_alloc")

    At the limit:
    input     passes            resident  slowest  with room  a step lower
    small.in       5  at least 300.0 KiB   0.250s     0.250s  passed
    big.in        20            18.0 MiB   0.250s     0.250s  failed

    """
}

test "the limit isn't rounded down to one where it fails" {
  report = report_on(limit => if limit >= 4544 * kib { passing } else { aborting })
  expect report.lines()[0] == "Smallest limit:   4.5 MiB (ulimit -v 4544)"
}

type Pages = Int where 1 <= it <= 4096
type Doublings = Int where 0 <= it <= 28

test "the limit as it's shown is enough, and wastes little" (pages: Pages, scale: Doublings) {
  need = (pages * 4096) << scale
  exact = Plan { room: 1 << 53, step: 4096, repeats: 2 }
  findings = search.measure(exact, 1, (_, limit) => if limit >= need { passing } else { aborting })
  headline = render(findings, exact, ["a.in"]).lines()[0].trim_prefix("Smallest limit:")
  (size, ulimit) = headline.cut_text(" (ulimit -v ")
  expect ulimit == "{need >> 10})"

  shown = settings.SizeBase.binary.parse_size(size.trim()) else panic("it's a size")
  expect need <= shown <= need + mib / 10
}

test "inputs that need the same are called a tie" {
  report = report_on(limit => if limit >= mib { passing } else { aborting })
  expect report.contains("Hungriest input:  small.in (tied with 1 other)\n")
}

test "a fuzzy boundary's report has its width, and the runs at both edges" {
  var seen = Map<Int, Int>()
  report = report_on(limit => {
    seen.increment(limit)
    if limit >= 21 * mib or (limit >= 20 * mib and seen.get(limit) != 2) {
      passing
    } else {
      aborting
    }
  })

  expect report.contains("fuzzy. For 1 MiB below the limit it may pass or fail")
  expect report.contains("at 21 MiB it passed 20 of 20 runs\n  at 21440 KiB it failed 1 of 2 runs")
  expect report.contains("at 20416 KiB it failed 5 of 5 runs")
}

test "a broken solution's report says how it failed, and has no figure" {
  (exit, words, advice) = each(
    (Exit.exited(0), "wrong answer", ""),
    (Exit.exited(3), "exit code 3", ""),
    (Exit.killed(11), "killed by SIGSEGV", "\n{more_stack}"),
    (Exit.timed_out, "ran out of time", "\n{more_time}"),
  )
  expect report_on(_ => Outcome { exit, is_answer_right: false }) == """
    Broken: big.in fails with plenty of room, so there's no memory figure.
    At 4 GiB it failed 5 of 5 runs: {words}.{advice}
    If it may really need more than 4 GiB of address space, raise --room.

    """
}

test "a flaky solution's report has no figure" {
  unlucky = each(4096 * mib, 1024 * mib)
  var has_failed = false
  report = report_on(limit => {
    if unlucky / 2 < limit <= unlucky and not has_failed {
      has_failed = true
      return aborting
    }

    if limit >= 20 * mib { passing } else { aborting }
  })

  expect report.starts_with("Flaky: big.in sometimes fails") and not report.contains("ulimit")
}

test "the resident memory is what was seen at the limit, and not with room" {
  greedy = Outcome { ..passing, memory: Memory { ..memory, resident: 900 * mib } }
  report = report_on(limit => {
    if limit > 20 * mib { greedy } else if limit == 20 * mib { passing } else { aborting }
  })

  expect report.contains("Resident memory:  18.0 MiB\n")
}

test "a limit that's close to the room comes with a warning" {
  expect report_on(limit => if limit >= 3000 * mib { passing } else { aborting }).contains("--room")
}

test "a solution's errors can't control the terminal" {
  expect not report_on(_ => Outcome { ..aborting, errors: "\u{1b}[2J" }).contains("\u{1b}")
}

// Reports on a solution that needs 9 MiB, and crashes on its first run at one limit.
fn report_on_one_crash(step: Int, unlucky: Int) -> Text {
  coarse = Plan { ..usual, step }
  var seen = 0
  findings = search.measure(coarse, 1, (_, limit) => {
    if limit == unlucky { seen += 1 }
    if limit < 9 * mib or (limit == unlucky and seen == 1) { aborting } else { passing }
  })

  render(findings, coarse, ["a.in"])
}

test "a crash with twice what it can pass with may be a bug or a need that varies" {
  expect report_on_one_crash(16 * mib, 32 * mib) == """
    Flaky: a.in sometimes fails with room to spare, so there's no memory figure.
    At 32 MiB it failed 1 of 20 runs: killed by SIGABRT ("bad_alloc").
    It never failed with plenty of room. The cause may be a rare bug, or a need for memory that varies.

    """
}

test "memory isn't ruled out if the step was too large to try half of the limit" {
  expect report_on_one_crash(16 * mib, 16 * mib) == """
    Flaky: a.in fails now and then, so there's no memory figure.
    At 16 MiB it failed 1 of 20 runs: killed by SIGABRT ("bad_alloc").
    It wasn't seen to pass with half of that, so memory may be the cause. Try a smaller --step.

    """
}

test "a solution whose need varies, and that's called flaky, is told that memory may be why" {
  var rng = random.new(1)
  report = report_on(limit => if limit >= (20 + rng.below(381)) * mib { passing } else { aborting })
  expect report.starts_with("Flaky: big.in") and report.lines().last() == bug_or_memory
}

// A report can't tell these needs from a rare bug, and has to leave both open.
test "a solution that only fails when it's short of memory is never told of another cause alone" {
  var refusals = 0
  for seed in 0..100 {
    var rng = random.new(u64(seed))
    terms = Plan { ..usual, step: (64 * kib) << rng.below(10), repeats: 2 + rng.below(4) }
    (least, spread) = (1 + rng.below(40), 1 + rng.below(1000))
    findings = search.measure(terms, 1, (_, limit) => {
      if limit >= (least + rng.below(spread)) * mib { passing } else { aborting }
    })

    report = render(findings, terms, ["a.in"])
    if report.starts_with("Smallest limit:") { continue }
    refusals += 1
    expect report.lines() is [_, _, cause]
      and (cause == bug_or_memory or cause.contains("so memory may be the cause."))
  }

  expect refusals >= 10
}

type Appetites = List<Appetite> where 1 <= it.size <= 3

// What the report says is compared with the test's own log, and not with the findings.
test "the report is true of the runs that were made" (appetites: Appetites, seed: u64, step: Mib) {
  small = Plan { room: 20 * mib, step: (1 + step % 3) * mib, repeats: 2 }
  names: List<Text> = ["0", "1", "2"]
  var rng = random.new(seed), log = List<Tried>()
  findings = search.measure(small, appetites.size, (input, limit) => {
    expect log.size < 5000  // The search ends.
    passed = appetites[input].passes(limit, edit rng)
    log.push(Tried { input, limit, passed })
    if passed { passing } else { aborting }
  })

  report = render(findings, small, names)

  // Whether the boundary is rightly called fuzzy is checked at the end.
  may_be_luck = report.contains("Boundary:         fuzzy") and appetites.size >= 2
  expect report.count("another input") == if may_be_luck { 1 } else { 0 }
  expect may_be_luck
    == (report.lines()[1].starts_with("Hungriest") and report.lines()[2] == luck_warning)

  (_, some(figure)) = report.cut_text("(ulimit -v ") else {
    // Only a failure with plenty of room, or one that the limit doesn't explain, costs the figure.
    expect log.any(
      bad => not bad.passed
        and (bad.limit == small.room or log.any(good => {
          good.passed and good.input == bad.input and good.limit <= bad.limit
        }))
    )
    expect report.starts_with("Broken: ") or report.starts_with("Flaky: ")
    return
  }

  limit = (figure.cut(')').0.to_int() else panic("it's a number")) << 10
  expect log.all(run => run.passed or run.limit < limit)
  for input in 0..appetites.size {
    expect log.count(run => run.input == input and run.limit == limit) >= 2
  }

  if log.all(run => run.passed) {
    expect limit == small.step and report.contains("Hungriest input:  not known")
    return
  }

  hungriest = names.find_where(name => report.contains("Hungriest input:  {name}"))
  below = log.filter(run => run.input == hungriest and run.limit < limit)
  expect below.any(run => not run.passed and run.limit >= limit - small.step)
  expect report.contains("Boundary:         sharp") == below.all(run => not run.passed)
  expect report.contains("Boundary:         fuzzy") == below.any(run => run.passed)
}

// What a solution prints may name a failure other than the one that it had.
const mishaps: List<Outcome> = [
  Outcome { exit: :timed_out, is_answer_right: true },
  Outcome { exit: :timed_out, is_answer_right: false, errors: "killed by SIGSEGV" },
  Outcome { exit: :killed(11), is_answer_right: false, errors: "ran out of time" },
  Outcome { exit: :killed(7), is_answer_right: false },
  Outcome { exit: :exited(11), is_answer_right: false },
  Outcome { exit: :exited(139), is_answer_right: false, errors: "killed by SIGSEGV" },
  Outcome { exit: :exited(0), is_answer_right: false, errors: "ran out of time" },
]

// Reports on a solution that needs 2 MiB, and also fails by chance. Each failure is of any kind.
fn report_on_mishaps(chance: F64, seed: Int) -> Text {
  small = Plan { room: 16 * mib, step: mib, repeats: 2 }
  var rng = random.new(u64(seed))
  findings = search.measure(small, 2, (_, limit) => {
    if limit >= 2 * mib and not rng.chance(chance) { return passing }
    mishaps[rng.below(mishaps.size)]
  })

  render(findings, small, ["a.in", "b.in"])
}

test "advice on time or stack is given just when such a failure is quoted, with plenty of room" {
  var headlines = Set<Text>()
  for chance in [0.02, 0.1, 0.8] {
    for seed in 0..60 {
      lines = report_on_mishaps(chance, seed).lines().map(line => copy line)
      headlines.add(if lines[0].starts_with("Smallest") { "figure" } else { lines[0] })
      quoted = if lines[0].contains("with plenty of room") {
        lines[1].cut(':').1 else ""
      } else {
        ""
      }

      advice: List<Text> = if quoted.starts_with(" ran out of time") {
        [more_time]
      } else if quoted.starts_with(" killed by SIGSEGV") {
        [more_stack]
      } else {
        []
      }

      expect lines.filter(line => line.contains("--timeout") or line.contains("stack")) == advice
      expect lines[2..].first_items(advice.size) == advice
      expect lines[0].starts_with("Broken") == lines.last()?.ends_with("space, raise --room.")
    }
  }

  for kind in ["figure", "in fails with plenty", "sometimes fails with plenty", "room to spare"] {
    expect headlines.any(headline => headline.contains(kind))
  }
}

test "the teacher is told when luck may have chosen the hungriest input" {
  // Both inputs need 20 MiB or a little more, and big.in is lucky wherever it's tried.
  var seen = Map<Int, Int>()
  findings = search.measure(usual, 2, (input, limit) => {
    if input == 0 { seen.increment(limit) }
    is_unlucky = input == 0 and limit < 21 * mib and seen.get(limit) == 2
    if limit >= 20 * mib and not is_unlucky { passing } else { aborting }
  })

  lines = render(findings, usual, ["small.in", "big.in"]).lines().map(line => copy line)
  expect lines[1] == "Hungriest input:  small.in"
  expect lines[2] == luck_warning
}

// On b.in a solution needs this many KiB, and on a.in half as much.
data Listed { role: Role, name: Text, need: Int }

fn accept(name: Str, need: Int) -> Listed { Listed { role: :accept, name, need } }
fn reject(name: Str, need: Int) -> Listed { Listed { role: :reject, name, need } }

fn report_on_list(
  list: [Listed],
  margin: assignment.Percent = 25,
  room: Int = usual.room,
  at_most: Int? = none,
) -> Text {
  terms = Plan { ..usual, room }
  roles = list.map(listed => listed.role)
  policy = policy_of(margin, at_most)
  assessment = assignment.assess(terms, policy, roles, 2, (solution, input, limit) => {
    if limit >= list[solution].need * 512 * (input + 1) { passing } else { aborting }
  })

  render_assessment(assessment, terms, list.map(listed => copy listed.name), ["a.in", "b.in"])
}

test "each solution gets a line, in the list's order, and the limit comes last" {
  list = [accept("bob", 8192), reject("hog", 40960), accept("Ann Lee", 20480), accept("cy", 512)]
  expect report_on_list(list) == """
    bob: accepted, needs 8.0 MiB
    hog: rejected, needs 40.0 MiB, stopped by b.in
    Ann Lee: accepted, needs 20.0 MiB
    cy: accepted, needs 512 KiB
    Limit to set: 25 MiB (ulimit -v 25600)

    """
}

test "a rejected solution that needs just the limit isn't stopped" {
  list = [accept("ann", 20544), reject("lean", 23552), reject("hog", 61440)]
  expect report_on_list(list, margin: 10) == """
    ann: accepted, needs 20.1 MiB
    lean: rejected, needs 23.0 MiB, not stopped
    hog: rejected, needs 60.0 MiB, stopped by a.in
    Limit to set: 23 MiB (ulimit -v 23552)

    """
}

test "the limit is always in MiB" {
  expect report_on_list([accept("ann", 1048576), reject("hog", 1048640)], margin: 0) == """
    ann: accepted, needs 1024.0 MiB
    hog: rejected, needs 1024.1 MiB, stopped by b.in
    Limit to set: 1024 MiB (ulimit -v 1048576)

    """
}

test "with no limit, a rejected solution's line ends after its figure" {
  expect report_on_list([accept("ann", 20480), reject("hog", 22528)], room: 24 * mib) == """
    ann: accepted, needs 20.0 MiB
    hog: rejected, needs 22.0 MiB
    No limit: 25 MiB would be above --room.

    """
}

test "a cut is noted just before the limit, and it's the cut limit that stops a solution" {
  list = [reject("lean", 22528), accept("ann", 20480), reject("big", 47104)]
  expect report_on_list(list, at_most: 21 * mib) == """
    lean: rejected, needs 22.0 MiB, stopped by b.in
    ann: accepted, needs 20.0 MiB
    big: rejected, needs 46.0 MiB, stopped by a.in
    The margin was cut to fit --at-most.
    Limit to set: 21 MiB (ulimit -v 21504)

    """

  expect report_on_list(list, at_most: 25 * mib) == report_on_list(list)
}

test "no cut is noted if there's no limit" {
  (at_most, reason) = each(
    (80 * mib, "80 MiB would be above --room"),
    (19 * mib, "an accepted solution failed at --at-most or above"),
  )
  list = [accept("ann", 20480), reject("hog", 40960)]
  expect report_on_list(list, 400, 64 * mib, at_most) == """
    ann: accepted, needs 20.0 MiB
    hog: rejected, needs 40.0 MiB
    No limit: {reason}.

    """
}

// The solution passes from `need` MiB on, except in its gap.
test "a list's last line only says what its runs showed" (need: Mib, gap: Gap, at_most: Mib) {
  small = Plan { room: 20 * mib, step: mib, repeats: 2 }
  var log = List<Tried>()
  policy = policy_of(at_most: at_most * mib)
  assessment = assignment.assess(small, policy, [:accept], 1, (_, input, limit) => {
    passed = limit >= need * mib and not gap.has(limit)
    log.push(Tried { input, limit, passed })
    if passed { passing } else { aborting }
  })

  report = render_assessment(assessment, small, ["ann"], ["a.in"])
  highest_failure = log.filter(run => not run.passed).map(run => run.limit).max() else 0
  if highest_failure == small.room {
    expect report.lines().last() == "No limit: an accepted solution has no figure."
  } else if highest_failure >= at_most * mib {
    expect report.lines().last() == "No limit: an accepted solution failed at --at-most or above."
  } else {
    expect log.any(run => {
      highest_failure < run.limit <= at_most * mib and report.ends_with("-v {run.limit >> 10})\n")
    })
  }
}

test "a solution with no figure gets its own report, indented" {
  list = [accept("ann", 5 * gib / kib), reject("hog", 40960), reject("bug", 9 * gib / kib)]
  expect report_on_list(list) == """
    ann: accepted, no figure
      Broken: b.in fails with plenty of room, so there's no memory figure.
      At 4 GiB it failed 5 of 5 runs: killed by SIGABRT ("bad_alloc").
      If it may really need more than 4 GiB of address space, raise --room.
    hog: rejected, needs 40.0 MiB
    bug: rejected, no figure
      Broken: a.in fails with plenty of room, so there's no memory figure.
      At 4 GiB it failed 5 of 5 runs: killed by SIGABRT ("bad_alloc").
      If it may really need more than 4 GiB of address space, raise --room.
    No limit: an accepted solution has no figure.

    """
}

test "a solution's name can't control the terminal" {
  expect report_on_list([accept("a\u{1b}[2J\r", 8192)])
    .starts_with("a\u{fffd}[2J\u{fffd}: accepted")
}
