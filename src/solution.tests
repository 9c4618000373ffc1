import exec { FakeExec, FakeStreams, Orphan, Script, Scripts }
import system { FakeDisk }
import ./sizes { mib }

with Exec, Scripts = FakeExec.new(), Net = FakeStreams.new()
with Fs, Disk, FileInfo, FileControl = disk_with_input()

fn disk_with_input() -> FakeDisk {
  var disk = FakeDisk.new()
  disk.files["a.in"] = []
  disk
}

fn run_script(script: Script) -> Outcome {
  Exec.register("./solve", script)
  Solution("./solve", [], 10s).run("a.in", Answer("42\n"), mib)
}

test "a run reports its exit, its answer and its time" {
  outcome = run_script(Script { steps: [:stdout("4"), :sleep(2s), :stdout("2\n")] })
  expect outcome.exit == :exited(0) and outcome.is_answer_right
  expect 2s <= outcome.time < 2.1s
}

test "the kernel's peak is used if there is one" {
  expect run_script(Script { resource_usage: (0, 0, 5000) }).memory
    == Memory { resident: 5000, has_final_peak: true }
  expect run_script(Script {}).memory == Memory {}
}

test "a failed run keeps the first and last lines of its errors" {
  noise = "noise\n".repeat(5000)
  outcome = run_script(Script { code: 1, steps: [:stderr(noise), :stderr("MemoryError\n\n")] })
  expect outcome.exit == :exited(1) and not outcome.is_answer_right
  expect outcome.errors == "noise ... MemoryError"
}

test "a hang is killed at the time limit, even after the right answer" {
  outcome = run_script(Script { steps: [:stdout("42\n"), :sleep(1h)], ignores_signals: true })
  expect outcome.exit == :timed_out
  expect 10s <= outcome.time < 10.1s
}

test "the solution gets the limit, as its hard limit too" {
  _ = run_script(Script {})
  limit = exec.ResourceLimit { resource: :memory, soft: mib, hard: mib }
  expect Exec.start_settings[0].limits.has(limit)
}

test "strays are killed, and children from before the first run aren't" {
  Exec.register("./solve", Script {})
  Exec.orphans.push(Orphan { pid: 7001, is_running: true })
  solution = Solution("./solve", [], 10s)
  Exec.orphans.push(Orphan { pid: 7002, is_running: true, ignores_signals: true })
  Exec.orphans.push(Orphan { pid: 7003 })

  _ = solution.run("a.in", Answer(""), mib)
  expect Exec.adopted() == :ok([7001])
  expect Exec.unreaped() == :ok([])
}

test "a program that can't be started is an error, and not a failed run" {
  expect run_script(Script { runnable: false }) fails error.Error { .. }
}

// A helper outside the next run has its output. That prints the answer, and the rest after a lull.
fn lend_output(lull: Duration, rest: Str) -> exec.Child {
  Exec.register("helper", Script { steps: [:stdout("42\n"), :sleep(lull), :stdout(rest)] })
  :started(helper) =
    exec.start("helper", exec.Start { output: :pipe }) else panic("it's registered")
  Exec.stream.answer_next(Exec.stream(helper, :output))
  helper
}

fn run_with_late_output(lull: Duration, rest: Str) -> Outcome {
  _helper = lend_output(lull, rest)
  run_script(Script {})
}

test "a lull in the output isn't taken for its end" {
  expect run_with_late_output(1s, "\n").is_answer_right
  expect not run_with_late_output(29s, "43\n").is_answer_right
}

test "an output that doesn't end is an error, and not a failed run" {
  expect run_with_late_output(31s, "\n") fails error.Error { .. }
}

// Just before one of its readings, time passes in which nothing gets done.
shared type PausingClock { readings: Int = 0, pause_at: Int = 0, pause: Duration = 0s }

PausingClock is Clock {
  forward now

  fn monotonic(edit self) -> MonotonicTime { Clock.monotonic() + @time_lost() }
  fn monotonic_micros(edit self) -> Int { Clock.monotonic_micros() + @time_lost().micros() }
}

fn PausingClock.time_lost(edit self) -> Duration {
  @readings += 1
  if @readings > @pause_at { @pause } else { 0s }
}

// This run has to wait for the solution, then for a stray to die, and then for its output to end.
fn run_with_every_wait(script: Script) -> Outcome {
  Exec.register("./solve", script)
  solution = Solution("./solve", [], 1s)
  Exec.orphans.push(Orphan { pid: 7002, is_running: true })
  _helper = lend_output(8ms, "\n")
  solution.run("a.in", Answer("42\n"), mib)
}

test "a pause of the tool, however long and wherever it comes, doesn't change how a run ends"
    with Clock = PausingClock {} {
  Clock.pause_at = each(0..100)
  Clock.pause = each(500ms, 2s, 1m, 24h)
  if each(true, false) {
    outcome = run_with_every_wait(Script { steps: [:sleep(2ms)] })
    expect outcome.exit == :exited(0) and outcome.is_answer_right and outcome.time < 110ms
    expect Clock.readings <= 100  // So every moment of the run is tried.
  } else {
    expect run_with_every_wait(Script { steps: [:sleep(2s)] }).exit == :timed_out
  }
}
