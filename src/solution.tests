import exec { FakeExec, FakeStreams, Orphan, Script, Scripts }
import system { FakeDisk }

with Exec, Scripts = FakeExec.new(), Net = FakeStreams.new()
with Fs, Disk, FileInfo, FileControl = FakeDisk.new()

fn run_script(script: Script) -> Outcome {
  Exec.register("./solve", script)
  Solution("./solve", [], 10s).run("a.in", Answer("42\n"), 1 << 20)
}

test "a run reports its exit, its answer and its time" {
  outcome = run_script(Script { steps: [:stdout("4"), :sleep(2s), :stdout("2\n")] })
  expect outcome.exit == :exited(0) and outcome.is_answer_right
  expect 2s <= outcome.time < 2.1s
}

test "the kernel's peak is used if there is one" {
  expect run_script(Script { resource_usage: (0, 0, 5000) }).memory
    == Memory { resident: 5000, has_final_peak: true }
  expect run_script(Script {}).memory == Memory {}
}

test "a failed run keeps the first and last lines of its errors" {
  noise = "noise\n".repeat(5000)
  outcome = run_script(Script { code: 1, steps: [:stderr(noise), :stderr("MemoryError\n\n")] })
  expect outcome.exit == :exited(1) and not outcome.is_answer_right
  expect outcome.errors == "noise ... MemoryError"
}

test "a hang is killed at the time limit, even after the right answer" {
  outcome = run_script(Script { steps: [:stdout("42\n"), :sleep(1h)], ignores_signals: true })
  expect outcome.exit == :timed_out
  expect 10s <= outcome.time < 10.1s
}

test "the solution gets the limit, as its hard limit too" {
  _ = run_script(Script {})
  limit = exec.ResourceLimit { resource: :memory, soft: 1 << 20, hard: 1 << 20 }
  expect Exec.start_settings[0].limits.has(limit)
}

test "strays are killed, and children from before the first run aren't" {
  Exec.register("./solve", Script {})
  Exec.orphans.push(Orphan { pid: 7001, is_running: true })
  solution = Solution("./solve", [], 10s)
  Exec.orphans.push(Orphan { pid: 7002, is_running: true, ignores_signals: true })
  Exec.orphans.push(Orphan { pid: 7003 })

  _ = solution.run("a.in", Answer(""), 1 << 20)
  expect Exec.adopted() == :ok([7001])
  expect Exec.unreaped() == :ok([])
}

test "a program that can't be started is an error, and not a failed run" {
  expect run_script(Script { runnable: false }) fails error.Error { .. }
}

// The solution exits at once, but a helper outside the run has its output. That prints the answer,
// and the rest after a lull.
fn run_with_late_output(lull: Duration, rest: Str) -> Outcome {
  Exec.register("helper", Script { steps: [:stdout("42\n"), :sleep(lull), :stdout(rest)] })
  :started(helper) =
    exec.start("helper", exec.Start { output: :pipe }) else panic("it's registered")
  Exec.stream.answer_next(Exec.stream(helper, :output))
  run_script(Script {})
}

test "a lull in the output isn't taken for its end" {
  expect run_with_late_output(1s, "\n").is_answer_right
  expect not run_with_late_output(29s, "43\n").is_answer_right
}

test "an output that doesn't end is an error, and not a failed run" {
  expect run_with_late_output(31s, "\n") fails error.Error { .. }
}
