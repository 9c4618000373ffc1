import exec { FakeExec, Orphan, Scripts }

with Exec, Scripts = FakeExec.new()

// The sweep finds a process every second, and last after this long. Then it's gone.
fn sweep_stubborn(lifetime: Duration) {
  sweeper = Sweeper()
  started = Clock.monotonic()
  Clock.monotonic.answer_next(started)
  for elapsed in List.filled_by(30, seconds => 1s * seconds) + [lifetime] {
    Exec.adopted.answer_next(:ok([7002]))
    Clock.monotonic.answer_next(started + elapsed)
  }

  sweeper.sweep()
}

test "a process that's slow to die is waited for" {
  sweep_stubborn(30s)
  expect Exec.adopted.calls.last()?.result == :ok([])
}

test "a process that's still alive after 30 seconds is an error" {
  expect sweep_stubborn(30.001s) fails error.Error { .. }
}

test "a look for processes that fails isn't taken for an empty one" {
  sweeper = Sweeper()
  if each(true, false) {
    Exec.adopted.answer_next(:failed(:busy))
  } else {
    Exec.unreaped.answer_next(:failed(:busy))
  }

  expect sweeper.sweep() fails error.Error { .. }
}

test "there's no sweeper unless it can adopt what a run leaves" {
  Exec.adopt_orphans.answer_next(:failed(:unsupported))
  expect Sweeper() fails error.Error { .. }
}
