import tasks

fn updates_until_run_out(limit: Duration, gap: Duration) -> Int {
  var timer = Timer(limit), updates = 0
  while not timer.has_run_out() {
    _ = tasks.sleep(gap)
    timer.update()
    updates += 1
  }

  updates
}

test "short gaps count in full" {
  expect updates_until_run_out(10s, 1s) == 11
  expect updates_until_run_out(10s, longest_wait) == 1001
  expect updates_until_run_out(25ms, longest_wait) == 3
  expect updates_until_run_out(1us, 1ms) == 1
}

test "the time runs out even if every gap is long" {
  expect updates_until_run_out(each(1s, 10s, 1h), 24h) == 11
}
