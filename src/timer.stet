// A time limit that isn't used up while this program is suspended, as it is after Ctrl-Z. What it's
// waiting for may be held up then too, as a solution is once its output has filled the pipe.

// Whoever has a timer updates it at least this often.
pub const longest_wait = 10ms

pub type Timer { limit: Duration, updated: MonotonicTime, pub readonly elapsed: Duration = 0s }

pub fn Timer.new(limit: Duration) -> Timer { Timer { limit, updated: Clock.monotonic() } }

// A long gap means that this program wasn't running. It still counts for a tenth of the limit, so
// that the time runs out even on a machine that's too busy for any gap to be short.
pub fn Timer.update(edit self) {
  now = Clock.monotonic()
  @elapsed += min(now - @updated, max(@limit / 10, longest_wait))
  @updated = now
}

pub fn Timer.has_run_out(self) -> Bool { @elapsed > @limit }
