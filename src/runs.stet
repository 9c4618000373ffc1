// What came of running the solution, and the questions that can be asked of one input's runs.
// Every limit and size is in bytes.

// How the solution's process ended.
pub type Exit = exited(Int) | killed(Int) | timed_out

// The most memory that was seen during a run. It may have used more between two looks.
pub data Memory {
  resident: Int = 0,       // of the largest process
  address_space: Int = 0,  // likewise
  processes: Int = 0,      // that were alive at once
  resident_together: Int = 0,
  // Whether the kernel gave the peak at the exit, so that `resident` isn't just from looks.
  has_final_peak: Bool = false,
}

pub data Outcome {
  exit: Exit,
  is_answer_right: Bool,
  time: Duration = 0s,
  memory: Memory = Memory {},
  errors: Text = "",  // an excerpt of what it wrote to standard error
}

pub data Run { limit: Int, outcome: Outcome }

pub fn Run.passed(self) -> Bool {
  // A crash or a hang doesn't survive, whatever it printed, and nor does a wrong answer.
  claim result == (@outcome.is_answer_right and @outcome.exit is :exited(0))

  match @outcome.exit {
    :exited(code) => code == 0 and @outcome.is_answer_right
    :killed(_) | :timed_out => false
  }
}

// The runs of one input, oldest first.
pub data History { runs: List<Run> = [] }

pub fn History.runs_at(self, limit: Int) -> Int { @runs.count(run => run.limit == limit) }

pub fn History.passes_at(self, limit: Int) -> Int {
  @runs.count(run => run.limit == limit and run.passed())
}

pub fn History.failures_at(self, limit: Int) -> Int {
  @runs.count(run => run.limit == limit and not run.passed())
}

// Whether it has failed since it last ran with this much room.
pub fn History.has_unchecked_failure(self, room: Int) -> Bool {
  latest = @runs.find_last_where(run => run.limit == room or not run.passed()) else return false
  not @runs[latest].passed()
}

// Returns 0 if it has never failed.
pub fn History.highest_failure(self) -> Int {
  claim result >= 0 and every run in @runs { run.passed() or run.limit <= result }
  claim result == 0 or any run in @runs { run.limit == result and not run.passed() }

  var highest = 0
  for run in @runs {
    if not run.passed() { highest = max(highest, run.limit) }
  }

  highest
}

// Returns `room` if it hasn't passed with less.
pub fn History.lowest_pass_above(self, floor: Int, room: Int) -> Int {
  claim result == room or floor < result < room
  claim result == room or any run in @runs { run.limit == result and run.passed() }
  claim every run in @runs {
    run.limit <= floor or run.limit >= result or not run.passed()
  }

  var lowest = room
  for run in @runs {
    if run.passed() and run.limit > floor { lowest = min(lowest, run.limit) }
  }

  lowest
}

// Returns the highest limit that's lower than any it passed with, or 0 if it has tried none.
pub fn History.highest_failure_below_passes(self, room: Int) -> Int {
  claim result == 0 or 0 < result < room
  claim result == 0 or any run in @runs { run.limit == result and not run.passed() }
  claim result == 0 or result < @lowest_pass_above(0, room)
  claim every run in @runs {
    run.limit <= result or run.limit >= @lowest_pass_above(0, room)
  }

  lowest_pass = @lowest_pass_above(0, room)
  var highest = 0
  for run in @runs {
    if run.limit < lowest_pass { highest = max(highest, run.limit) }
  }

  highest
}

// Whether the limit alone doesn't explain its runs: it has failed with as much as it passed with.
pub fn History.wavers(self) -> Bool {
  highest = @highest_failure()
  @runs.any(run => run.passed() and run.limit <= highest)
}

// The first run is a roomy one, so this is what it takes when nothing holds it back.
pub fn History.first_address_space(self) -> Int {
  first = @runs.first() else return 0
  first.outcome.memory.address_space
}
