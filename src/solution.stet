// Runs the solution once, in a fresh process under an address-space limit.
import error
import exec
import system
import tasks
import ./answer { Answer, what_counts }
import ./cases
import ./excerpt { Excerpt }
import ./memory { Watcher }
import ./pipe { Pipe }
import ./runs { Exit, Memory, Outcome }
import ./strays { Sweeper, time_to_die }
import ./timer { Timer, longest_wait }

const time_to_close = 30s

pub type Solution { program: Text, command: Command, time_limit: Duration, sweeper: Sweeper }

pub fn Solution.new(program: Str, arguments: [Text], time_limit: Duration) -> Solution {
  Solution {
    program,
    command: exec.any_program(program, arguments),
    time_limit,
    sweeper: Sweeper(),
  }
}

// The stream is this regular file, freshly opened.
spec fn reads_from_start(stream: exec.Stdio, input: Path) -> Bool {
  any cases.open_regular(path) returned file {
    path == input
      and any Exec.from_file(handle, at) returned :ok(conn) {
        handle == file.handle and at == 0 and stream == :conn(conn.id())
      }
  }
}

// The solution reads this input, and has this limit and no way to raise it. It can't write a core
// file or gain privileges, and its descendants are tracked.
spec fn is_confined(options: exec.Start, input: Path, limit: Int) -> Bool {
  reads_from_start(options.input, input)
    and options.limits == [
      exec.ResourceLimit { resource: :memory, soft: limit, hard: limit },
      exec.ResourceLimit { resource: :core, soft: 0, hard: 0 },
    ]
    and not options.inherits
    and options.privileges is none
    and options.group is :tree(_)
}

// Fails only if the run couldn't be made or cleaned up. A solution that fails is an outcome.
pub fn Solution.run(self, input: Path, answer: Answer, limit: Int) -> Outcome {
  // A run is one fresh process.
  claim if succeeds { exec.start.calls.size == 1 }
  claim before exec.start(_, options) { is_confined(options, input, limit) }

  // The answer is right exactly when the standard output, read to its end, matches.
  claim if succeeds {
    any Pipe.read(output) returned _ {
      Exec.stream(of: :output) returned some(output.conn)
        and not output.is_open
        and result.is_answer_right == (what_counts(output.received) == what_counts(answer.text))
    }
  }

  // Nothing else takes any of that output.
  claim Pipe.of(stream: :output).calls.size <= 1
  claim never uses Net.read except [Pipe.read]

  // An exit code is the solution's own, from before it was told to stop.
  claim if succeeds and result.exit is :exited(code) { exec.wait_for_end returned :exited(code) }
  claim if succeeds and result.exit is :exited(_) { last Exec.has_ended returned true }
  claim after Exec.signal(_, _, _) returned _ { Exec.has_ended never called }

  // However a run ends, it has no outcome until what it left behind has been swept up.
  claim if succeeds {
    after exec.start(_, _) returned _ { Sweeper.sweep returned _ }
  }

  // The sweep doesn't look at the solution's own process, so that has to be seen to end first.
  claim before Sweeper.sweep { exec.wait_for_end returned :exited(_) | :killed(_) }

  child = @start(input, limit)
  var running = Timer(@time_limit)
  var output = Pipe.of(child, :output), checker = answer.checker()
  var errors = Pipe.of(child, :error), excerpt = Excerpt()
  var watcher = Watcher(Exec.pid(child)), next_sample = 0s

  // Each round reads only one chunk, so that endless output can't put off the time limit.
  while not Exec.has_ended(child) and not running.has_run_out() {
    invariant checker.output == output.received and checker.answer == answer.text
    invariant Exec.stream(of: :output) returned some(output.conn)
    invariant output.is_open or any Pipe.read(seen) returned _ { seen == output }

    pause = sampling_pause(running.elapsed)
    if running.elapsed >= next_sample {
      watcher.sample()
      running.update()
      next_sample = running.elapsed + pause
    }

    wait_for_activity([:child(child.id()), output.awaited(), errors.awaited()], pause)
    checker.add(output.read())
    excerpt.add(errors.read())
    running.update()
  }

  time = running.elapsed
  memory = add_final_peak(watcher.seen, child)
  exit = finish(child)
  @sweeper.sweep()

  // Nothing of the run is left to write, but it may have lent its output to some other process.
  var closing = Timer(time_to_close)
  while output.is_open or errors.is_open {
    invariant checker.output == output.received and checker.answer == answer.text
    invariant Exec.stream(of: :output) returned some(output.conn)
    invariant output.is_open or any Pipe.read(seen) returned _ { seen == output }

    closing.update()
    if closing.has_run_out() {
      fail error.other("a process outside the run is holding the solution's output open")
    }

    wait_for_activity([output.awaited(), errors.awaited()], 1ms)
    checker.add(output.read())
    excerpt.add(errors.read())
  }

  Outcome { exit, is_answer_right: checker.is_right(), time, memory, errors: excerpt.summary() }
}

fn Solution.start(self, input: Path, limit: Int) -> exec.Child {
  // Given the path, `exec.start` would hang on a pipe, and its failures wouldn't name the input.
  file = cases.open_regular(input)
  stream = match Exec.from_file(file.handle, 0) {
    :ok(conn) => conn
    :failed(cause) => fail file.error(cause)
  }

  options = exec.Start {
    input: :conn(stream.id()),
    output: :pipe,
    error: :pipe,
    group: :tree(0s),
    inherits: false,  // It can't become another user, whose processes couldn't be killed.
    limits: [
      // The hard limit too, or the solution could raise it.
      exec.ResourceLimit { resource: :memory, soft: limit, hard: limit },
      // It's going to crash many times.
      exec.ResourceLimit { resource: :core, soft: 0, hard: 0 },
    ],
  }

  match exec.start(@command, options) {
    :started(child) => child
    :not_runnable => fail error.other("can't run {@program}: it isn't a program, or has no #! line")
    :failed(cause) => fail error.other("can't run {@program}: {cause}")
  }
}

// Short runs get frequent looks, and long ones aren't slowed by them.
fn sampling_pause(elapsed: Duration) -> Duration { (elapsed / 10).clamp(200us, longest_wait) }

// /proc has nothing to say once a process has exited, so the last moments are missed. The kernel
// keeps the true peak, but can only tell it apart from this program's own if it's higher.
fn add_final_peak(seen: Memory, child: exec.Child) -> Memory {
  :ok(_, _, some(peak)) = Exec.resource_usage(child) else return seen
  Memory { ..seen, resident: max(seen.resident, peak), has_final_peak: true }
}

// Kills the child if it's still running, along with its descendants.
fn finish(child: exec.Child) -> Exit {
  is_in_time = Exec.has_ended(child)

  // A wait that reaps the child, as `exec.stop`'s does, has the runtime mention any leftovers on
  // standard error. This way it's reaped when it's dropped.
  Exec.defer_reaping(child, true)
  _ = Exec.signal(child, :kill, true)

  // The next run mustn't begin beside this one, so keep waiting.
  var dying = Timer(time_to_die)
  while not dying.has_run_out() {
    match tasks.limit_waits(longest_wait, () => exec.wait_for_end(child)) {
      :exited(code) if is_in_time => return :exited(code)
      :killed(signal) if is_in_time => return :killed(signal)
      :exited(_) | :killed(_) => return :timed_out
      :timed_out => dying.update()
      :gone => panic("nothing else waits for the child")
    }
  }

  fail error.other("the solution can't be killed")
}

fn wait_for_activity(awaited: [exec.Awaited?], longest: Duration) {
  targets = awaited.filter_map(target => target)
  if tasks.limit_waits(longest, () => Exec.wait_for_any(targets)) is :unknown {
    _ = tasks.sleep(longest)
  }
}
