// These tests run the real main on a simulated machine, whose children ignore memory limits.
// The scripts in test/ starve real ones.
import exec { Script }
import file_details
import system
import server/scenarios { CommandResult, main_host, run_command, start_command, write_file }
import ./sizes { gib, mib }

with scenarios

fn with_solution(script: Script, scene: fn()) {
  files: List<(Str, [u8])> = [("cases/a.in", "6 7\n"), ("cases/a.out", "42\n"), ("lonely/a.in", "")]
  scenarios.run(main, autostart: false, files: files, () => {
    Exec.only_scripts = true
    Exec.register("solve", script)
    scene()
  })
}

fn add_case_b(answer: Str = "42\n") {
  write_file("cases/b.in", "7 6\n")
  write_file("cases/b.out", answer)
}

const right = Script { steps: [:stdout("42\n")] }

test "a solution that passes gets a figure, and its own options" {
  with_solution(right, () => {
    result = run_command("--cases cases --step 1M solve --step -x")
    expect result.exit_code == 0
    expect result.stdout.starts_with("Smallest limit:   1.0 MiB (ulimit -v 1024)\n")
    expect Exec.calls.all(call => call == ["solve", "--step", "-x"])
  })
}

test "a wrong answer is broken, though it exits with 0" {
  with_solution(Script { steps: [:stdout("41\n")] }, () => {
    result = run_command("--cases cases --repeats 3 --room 1G solve")
    expect result.exit_code == 1
    expect result.stdout.starts_with("Broken: a.in")
    expect result.stdout.contains("At 1 GiB it failed 3 of 3 runs: wrong answer.")
  })
}

test "--timeout is how long a run may take" {
  with_solution(Script { steps: [:sleep(500ms), :stdout("42\n")] }, () => {
    briefly = "--cases cases --room 1G --step 1G --repeats 2"
    expect run_command("{briefly} --timeout 520ms solve").exit_code == 0
    expect run_command("{briefly} --timeout 480ms solve").stdout.contains("2 runs: ran out of time")
  })
}

test "--verbose prints each run" {
  with_solution(right, () => {
    lines = run_command("--cases cases -v --room 2M --step 1M --repeats 2 solve").stderr.lines()
    expect lines.map(line => copy line.cut(',').0)
      == List<Text>.filled(2, "a.in at 2 MiB: passed")
        + List<Text>.filled(8, "a.in at 1 MiB: passed")
  })
}

test "one crash makes a solution flaky" {
  with_solution(right, () => {
    Exec.register_once("solve", Script { code: 1 })
    result = run_command("--cases cases solve")
    expect result.exit_code == 1 and result.stdout.starts_with("Flaky: a.in")
  })
}

test "the teacher's mistakes aren't blamed on the solution" {
  (arguments, message) = each(
    ("--cases cases", "too few arguments"),
    ("--cases cases missing", "can't run missing"),
    ("--cases nowhere solve", "no such file"),
    ("--cases lonely solve", "\"a.in\" has no answer"),
    ("--cases cases --step 1000 solve", "multiple of 4K"),
    ("--cases cases --step 2G --room 1G solve", "--step is larger than --room"),
    ("--cases cases --repeats 1 solve", "at least 2"),
    ("--cases cases --timeout 0s solve", "more than 0s"),
  )
  with_solution(right, () => {
    result = run_command(arguments)
    expect result.exit_code == 2 and result.stdout == ""
    expect result.stderr.contains(message)
  })
}

test "an input that isn't a regular file is refused, and nothing is run" {
  with_solution(right, () => {
    write_file("cases/b.in/inside", "")
    write_file("cases/b.out", "42\n")
    expect run_command("--cases cases solve")
      == CommandResult { exit_code: 2, stderr: "memlimit: \"b.in\" isn't a regular file\n" }
    expect Exec.calls.is_empty()
  })
}

test "--room may be as high as the shell's own hard limit, and no higher" {
  with_solution(right, () => {
    Process.resource_limit.answer_next(:ok(512 * mib, gib))
    expect run_command("--cases cases --room 1048580K solve") == CommandResult {
      exit_code: 2,
      stderr: "memlimit: --room is above this shell's own limit of 1048576 KiB\n",
    }

    expect Exec.calls.is_empty()

    Process.resource_limit.answer_next(:ok(512 * mib, gib))
    expect run_command("--cases cases --room 1G solve").exit_code == 0
  })
}

test "a solution that can't be killed ends the tool, and no other run begins" {
  with_solution(Script { steps: [:sleep(1h)] }, () => {
    Exec.signal.answer_next(:done)  // It has no effect.
    expect run_command("--cases cases solve")
      == CommandResult { exit_code: 2, stderr: "memlimit: the solution can't be killed\n" }
    expect Exec.calls.size == 1
  })
}

test "a sweep that fails ends the tool, and no other run begins" {
  with_solution(right, () => {
    Exec.adopted.answer_next(:ok([]))  // This look comes before the first run.
    Exec.adopted.answer_next(:failed(:busy))
    expect run_command("--cases cases solve")
      == CommandResult { exit_code: 2, stderr: "memlimit: can't list the running processes\n" }
    expect Exec.calls.size == 1
  })
}

type Damage = removed | denied | folder | pipe | link_to_device | link_to_nothing | link_to_itself

fn damage_file(path: Path, damage: Damage) {
  if damage is :denied {
    main_host().edit_disk(disk => disk.denied.push(path.display().trim_prefix("/here/")))
    return
  }

  main_host().run_function(() => {
    io.remove(path)
    match damage {
      :removed | :denied => {}
      :folder => io.make_folders(path)
      :pipe => file_details.make_pipe(path, 0x1a4)
      :link_to_device => file_details.make_symlink("/dev/null", path)
      :link_to_nothing => file_details.make_symlink("nowhere", path)
      :link_to_itself => file_details.make_symlink(path, path)
    }
  })
}

test "an input that's damaged at any point is named, if a run still needs it" {
  damage = each(Damage.all)
  runs_begun = each(1..=14)
  with_solution(Script { steps: [:sleep(3ms), :stdout("42\n")] }, () => {
    add_case_b()
    briefly = "--cases cases --room 2M --step 1M --repeats 2"
    runs = run_command("{briefly} -v solve").stderr.lines().map(line => copy line)
    expect runs.size == 14

    tool = start_command("{briefly} solve")
    while Exec.calls.size < runs.size + runs_begun { scenarios.wait(1ms) }
    damage_file("/here/cases/b.in", damage)
    code = tool.wait_for_exit(1h)
    if runs[runs_begun..].find_where(run => run.starts_with("b.in")) is some(others) {
      expect code == 2 and tool.stdout() == ""
      expect tool.stderr().starts_with("memlimit: \"cases/b.in\"")
        and tool.stderr().lines().size == 1
      expect Exec.calls.size == runs.size + runs_begun + others
    } else {
      expect code == 0 and tool.stderr() == ""
    }
  })
}

test "any file of a case that's damaged from the start is named, and nothing is run" {
  damage = each(Damage.all)
  name = each("a.in", "a.out", "b.in", "b.out")
  with_solution(right, () => {
    add_case_b()
    damage_file(system.any_path("/here/cases/{name}"), damage)
    result = run_command("--cases cases --step 1G solve")
    if damage is :removed and name.ends_with(".in") {
      expect result.exit_code == 0  // An answer by itself isn't a case.
    } else {
      expect result.exit_code == 2 and result.stdout == "" and Exec.calls.is_empty()
      expect result.stderr.lines().size == 1 and result.stderr.contains(name)
    }
  })
}

const on_list = "--cases cases --room 4M --step 1M --repeats 2 --solutions list"

test "an input that would be skipped is named, with what to do, and nothing is run" {
  arguments = each("--cases cases solve", on_list)
  (input, message) = each(
    ("B.IN", `"B.IN" would be skipped: rename it to end in .in, in lower case`),
    ("big/z.in", `"big/z.in" would be skipped: move that subfolder's cases up into cases`),
  )
  with_solution(right, () => {
    write_file("list", "accept ann solve\n")
    write_file("cases/{input}", "7 6\n")
    expect run_command(arguments) == CommandResult { exit_code: 2, stderr: "memlimit: {message}\n" }
    expect Exec.calls.is_empty()
  })
}

test "an answer that begins with a byte order mark is named, and nothing is run" {
  with_solution(right, () => {
    add_case_b(answer: "\u{feff}42\n")
    expect run_command("--cases cases solve") == CommandResult {
      exit_code: 2,
      stderr: "memlimit: \"b.out\" begins with a byte order mark: save it without one\n",
    }

    expect Exec.calls.is_empty()
  })
}

test "a list may begin with a byte order mark" {
  with_solution(right, () => {
    write_file("list", "\u{feff}# Week 3\naccept ann solve\n")
    expect run_command(on_list) == CommandResult {
      exit_code: 0,
      stdout: "ann: accepted, needs 1.0 MiB\nLimit to set: 2 MiB (ulimit -v 2048)\n",
    }
  })
}

test "a list gets a limit, and each of its commands gets its own arguments" {
  with_solution(right, () => {
    write_file("list", "accept ann solve --step 'a b'\naccept bob solve\n")
    expect run_command(on_list) == CommandResult {
      exit_code: 0,
      stdout: "ann: accepted, needs 1.0 MiB\nbob: accepted, needs 1.0 MiB\n"
        + "Limit to set: 2 MiB (ulimit -v 2048)\n",
    }

    expect Exec.calls[..2] == [["solve", "--step", "a b"], ["solve"]]
  })
}

test "a list exits with 1 if there's no limit, or a rejected solution isn't stopped" {
  (more, margin, ending) = each(
    ("", 301, "No limit: 5 MiB would be above --room.\n"),
    ("accept bug crash", 25, "No limit: an accepted solution has no figure.\n"),
    ("reject lean solve", 0, "not stopped\nLimit to set: 1 MiB (ulimit -v 1024)\n"),
    ("reject bug crash", 300, "raise --room.\nLimit to set: 4 MiB (ulimit -v 4096)\n"),
  )
  with_solution(right, () => {
    Exec.register("crash", Script { code: 1 })
    write_file("list", "accept ann solve\n{more}")
    result = run_command("{on_list} --margin {margin}")
    expect result.exit_code == 1 and result.stdout.ends_with(ending) and result.stderr == ""
  })
}

test "--at-most cuts a list's limit, and --help has it" {
  with_solution(right, () => {
    write_file("list", "accept ann solve\n")
    expect run_command("{on_list} --at-most 1M") == CommandResult {
      exit_code: 0,
      stdout: "ann: accepted, needs 1.0 MiB\nThe margin was cut to fit --at-most.\n"
        + "Limit to set: 1 MiB (ulimit -v 1024)\n",
    }

    expect run_command("{on_list} --at-most 2M") == run_command(on_list)
    expect run_command("--help").stdout.contains("--at-most SIZE")
  })
}

test "--verbose begins each run's line with its solution's name" {
  with_solution(right, () => {
    write_file("list", "accept 'Ann Lee' solve ann\nreject hog solve hog\n")
    lines = run_command("{on_list} -v").stderr.lines().map(line => copy line)
    expect lines.size == Exec.calls.size
      and lines[0].starts_with("Ann Lee: a.in at 4 MiB: passed, ")
    for at, line in lines {
      expect line.starts_with(
        if Exec.calls[at][1] == "ann" { "Ann Lee: a.in" } else { "hog: a.in" }
      )
    }
  })
}

test "--timeout is for every solution in a list" {
  with_solution(right, () => {
    Exec.register("dawdle", Script { steps: [:sleep(500ms), :stdout("42\n")] })
    write_file("list", "accept ann solve\naccept bob dawdle\n")
    expect run_command("{on_list} --timeout 520ms").exit_code == 0
    expect run_command("{on_list} --timeout 480ms").stdout.contains("2 runs: ran out of time")
  })
}

test "a mistake in a list or its options is found before any run" {
  (arguments, list, message) = each(
    (on_list, "accept ann solve\n\n# Again\nreject ann solve\n", "line 4"),
    (on_list, "reject hog solve\n", "accepts no solution"),
    ("--cases cases --solutions nowhere", "", "\"nowhere\": no such file"),
    ("--cases cases --solutions lonely", "", "\"lonely\""),
    ("--cases lonely --solutions list", "accept ann solve", "\"a.in\" has no answer"),
    ("{on_list} solve", "accept ann solve", "can't be given with a command"),
    ("--cases cases --margin 25 solve", "", "--margin needs --solutions"),
    ("{on_list} --margin -1", "accept ann solve", "0 or more"),
    ("{on_list} --margin 2.5", "accept ann solve", "has to be an integer"),
    ("--cases cases --at-most 24M solve", "", "--at-most needs --solutions"),
    ("--cases cases --at-most 24M", "", "--at-most needs --solutions"),
    ("{on_list} --at-most 22500K", "accept ann solve", "--at-most must be a whole number of MiB"),
    ("{on_list} --at-most 0", "accept ann solve", "--at-most must be a whole number of MiB"),
  )
  with_solution(right, () => {
    write_file("list", list)
    result = run_command(arguments)
    expect result.exit_code == 2 and result.stdout == "" and Exec.calls.is_empty()
    expect result.stderr.contains(message)
  })
}

test "with a list, a --room above the shell's own hard limit is refused before any run" {
  with_solution(right, () => {
    write_file("list", "accept ann solve")
    Process.resource_limit.answer_next(:ok(2 * mib, 2 * mib))
    expect run_command(on_list).exit_code == 2 and Exec.calls.is_empty()
  })
}

test "a program that can't be started is found before anything is short of room" {
  with_solution(right, () => {
    write_file("list", "accept ann solve\naccept bob solve\nreject hog missing\n")
    result = run_command("{on_list} -v")
    expect result.exit_code == 2 and result.stdout == ""
    lines = result.stderr.lines().map(line => copy line.cut(',').0)
    expect lines[..2] == ["ann: a.in at 4 MiB: passed", "bob: a.in at 4 MiB: passed"]
    expect lines.size == 3 and lines[2].starts_with("memlimit: can't run missing")
  })
}

test "of several mistakes, --room's is reported first, then the list's, then the folder's" {
  (hard_limit, list, message) = each(
    (gib, "wrong", "--room is above"),
    (4 * gib, "wrong", "line 1 of the list"),
    (4 * gib, "accept ann missing", "\"a.in\" has no answer"),
  )
  with_solution(right, () => {
    write_file("list", list)
    Process.resource_limit.answer_next(:ok(hard_limit, hard_limit))
    result = run_command("--cases lonely --solutions list")
    expect result.exit_code == 2 and result.stderr.contains(message)
  })
}
