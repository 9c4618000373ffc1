import file_details
import system { FakeDisk }

with Fs, Disk, FileInfo, FileControl = FakeDisk.new()

fn load_files(names: [Str]) -> List<Text> {
  io.make_folders("cases")
  for name in names { io.save("cases/{name}", "1\n") }
  load("cases").map(case => copy case.name)
}

test "pairs each input with its answer, and ignores other files" {
  expect load_files(["b.in", "b.out", "a.in", "a.out", "c.out", "notes.txt"]) == ["a.in", "b.in"]
}

test "an input with no answer isn't skipped" {
  expect load_files(["a.in", "a.out", "b.in"]) fails error.Error { .. }
}

test "there has to be an input" { expect load_files(["a.txt"]) fails error.Error { .. } }

// Where a file may be, and whether an input there has to be noticed.
table Place        | folder: Path    | is_in_reach: Bool {
  top              | "cases"         | true
  subfolder        | "cases/big"     | true
  hidden_subfolder | "cases/.big"    | true
  linked_subfolder | "linked"        | true
  deeper           | "cases/big/old" | false
  unreadable       | "cases/barred"  | false
}

test "an input within reach is either used or named, and any other file changes nothing" {
  place = each(Place.all)
  input_endings = [".in", ".IN", ".In", ".iN"]
  ending = each(".in", ".IN", ".In", ".iN", ".out", ".OUT", ".in.bak", ".INI", "_in", "IN")
  stem = each("", "B", "z.1")
  for other in Place.all { io.make_folders(other.folder) }
  file_details.make_symlink("../linked", "cases/linked")
  file_details.make_symlink("nowhere", "cases/dangling")
  file_details.make_symlink("circle", "cases/circle")
  for name in ["{stem}{ending}", "{stem}.out"] { io.save("{place.folder}/{name}", "1\n") }
  Fs.denied.push("cases/barred")

  has_to_count = place.is_in_reach and input_endings.has(ending)
  names = load_files(["a.in", "a.out"]) catch e {
    expect has_to_count and (place, ending) != (Place.top, ".in")
    subfolder = place.folder.display().trim_prefix("cases")
    expect "{e}".contains("{subfolder}/{stem}{ending}".trim_prefix("/"))
    return
  }

  expect names.filter(name => name != "a.in") == if has_to_count { ["{stem}{ending}"] } else { [] }
}

test "an answer is refused if a whole byte order mark begins it, and is otherwise kept as it is" {
  (before, after) = (each("", " ", "\n", "4"), each("", "2\n"))
  mark = "\u{feff}".bytes[..each(0..=3)]
  text = concat([before, mark, after])
  io.make_folders("cases")
  io.save("cases/a.out", text)
  for other in ["a.in", "unused.out"] { io.save("cases/{other}", "\u{feff}1\n") }

  is_marked = before == "" and mark.size == 3
  cases = load("cases") catch e {
    expect is_marked and "{e}".contains("a.out") and "{e}".contains("byte order mark")
    return
  }

  var checker = cases[0].answer.checker()
  checker.add(text)
  expect not is_marked and checker.is_right()
}

fn refusal_of(names: [Str]) -> Text {
  _ = load_files(names) catch e { return "{e}" }
  panic("expected a refusal")
}

test "a link to nothing is an irregular file as an input, and a missing one as an answer" {
  (link, other, message) = each(
    ("a.in", "a.out", `"a.in" isn't a regular file`),
    ("a.out", "a.in", `"a.in" has no answer: expected a.out beside it`),
  )
  io.make_folders("cases")
  file_details.make_symlink("nowhere", "cases/{link}")
  expect refusal_of([other]) == message
}

test "an input that can't be opened is refused before its answer is looked for" {
  io.make_folders("cases")
  io.save("cases/a.in", "1\n")
  file_details.chmod("cases/a.in", 0)
  expect refusal_of([]) == `"cases/a.in": access is denied`
}
