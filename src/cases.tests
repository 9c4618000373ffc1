import system { FakeDisk }

with Fs, Disk, FileInfo, FileControl = FakeDisk.new()

fn load_files(names: [Str]) -> List<Text> {
  io.make_folders("cases")
  for name in names { io.save("cases/{name}", "1\n") }
  load("cases").map(case => copy case.name)
}

test "pairs each input with its answer, and ignores other files" {
  expect load_files(["b.in", "b.out", "a.in", "a.out", "c.out", "notes.txt"]) == ["a.in", "b.in"]
}

test "an input with no answer isn't skipped" {
  expect load_files(["a.in", "a.out", "b.in"]) fails error.Error { .. }
}

test "there has to be an input" { expect load_files(["a.txt"]) fails error.Error { .. } }
