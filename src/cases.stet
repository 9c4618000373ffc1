// Finds the teacher's inputs and answers: NAME.in and NAME.out, side by side in one folder.
import error
import io
import ./answer { Answer }

// Some editors begin a file with this, and don't show it.
pub const byte_order_mark = "\u{feff}"

pub data Case { name: Text, input: Path, answer: Answer }

// Returns at least one case, in order of their names.
pub fn load(folder: Path) -> List<Case> {
  var cases = List<Case>()
  for name in io.list_names(folder) {
    check_nothing_skipped(folder, name)
    stem = name.strip_suffix(".in") else continue
    input = file_in(folder, name)
    check_input(input, name)
    cases.push(Case { name, input, answer: read_answer(folder, stem) })
  }

  if cases.is_empty() {
    fail error.other("{folder} has no inputs: expected NAME.in and NAME.out")
  }

  cases
}

// An input isn't read until a run needs it. This finds an unusable one before any run is made.
fn check_input(input: Path, name: Str) {
  // Every run opens it afresh, so a pipe won't do. Unlike `open_regular`, this looks before it
  // opens, so a socket or a link to nothing, which can't be opened, gets this message too.
  if io.stat(input)?.kind != :file { fail error.other("{name} isn't a regular file") }

  // Opening it is the only sure way to learn whether it may be read.
  _ = io.open(input)
}

// The answer is read now and never again, so it's the open file that has to be a regular one.
fn read_answer(folder: Path, stem: Str) -> Answer {
  (input_name, name) = ("{stem}.in", "{stem}.out")
  file = open_regular(file_in(folder, name)) catch io.Error { reason: :missing, .. } {
    fail error.other("{input_name} has no answer: expected {stem}.out beside it")
  }

  expected = file.read_all()
  if expected.starts_with(byte_order_mark) {
    fail error.other("{name} begins with a byte order mark: save it without one")
  }

  Answer(expected)
}

// An input that's passed over could make the limit too low. So this fails if `name` is one in the
// wrong capitals, or is a subfolder that holds one.
fn check_nothing_skipped(folder: Path, name: Str) {
  if names_in(file_in(folder, name)).first_where(looks_like_input) is some(input) {
    culprit = "{name}/{input}"
    fail error.other("{culprit} would be skipped: move that subfolder's cases up into {folder}")
  }

  if looks_like_input(name) and not name.ends_with(".in") {
    fail error.other("{name} would be skipped: rename it to end in .in, in lower case")
  }
}

fn looks_like_input(name: Str) -> Bool { name.lower_ascii().ends_with(".in") }

// Returns nothing unless the path leads to a folder that can be read.
fn names_in(path: Path) -> List<Text> {
  io.list_names(path) catch e {
    if e.reason.is_transient() { fail e }
    []
  }
}

// Opens a case's file. It's the open file that's checked, since the path may lead to another at any
// moment.
pub fn open_regular(path: Path) -> io.File {
  claim if succeeds {
    io.open(path) returned result
      and any io.File.stat(file) returned stat { file == result and stat.kind == :file }
  }

  file = io.open(path)
  if file.stat().kind != :file { fail error.other("{path} isn't a regular file") }
  file
}

// The folder is the teacher's own, and may link to large inputs that are kept elsewhere.
fn file_in(folder: Path, name: Str) -> Path {
  path: Path = "{folder}/{name}"
  path.any_links()
}
