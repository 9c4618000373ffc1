// Decides whether a solution's output is the expected answer.
//
// Blanks at the ends of lines, and blank lines at the end, don't count. The output is checked as it
// arrives and isn't kept, since a starved solution may print without end.

// An expected answer, without the blanks that don't count.
pub type Answer { bytes: List<u8> }

fn is_blank(byte: u8) -> Bool { byte is ' ' | '\t' | '\r' }

pub fn Answer.new(expected: [u8]) -> Answer {
  var bytes = List<u8>()
  for byte in expected {
    if byte == '\n' {
      while bytes.last() is some(last) and is_blank(last) { _ = bytes.pop() }
    }

    bytes.push(byte)
  }

  while bytes.last() is some(last) and (is_blank(last) or last == '\n') { _ = bytes.pop() }
  Answer { bytes }
}

// Follows one run's output through an answer.
pub type Checker {
  expected: [u8],
  // How much of the answer is matched, up to the output's last visible byte or line break.
  matched: Int = 0,
  // The blanks since then. They only have to match if something visible follows on their line.
  blanks: Int = 0,
  do_blanks_match: Bool = true,
  is_wrong: Bool = false,
}

pub fn Answer.checker(self) -> Checker { Checker { expected: @bytes } }

pub fn Checker.add(edit self, output: [u8]) {
  for byte in output {
    if @is_wrong { return }
    if byte == '\n' { @end_line() } else { @add_to_line(byte) }
  }
}

fn Checker.end_line(edit self) {
  @blanks = 0
  @do_blanks_match = true
  if @matched == @expected.size { return }
  if @expected[@matched] == '\n' { @matched += 1 } else { @is_wrong = true }
}

fn Checker.add_to_line(edit self, byte: u8) {
  matches = @do_blanks_match and @expected.get(@matched + @blanks) == byte
  if is_blank(byte) {
    @blanks += 1
    @do_blanks_match = matches
  } else if matches {
    @matched += @blanks + 1
    @blanks = 0
  } else {
    @is_wrong = true
  }
}

// Whether the output so far is the whole answer.
pub fn Checker.is_right(self) -> Bool { not @is_wrong and @matched == @expected.size }
