// Decides whether a solution's output is the expected answer.
//
// Blanks at the ends of lines, and blank lines at the end, don't count. The output is checked as it
// arrives and isn't kept, since a starved solution may print without end.
part answer_proofs

// The rule. Only claims use these, and the code below shares nothing with them.
spec fn is_padding(byte: u8) -> Bool { byte == ' ' or byte == '\t' or byte == '\r' }

spec fn without_end_blanks(text: [u8]) -> [u8] {
  claim result.is_prefix_of(text)

  last = text.last() else return []
  if is_padding(last) { without_end_blanks(text[..text.size - 1]) } else { text }
}

spec fn without_end_breaks(text: [u8]) -> [u8] {
  claim result.is_prefix_of(text) and result.last() != '\n'
  claim every i in result.size..text.size { text[i] == '\n' }

  last = text.last() else return []
  if last == '\n' { without_end_breaks(text[..text.size - 1]) } else { text }
}

// Leaves out the blanks before each line break.
spec fn with_lines_trimmed(text: [u8]) -> [u8] {
  last = text.last() else return []
  before = with_lines_trimmed(text[..text.size - 1])
  if last == '\n' { without_end_blanks(before) + [last] } else { before + [last] }
}

// An output is right if this is the same for it as for the answer.
pub spec fn what_counts(text: [u8]) -> [u8] {
  without_end_breaks(without_end_blanks(with_lines_trimmed(text)))
}

spec fn is_visible(byte: u8) -> Bool { not is_padding(byte) and byte != '\n' }

// No output is right that has lost, gained, changed or moved a visible byte.
pub proof fn visible_bytes_count(text: [u8]) {
  claim what_counts(text).filter(is_visible) == text.filter(is_visible)

  trimming_keeps_visible(text)
  ends_are_invisible(with_lines_trimmed(text))
}

// Every other blank and line break counts too, if no line ends in a blank and the last isn't empty.
pub proof fn inner_spacing_counts(text: [u8]) {
  require text.last() is some(last) and is_visible(last)
  require every i in 1..text.size { not (is_padding(text[i - 1]) and text[i] == '\n') }
  claim what_counts(text) == text

  nothing_to_trim(text)
}

// No output is wrong just because of a blank before a line break, or of either at the very end.
pub proof fn end_spacing_is_ignored(text: [u8], spacing: u8, rest: [u8]) {
  require not is_visible(spacing)
  claim what_counts(text + [spacing]) == what_counts(text)
  claim if spacing != '\n' {
    what_counts(text + [spacing, '\n'] + rest) == what_counts(text + ['\n'] + rest)
  }

  if spacing != '\n' { stays_the_same(text + [spacing, '\n'], text + ['\n'], rest) }
}

// An expected answer. `bytes` has it without the blanks that don't count.
pub type Answer { bytes: List<u8>, pub readonly text: ProofOnly<List<u8>> }
  claim @bytes == what_counts(@text)

fn is_blank(byte: u8) -> Bool { byte is ' ' | '\t' | '\r' }

pub fn Answer.new(expected: [u8]) -> Answer {
  claim result.text == expected

  var bytes = List<u8>()
  for at, byte in expected {
    invariant bytes == with_lines_trimmed(expected[..at])

    if byte == '\n' { drop_end_blanks(edit bytes) }
    bytes.push(byte)
  }

  drop_end_blanks(edit bytes)
  while bytes.last() == '\n' {
    invariant without_end_breaks(bytes) == what_counts(expected)

    _ = bytes.pop()
  }

  Answer { bytes, text: proof_only(expected) }
}

fn drop_end_blanks(edit bytes: List<u8>) {
  claim bytes == without_end_blanks(old bytes)

  while bytes.last() is some(last) and is_blank(last) { _ = bytes.pop() }
}

// Follows one run's output through an answer.
pub type Checker {
  expected: [u8],
  progress: Progress = Progress {},
  pub readonly answer: ProofOnly<List<u8>>,
  pub readonly output: ProofOnly<List<u8>> = proof_only([]),  // all that has been added
}
  claim @expected == what_counts(@answer)
  claim @progress.describes(with_lines_trimmed(@output), @expected)

pub fn Answer.checker(self) -> Checker {
  claim result.answer == @text and result.output.is_empty()

  Checker { expected: @bytes, answer: @text }
}

pub fn Checker.add(edit self, chunk: [u8]) {
  claim @output == old @output + chunk and @answer == old @answer

  for at, byte in chunk {
    // The counters stand for all the output up to this byte, wherever it was cut into chunks.
    invariant @progress.describes(with_lines_trimmed(@output + chunk[..at]), @expected)

    if @progress.is_wrong {
      proof stays_wrong(@output + chunk[..at], chunk[at..], @expected)
      break
    }

    spec text = with_lines_trimmed(@output + chunk[..at])
    if byte == '\n' {
      @progress.end_line(@expected, proof_only(text))
    } else {
      @progress.add_to_line(@expected, byte, proof_only(text))
    }
  }

  @output = proof_only(@output + chunk)
}

// Whether the output so far is the whole answer.
pub fn Checker.is_right(self) -> Bool {
  claim result == (what_counts(@output) == what_counts(@answer))

  not @progress.is_wrong and @progress.matched == @expected.size
}

type Progress {
  // How much of the answer is matched, up to the output's last visible byte or line break.
  matched: Int = 0,
  // The blanks since then. They only have to match if something visible follows on their line.
  blanks: Int = 0,
  do_blanks_match: Bool = true,
  is_wrong: Bool = false,
}

fn Progress.end_line(edit self, expected: [u8], text: ProofOnly<List<u8>>) {
  proved require not @is_wrong and @describes(text, expected)
  claim @describes(without_end_blanks(text) + ['\n'], expected)

  @blanks = 0
  @do_blanks_match = true
  if @matched == expected.size { return }
  if expected[@matched] == '\n' { @matched += 1 } else { @is_wrong = true }
}

fn Progress.add_to_line(edit self, expected: [u8], byte: u8, text: ProofOnly<List<u8>>) {
  proved require not @is_wrong and @describes(text, expected) and byte != '\n'
  claim @describes(text + [byte], expected)

  matches = @do_blanks_match and expected.get(@matched + @blanks) == byte
  if is_blank(byte) {
    @blanks += 1
    @do_blanks_match = matches
  } else if matches {
    @matched += @blanks + 1
    @blanks = 0
  } else {
    @is_wrong = true
  }
}
