fn accepts(expected: Str, output: Str) -> Bool {
  answer = Answer(expected)
  var checker = answer.checker()
  checker.add(output)
  checker.is_right()
}

test "blanks at the ends of lines and of the output don't count" {
  expect accepts("1 2\n3\n", each("1 2\n3\n", "1 2\n3", "1 2 \r\n3\t\r\n", "1 2\n3\n\n \n"))
  expect accepts("1 2 \r\n3\r\n\r\n", "1 2\n3")
  expect accepts("", each("", "\n"))
}

test "any difference but blanks at the ends makes an answer wrong" {
  expect not accepts("1 2\n3\n", each("", "1 2\n", "1 2\n34\n", "1 2\n3\n4\n", "1 2\n3\0"))
  expect not accepts("1 2\n3\n", each("1  2\n3\n", "1\t2\n3\n", " 1 2\n3\n", "1 2\n\n3\n", "1 2 3"))
  expect not accepts("", "0")
}

// The rule, written the slow way.
fn lines_that_count(text: Str) -> List<Text> {
  var lines = List<Text>()
  for line in text.split('\n') { lines.push(line.trim_end()) }
  while lines.last() is some(last) and last.is_empty() { _ = lines.pop() }
  lines
}

fn texts_up_to(size: Int) -> List<Text> {
  if size == 0 { return [""] }
  var texts: List<Text> = [""]
  for rest in texts_up_to(size - 1) {
    for first in ["a", " ", "\t", "\n"] { texts.push("{first}{rest}") }
  }

  texts
}

test "the checker agrees with the slow way on every pair of short texts" {
  texts = texts_up_to(4)
  for expected in texts {
    for output in texts {
      expect accepts(expected, output) == (lines_that_count(expected) == lines_that_count(output))
    }
  }
}

table Piece | text: Str {
  letter    | "a"
  other     | "b"
  space     | " "
  carriage  | "\r"
  newline   | "\n"
}

test "the checker agrees with the slow way on a nearly right output that arrives in pieces" (
  pieces: List<Piece>,
  position: u8,
  inserted: Piece,
) {
  expected = pieces.map(piece => piece.text).join("")
  var output = copy pieces
  output.insert(Int(position) % (pieces.size + 1), inserted)

  answer = Answer(expected)
  var checker = answer.checker()
  for piece in output { checker.add(piece.text) }
  printed = output.map(piece => piece.text).join("")
  expect checker.is_right() == (lines_that_count(expected) == lines_that_count(printed))
}
