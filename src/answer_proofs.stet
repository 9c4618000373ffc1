// Why a Checker, which keeps none of the output, gives the verdict that `what_counts` does.
part of answer

// The text is the start of the answer, or else all of it and then some line breaks.
spec fn fits(text: [u8], expected: [u8]) -> Bool {
  every i, byte in text {
    byte == if i < expected.size { expected[i] } else { '\n' }
  }
}

// What each field means, where `text` is the output so far with its finished lines trimmed.
spec fn Progress.describes(self, text: [u8], expected: [u8]) -> Bool {
  settled = without_end_blanks(text)
  if @is_wrong { return not fits(settled, expected) }
  fits(settled, expected)
    and @matched == min(settled.size, expected.size)
    and @blanks == text.size - settled.size
    and @do_blanks_match == fits(text, expected)
}

proof fn one_more_byte(output: [u8], byte: u8) {
  claim with_lines_trimmed(output + [byte])
    == if byte == '\n' {
      without_end_blanks(with_lines_trimmed(output)) + [byte]
    } else {
      with_lines_trimmed(output) + [byte]
    }
}

// No later output can put a wrong one right, so it needn't be looked at.
proof fn stays_wrong(output: [u8], more: [u8], expected: [u8]) {
  require not fits(without_end_blanks(with_lines_trimmed(output)), expected)
  claim not fits(without_end_blanks(with_lines_trimmed(output + more)), expected)

  if more.last() is some(last) {
    stays_wrong(output, more[..more.size - 1], expected)
    one_more_byte(output + more[..more.size - 1], last)
    prove output + more[..more.size - 1] + [last] == output + more
  }
}

proof fn fits_in_full(text: [u8], expected: [u8]) {
  require expected.last() != '\n'
  claim (without_end_breaks(text) == expected)
    == (fits(text, expected) and text.size >= expected.size)
}
