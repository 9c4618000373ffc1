// Why a Checker, which keeps none of the output, gives the verdict that `what_counts` does.
part of answer

// The text is the start of the answer, or else all of it and then some line breaks.
spec fn fits(text: [u8], expected: [u8]) -> Bool {
  every i, byte in text {
    byte == if i < expected.size { expected[i] } else { '\n' }
  }
}

// What each field means, where `text` is the output so far with its finished lines trimmed.
spec fn Progress.describes(self, text: [u8], expected: [u8]) -> Bool {
  settled = without_end_blanks(text)
  if @is_wrong { return not fits(settled, expected) }
  fits(settled, expected)
    and @matched == min(settled.size, expected.size)
    and @blanks == text.size - settled.size
    and @do_blanks_match == fits(text, expected)
}

// No later output can put a wrong one right, so it needn't be looked at.
proof fn stays_wrong(output: [u8], more: [u8], expected: [u8]) {
  require not fits(without_end_blanks(with_lines_trimmed(output)), expected)
  claim not fits(without_end_blanks(with_lines_trimmed(output + more)), expected)

  if more.size > 0 { stays_wrong(output, more[..more.size - 1], expected) }
}

proof fn ends_are_invisible(text: [u8]) {
  claim without_end_blanks(text).filter(is_visible) == text.filter(is_visible)
  claim without_end_breaks(text).filter(is_visible) == text.filter(is_visible)

  if text.size > 0 { ends_are_invisible(text[..text.size - 1]) }
}

proof fn trimming_keeps_visible(text: [u8]) {
  claim with_lines_trimmed(text).filter(is_visible) == text.filter(is_visible)

  if text.size > 0 {
    trimming_keeps_visible(text[..text.size - 1])
    ends_are_invisible(with_lines_trimmed(text[..text.size - 1]))
  }
}

proof fn nothing_to_trim(text: [u8]) {
  require every i in 1..text.size { not (is_padding(text[i - 1]) and text[i] == '\n') }
  claim with_lines_trimmed(text) == text

  if text.size > 0 { nothing_to_trim(text[..text.size - 1]) }
}

proof fn stays_the_same(a: [u8], b: [u8], more: [u8]) {
  require with_lines_trimmed(a) == with_lines_trimmed(b)
  claim with_lines_trimmed(a + more) == with_lines_trimmed(b + more)

  if more.size > 0 { stays_the_same(a, b, more[..more.size - 1]) }
}
