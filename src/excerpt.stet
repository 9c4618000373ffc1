// Sums up a solution's standard error in one line, however much it writes. Go, Java and Rust give
// the cause of a crash first, and Python gives it last, so both ends are kept.

const kept_bytes = 4096
const shown_bytes = 80

pub type Excerpt { head: List<u8> = [], tail: List<u8> = [] }

pub fn Excerpt.new() -> Excerpt { Excerpt {} }

pub fn Excerpt.add(edit self, chunk: [u8]) {
  @head.extend(chunk.first_items(kept_bytes - @head.size))
  @tail.extend(chunk.last_items(kept_bytes))
  if @tail.size > kept_bytes { @tail.remove_range(0, @tail.size - kept_bytes) }
}

pub fn Excerpt.summary(self) -> Text {
  (first, _) = @head.trim().cut('\n')
  (before, after) = @tail.trim().cut_last('\n')
  last = after else before
  if first == last { shorten(first) } else { "{shorten(first)} ... {shorten(last)}" }
}

fn shorten(line: [u8]) -> Text {
  text = line.trim().utf8_lossy()
  if text.size <= shown_bytes { text } else { "{text.first_bytes(shown_bytes)}..." }
}
