// Amounts of memory, as the teacher types and reads them.
import printf
import settings

pub const kib = 1024
pub const mib = 1024 * kib
pub const gib = 1024 * mib

// The kernel counts address space in pages, and this is the smallest.
const page_bytes = 4 * kib

// A size on the command line, such as 64K or 1.5G.
pub data Limit { bytes: Int } where bytes > 0

pub Limit is Shown, FromText {
  misfit = "must be a multiple of 4K, such as 64K or 2G"

  fn text(self) -> Text { format_limit(@bytes) }

  fn read(text: Str) -> Limit? {
    bytes = try settings.SizeBase.binary.parse_size(text)
    if bytes > 0 and bytes % page_bytes == 0 { Limit { bytes } } else { none }
  }
}

// A size on the command line that's a whole number of MiB, such as 24M or 1.5G.
pub data WholeMib { bytes: Int } where bytes >= mib, bytes % mib == 0

pub WholeMib is Shown, FromText {
  misfit = "must be a whole number of MiB, at least 1, such as 24M or 2G"

  fn text(self) -> Text { format_limit(@bytes) }

  fn read(text: Str) -> WholeMib? {
    limit = try Limit.read(text)
    if limit.bytes % mib == 0 { WholeMib { bytes: limit.bytes } } else { none }
  }
}

// A limit is never rounded down, since a little less may fail. This gives it exactly.
pub fn format_limit(bytes: Int) -> Text {
  if bytes % gib == 0 { return "{bytes / gib} GiB" }
  if bytes % mib == 0 { return "{bytes / mib} MiB" }
  "{bytes / kib} KiB"
}

// Rounds up to a tenth of a MiB, to be read at a glance.
pub fn format_limit_briefly(bytes: Int) -> Text {
  if bytes < mib { return format_limit(bytes) }
  tenths = (bytes.ceil_div(kib) * 10).ceil_div(mib / kib)
  "{tenths / 10}.{tenths % 10} MiB"
}

// Memory that was seen in use. It may be rounded down, so it won't do for a limit.
pub fn format_usage(bytes: Int) -> Text { printf.format_size(bytes, :binary) }

expect Limit.read("1.5g") == Limit { bytes: 1536 << 20 }
expect Limit.read(each("0", "1000", "6K", "-4K", "lots")) is none
expect WholeMib.read(each("21M", "21504K", "22020096")) == WholeMib { bytes: 21 << 20 }
expect WholeMib.read(each("0", "0M", "24", "512K", "1.5M", "22500K", "-1M", "lots")) is none
expect format_limit((20 << 20) + 4096) == "20484 KiB"

test "a limit reads back as it's printed" (pages: u32) {
  limit = Limit { bytes: (Int(pages) + 1) * page_bytes }
  expect Limit.read(limit.text()) == limit
}
