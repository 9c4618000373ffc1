// Reads the teacher's list of solutions. Each line is `accept` or `reject`, a name and a command.
import system
import ./cases { byte_order_mark }

const blanks = ascii_set(" \t\r")

pub type Role = accept | reject

pub data Entry { role: Role, name: Text, program: Text, arguments: List<Text> }

pub table Mistake | message: LogLine {
  unknown_role    | "expected accept or reject"
  no_name         | "the name is missing or empty"
  repeated_name   | "an earlier line has the same name"
  no_command      | "expected a command after the name"
  unclosed_quote  | "a quote isn't closed"
}

pub type BadList = bad_line(number: Int, Mistake) | nothing_accepted

pub BadList is Shown {
  fn text(self) -> LogLine {
    match self {
      :bad_line(number, mistake) => "line {number} of the list: {mistake.message}"
      :nothing_accepted => "the list accepts no solution"
    }
  }
}

// Returns the solutions in the list's order.
pub fn parse(list: [u8]) -> List<Entry> {
  unmarked = list.strip_prefix(byte_order_mark) else list
  var entries = List<Entry>(), names = Set<Text>()
  for index, line in unmarked.split('\n').list() {
    first = line.get(line.skip(0, blanks)) else continue
    if first == '#' { continue }

    entry = parse_entry(line) catch mistake { fail BadList.bad_line(index + 1, mistake) }
    if names.has(entry.name) { fail BadList.bad_line(index + 1, :repeated_name) }
    names.add(entry.name)
    entries.push(entry)
  }

  if not entries.any(entry => entry.role is :accept) { fail BadList.nothing_accepted }
  entries
}

fn parse_entry(line: [u8]) -> Entry {
  words = split_words(line)
  role = Role.from_name(words[0]) else fail Mistake.unknown_role
  if words.size < 2 or words[1].is_empty() { fail Mistake.no_name }
  if words.size < 3 or words[2].is_empty() { fail Mistake.no_command }
  Entry { role, name: words[1], program: words[2], arguments: copy words[3..] }
}

// Bytes that aren't UTF-8 are escaped, as they are on the command line, so any file can be named.
fn split_words(line: [u8]) -> List<Text> {
  var words = List<Text>(), at = line.skip(0, blanks)
  while at < line.size {
    var word = List<u8>()
    while at < line.size and not blanks.has(line[at]) {
      byte = line[at]
      at += 1
      if byte is '"' | '\'' {
        size = line[at..].find(byte) else fail Mistake.unclosed_quote
        word.extend(line[at..at + size])
        at += size + 1
      } else {
        word.push(byte)
      }
    }

    words.push(system.decode_file_name(word))
    at = line.skip(at, blanks)
  }

  words
}
