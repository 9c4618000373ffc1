test "reads each solution in order, and skips blank lines and comments" {
  list =
    "# Ann's week\naccept ann ./ann --fast\r\n \t\r\n\t #x\n  reject\r'A hog'\t\"old work/hog\""
  expect parse(list) == [
    Entry { role: :accept, name: "ann", program: "./ann", arguments: ["--fast"] },
    Entry { role: :reject, name: "A hog", program: "old work/hog", arguments: [] },
  ]
}

expect split_words(`a"b c"'d'e "" ''""`) == ["ab cde", "", ""]
expect split_words(`"it's" '"'`) == ["it's", "\""]
expect split_words("' \t\r'") == [" \t\r"]

// Nothing else is special.
expect split_words(`a\ b "c\" #d $e ~ * >f;`) == [`a\`, "b", `c\`, "#d", "$e", "~", "*", ">f;"]
expect split_words("a\u{c}b\u{b}c\u{a0}d") == ["a\u{c}b\u{b}c\u{a0}d"]

test "a mistake is reported with its line, counting every line" {
  (line, mistake) = each(
    ("Accept bob ./bob", Mistake.unknown_role),
    ("'#' bob ./bob", Mistake.unknown_role),
    ("\u{c}", Mistake.unknown_role),
    ("reject", Mistake.no_name),
    ("reject '' ./bob", Mistake.no_name),
    ("reject 'a'nn ./bob", Mistake.repeated_name),
    ("reject bob \r", Mistake.no_command),
    ("reject bob \"\" ./bob", Mistake.no_command),
    ("reject bob ./bob 'a\nb'", Mistake.unclosed_quote),
    ("reject bob ./bob \"a'", Mistake.unclosed_quote),
  )
  expect parse("accept ann ./ann\r\n\n# A\rcomment\n{line}\nwrong too") fails :bad_line(4, mistake)
}

test "a list has to accept something" {
  expect parse(each("", "# accept ann ./ann\n", "reject hog ./hog\n")) fails :nothing_accepted
}

test "any words can be written with quotes, and are read back" (arguments: List<List<u8>>) {
  words = arguments.map(word => word.filter(byte => byte != '\n'))
  var list: List<u8> = copy "accept ann ./ann".bytes
  for word in words { list.extend(concat([" '", word.replace("'", `'"'"'`), "'"])) }
  expect parse(list)[0].arguments.map(word => system.raw_name_bytes(word)) == words
}

test "any line is skipped, read or refused as that line" (line: List<u8>) {
  entries = parse(concat(["accept ann ./ann\n", line.filter(byte => byte != '\n')])) catch e {
    expect e is :bad_line(2, _)
    return
  }

  expect entries.size <= 2
}

fn entries_or_mistake(list: [u8]) -> (List<Entry>, BadList?) {
  entries = parse(list) catch mistake { return ([], mistake) }
  (entries, none)
}

test "any list reads the same after a byte order mark" (rest: List<u8>) {
  list = concat([each("accept ann ./ann", "reject ", "#", " ", "\n"), rest, "\naccept bob ./bob"])
  expect entries_or_mistake(concat(["\u{feff}", list])) == entries_or_mistake(list)
}

// A mark anywhere else is ordinary text.
expect parse("{each("\u{feff}", " ")}\u{feff}accept ann ./ann") fails :bad_line(1, :unknown_role)
expect parse("\n\u{feff}accept ann ./ann") fails :bad_line(2, :unknown_role)
expect parse("accept \u{feff}ann ./ann")[0].name == "\u{feff}ann"
