fn bodies(text: Str) -> List<Str> { split_lines(text).map(line => line.body) }

test "lines end at LF, CR LF or CR" {
  expect bodies("a\nb\r\nc\rd") == ["a", "b", "c", "d"]
  expect bodies("a\n\r\n") == ["a", "", ""]
  expect bodies("") == [""]
}

test "a line's body leaves out the padding around it" {
  line = split_lines("x\n  one two \t\ny")[1]
  expect line == Line { body: "one two", start: 4, indent: 2, width: 9, starts_page: false }
  expect line.first_word() == "one" and line.last_word() == "two"
}

test "widths are in columns, and not in bytes" {
  expect split_lines("café\ncafe\u{301}\n日本\n\tab\tc").map(line => line.width) == [4, 4, 4, 17]
}

test "a line of any kind of space is blank" {
  expect split_lines(each("", " \t", "\u{a0}", "\u{c}"))[0].is_blank()
}

test "a page break takes no columns, and is no part of the indent or the first word" {
  line = split_lines("x\n\u{c}  one two")[1]
  expect line == Line { body: "one two", start: 5, indent: 2, width: 9, starts_page: true }
  expect split_lines("{each("", "\u{feff}")}\u{c}\tone")[0].width == 11
}

test "any other form feed stays in the body" {
  text = each("^", "^ \t", "^\u{a0}", "^^one", "^ ^one", " ^one", "one^", "^one^", "^one^ two")
  line = split_lines(text.replace("^", "\u{c}"))[0]
  expect not line.starts_page and line.body.count("\u{c}") == text.count("^")
}
