import ../text/lines { split_lines }

fn roles_of(text: Str) -> List<Role> { assign(split_lines(text)) }

test "bullets, numbers and letters start items" {
  marker =
    each("-", "*", "+", "•", "—", "1.", "12)", "(3)", "[4]", "a.", "(B)", "iv.", "2.1", "2.1.")
  expect roles_of("{each("", "  ")}{marker}{each(" ", "\t")}Apples") == [:item]
}

test "prose that starts a little like an item is still prose" {
  line = each("1984. Then", "-5 degrees", "2.1 million", "*very* good", "e.g. this", "(see below)")
  expect roles_of(line) == [:prose]
}

test "quotes, headings, rules and stray form feeds are fixed" {
  line =
    each("> quoted", ">>deeper", "## Title", "=====", "-- ", "* * *", "---Reply---", "Pa\u{c}ge")
  expect roles_of(line) == [:fixed]
}

test "fields are items only when there are several together" {
  expect roles_of("From: Ann\nReply-To: Bob\n\nNote: it rained") == [:item, :item, :blank, :prose]
}

test "a page's first line has the role that it would have anywhere else" {
  line = each("Page", "- nets", "  2. Nets", "> quoted", "## Title")
  expect roles_of("\u{c}{line}") == roles_of(line)
}
