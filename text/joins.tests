import ./lines { split_lines }

test "a join records what it replaced, and where" {
  text = "one \r\n  two\nthree\nfour\n"
  (joined, joins) = apply(text, split_lines(text), [:spaced, none, :closed_up, none])
  expect joined == "one two\nthreefour\n"
  expect joins == [
    Join { line: 1, at: 3, removed: " \r\n  ", kind: :spaced },
    Join { line: 3, at: 13, removed: "\n", kind: :closed_up },
  ]
}

test "any plan can be undone" (pieces: [Text], choices: [JoinKind?]) {
  text = pieces.join("\n")
  lines = split_lines(text)
  plan = List.filled_by(lines.size - 1, index => choices.get(index) else none)
  (joined, joins) = apply(text, lines, plan)
  expect undo(joined, joins) == text
}

fn join_at(at: Size, kind: JoinKind) -> Join { Join { line: 1, at, removed: "\n", kind } }

test "a record that doesn't match its text is refused" {
  expect undo("a b", [join_at(4, :closed_up)]) fails BadJoin { index: 0 }
  expect undo("a b", [join_at(each(0, 3), each(:spaced, :hyphen_suspended))]) fails BadJoin {
    index: 0,
  }

  expect undo("é", [join_at(1, :closed_up)]) fails BadJoin { index: 0 }
  expect undo("a b c", [join_at(3, :spaced), join_at(1, :spaced)]) fails BadJoin { index: 1 }
  expect "{BadJoin { index: 1 }}" == "join 1 doesn't match the text"
}
