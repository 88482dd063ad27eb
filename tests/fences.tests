// Code between lines that start with three backticks.

import ./ways { joined_lines, unwrap_at, unwrap_each_way }

const code = "let total = stones * price + carts * fee + masons * day_rate\nprint(total)"

test "code between fences is left as it was" {
  text = "```\n{code}\n```"
  expect unwrap_at(text, 60).text == text and unwrap_each_way(text).text == text
}

test "a fence with no partner sets nothing apart" {
  expect joined_lines(unwrap_at("```\n{code}", 60)) == [2]
}

test "three tildes are no fence" {
  expect joined_lines(unwrap_at("~~~\n{code}\n~~~", 60)) == [2]
}

const full_line = "and the boats were all tied up along the quay by"

// The lines that only look a little like a fence are full, and are joined as any prose is.
table Piece | is_fence: Bool | is_prose: Bool | text: Str {
  prose     | false          | true           | full_line
  inline    | false          | true           | "and the boats were ``` tied up along the quay by"
  two_ticks | false          | true           | "``d the boats were all tied up along the quay by"
  blank     | false          | false          | ""
  bare      | true           | false          | "```"
  named     | true           | false          | "```stet and so on"
  longer    | true           | false          | "````"
  indented  | true           | false          | " \t\u{a0}```"
  paged     | true           | false          | "^```"
}

test "just the prose that's outside every pair of fences is joined" (pieces: [Piece]) {
  var fences = List<Int>()
  for at, piece in pieces {
    if piece.is_fence { fences.push(at) }
  }

  lines = List.filled_by(max(pieces.size - 1, 0), at => at + 1)
  expected = lines.filter(line => {
    pieces[line - 1].is_prose
      and pieces[line].is_prose
      and not fences.chunks(2).any(pair => pair is [open, close] and open < line < close)
  })

  text = pieces.map(piece => piece.text).join(each("\n", "\r\n"))
  expect joined_lines(unwrap_at(text, full_line.size)) == expected
}
