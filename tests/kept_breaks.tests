// The breaks that stay in prose: beside a blank line, where the next word would have fit, and in
// the parts of a letter or a mail. The claim on these measures lines with the package's own code,
// so the drawn tests measure for themselves.

import hardwrap
import ../samples { Indents, SmallWidth, full_line, harbor, spell, wrap }
import ./frames { among_prose }

test "a word clearly fits when a sixth of the width would be left over" {
  text = "one two three four\nfive six"  // "five" would end at column 23.
  expect hardwrap.unwrap(text, width: 27).text == "one two three four five six"
  expect hardwrap.unwrap(text, width: each(28, Int.max_value())).text == text
}

test "a greeting, an address and a signature keep their lines" {
  letter = "Dear Ann,\n{wrap(harbor, 72)}\nYours,\nBob Reed\n12 Quay Street\n-- \nbob"
  expect hardwrap.unwrap(letter).text
    == "Dear Ann,\n{harbor}\nYours,\nBob Reed\n12 Quay Street\n-- \nbob"
}

test "a sentence that ends with a little room to spare ends its paragraph" {
  passage = "The boats had all come in before the storm.\nA week went by."
  expect among_prose(passage) == passage
}

test "a line that is far too long keeps the breaks on both sides" {
  passage = "The boats were all tied up along the quay, and\n{harbor}\nthat was that."
  expect among_prose(passage) == passage
}

test "a mail's header and quotes are left alone" {
  mail = """
    From: Ann Reed, on behalf of the harbor committee
    Subject: What everybody owes for the winter season

    > The boats were all tied up along the quay, and
    > nobody went out again until the thaw had come on
    that is so
    """

  expect among_prose(mail) == mail
}

test "a list of long links keeps its lines" {
  links = "https://example.org/harbor/ledger\nhttps://example.org/harbor/boats"
  expect among_prose(links) == links
}

test "a break is kept on both sides of any blank line" (blank: Indents) {
  ending = each("\n", "\r\n", "\r")
  text = "{full_line}{ending}{spell(blank)}{ending}noon"
  expect hardwrap.unwrap(text, width: each(1, full_line.size)).text == text
}

// The start is the width of as much as a wrapper could have moved up.
table Word  | text: Str       | columns: Int | start: Int {
  short     | "a"             | 1            | 1
  long      | "committee"     | 9            | 9
  accented  | "café"          | 4            | 4
  combining | "cafe\u{301}"   | 4            | 4
  glued     | "page\u{a0}one" | 8            | 8
  korean    | "바다"          | 4            | 4
  emoji     | "a🐟"           | 3            | 3
  japanese  | "日本語"        | 6            | 2
  mixed     | "abc日本"       | 7            | 3
}

fn next_tab_stop(column: Int) -> Int { (column / 8 + 1) * 8 }

test "a break is kept just when the next word would leave a sixth of the width" (
  indents: Indents,
  has_marker: Bool,
  words: [Word],
  next: Word,
  trailing: Bool,
) {
  var line = spell(indents), column = 0
  for indent in indents {
    column = match indent {
      :space | :no_break => column + 1
      :wide => column + 2
      :tab => next_tab_stop(column)
    }
  }

  if has_marker {
    line.add("-\t")
    column = next_tab_stop(column + 1)
  }

  line.add(full_line)
  column += full_line.size
  for word in words {
    line.add(" {word.text}")
    column += 1 + word.columns
  }

  text = "{line}{if trailing { " \t " } else { "" }}\n{next.text} and so on"
  needed = column + 1 + next.start
  for width in column..=needed * 6 / 5 + 2 {
    clearly_fits = (width - needed) * 6 >= width
    expect hardwrap.unwrap(text, width: width).joins.is_empty() == clearly_fits
  }
}

type WordSize = Int where 1 <= it <= 9

// This measures the lines for itself, since the proofs take the package's measurements as given.
test "no break is removed where the next word would clearly have fit" (
  sizes: [List<WordSize>],
  width: SmallWidth,
) {
  rows = sizes.map(row => row.map(size => "é".repeat(size)).join(" "))
  for join in hardwrap.unwrap(rows.join("\n"), width: width).joins {
    spare = width - rows[join.line - 1].char_count() - 1 - sizes[join.line][0]
    expect spare * 6 < width
  }
}
