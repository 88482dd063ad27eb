// The claim on comma-separated rows counts separators with the package's own code. The drawn
// tests build lines from pieces whose separators were counted by hand.

import hardwrap { Width }
import unicode
import ./ways { expect_join, joined_lines }

test "comma-separated rows are left as they were" {
  rows = """
    name,boat,owed,paid on,remarks about it
    Ann Lee,Petrel,120,4 May,paid in coins
    Bo Chan,Skua,75,11 May,still owes ice
    """

  text = rows.replace(",", each(",", ";"))
  found = if each(true, false) { hardwrap.unwrap(text, width: 40) } else { hardwrap.unwrap(text) }
  expect found.text == text and found.joins.is_empty()
  expect hardwrap.restore(found.text, found.joins) == text
}

test "the commas of numbers and of speech don't make rows" {
  text = each(
    "The town took 1,200,000 fish in May and\nsold some 1,150,000 of them.",
    "\"Yes,\" said Ann. \"No,\" said Bo, and then\ncame \"Well,\" and \"Maybe,\" from Cy.",
  )

  expect_join(text, text.replace("\n", " "), :spaced)
}

// Each ~ is a comma or a semicolon.
table Piece       | text: Str    | separators: Int {
  letters         | "a~b"        | 1
  two             | "a~b~c"      | 2
  cyrillic        | "я~ю"        | 1
  korean          | "바~다"      | 1
  fullwidth       | "ａ~ｂ"      | 1
  before_digit    | "a~٣"        | 1
  after_digit     | "1~b"        | 1
  after_stop      | "a。~b"      | 1
  empty_cell      | "a~~b"       | 1
  empty_first     | "~b"         | 1
  quoted          | `"a"~"b"`    | 1
  quoted_digit    | `a1~"2"`     | 1
  quoted_japanese | `"船"~"網"`  | 1
  word            | "ab"         | 0
  clause          | "ab~"        | 0
  speech          | `"ab~"`      | 0
  two_quotes      | `a~""b`      | 0
  bracket         | "a~(b)"      | 0
  thousands       | "1~200~000m" | 0
  arabic_digits   | "١~٢m"       | 0
  chinese         | "船~網"      | 0
  after_kana      | "ー~b"       | 0
  before_kana     | "a~ん"       | 0
}

type Pieces = List<Piece> where 1 <= it.size <= 3
type DrawnLine { pieces: Pieces, has_semicolons: Bool }

fn DrawnLine.has_two_separators(self) -> Bool { @pieces.sum(piece => piece.separators) >= 2 }

const full_width = 60

// Every line is full and runs on, so only its separators can keep it from being joined.
fn DrawnLine.text(self) -> Text {
  cells = @pieces.map(piece => piece.text).join(" ")
  separator = if @has_semicolons { ";" } else { "," }
  unicode.pad_end("{cells.replace("~", separator)} so", full_width, 'o')
}

fn is_row(lines: [DrawnLine], at: Int) -> Bool {
  lines[at].has_two_separators()
    and [at - 1, at + 1].any(near => lines.get(near) is some(line) and line.has_two_separators())
}

test "neighbors with two separators each are never joined, and other full lines are" (
  lines: [DrawnLine],
  width: Width?,
) {
  text = lines.map(line => line.text()).join("\n")
  var wraps = List<Int>()
  for at in 1..lines.size {
    if not is_row(lines, at - 1) and not is_row(lines, at) { wraps.push(at) }
  }

  expect joined_lines(hardwrap.unwrap(text, width: full_width)) == wraps
  expect hardwrap.unwrap(text, width: width).joins.all(join => wraps.has(join.line))
}

test "each piece adds just its own separators to a line that has one" {
  piece = each(Piece.all)
  line = DrawnLine { pieces: [piece, :letters], has_semicolons: each(false, true) }.text()
  expect hardwrap.unwrap("{line}\n{line}").joins.is_empty() == (piece.separators > 0)
}
