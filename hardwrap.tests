// What holds of every result: its record, its paragraphs and its saved form. Each rule for what
// gets joined has a file of its own in tests/.

import ./samples { SmallWidth, wrap }

test "a split word is mended, and its hyphen is in the record" {
  found = unwrap("the har- \r\n  bor wall")
  expect found.text == "the harbor wall"
  expect found.joins
    == [Join { line: 1, at: 7, removed: "- \r\n  ", kind: :hyphen_dropped(:guess) }]
}

test "a result can be saved as JSON and restored later" {
  text = each("the har- \r\n  bor wall\nfell", "all the pre-\nand post-war")
  saved = json.decode<Unwrapped>(json.encode(unwrap(text)))
  expect saved == unwrap(text) and restore(saved.text, saved.joins) == text
}

// These were written by the package before a suspended hyphen had a kind of its own.
test "a record that was saved by an earlier version still restores" {
  (record, original) = each(
    (
      `{"text":"all the pre- and post-war","joins":[{"line":1,"at":12,"removed":"\n","kind":"spaced"}],"width":12}`,
      "all the pre-\nand post-war",
    ),
    (
      `{"text":"all the pre- and post-war ships in harbor had a 3-way radio—or none","joins":[{"line":1,"at":12,"removed":"\n","kind":"spaced"},{"line":2,"at":25,"removed":"\n","kind":"spaced"},{"line":3,"at":38,"removed":"- \r\n","kind":{"hyphen_dropped":"guess"}},{"line":4,"at":50,"removed":"\n","kind":{"hyphen_kept":"form"}},{"line":5,"at":62,"removed":"\n","kind":"closed_up"}],"width":12}`,
      "all the pre-\nand post-war\nships in har- \r\nbor had a 3-\nway radio—\nor none",
    ),
  )

  saved = json.decode<Unwrapped>(record)
  expect restore(saved.text, saved.joins) == original
  expect saved.width == 12 and saved.passages.is_empty()
}

// Pieces that make a generated text look enough like a real one for its lines to be joined.
table Piece | text: Str {
  phrase    | "the boats came in "
  word      | "harbor"
  name      | "Éowyn"
  wide      | "日本語"
  stop      | "."
  hyphen    | "-"
  soft      | "\u{ad}"
  dash      | "—"
  split     | "har-\nbor"
  space     | " "
  tab       | "\t"
  lf        | "\n"
  crlf      | "\r\n"
  cr        | "\r"
  feed      | "\u{c}"
  page      | "\n\u{c}"
  bullet    | "\n- "
  number    | "\n1. "
}

fn ink(text: Str) -> List<Char> {
  text.char_list().filter(c => not c.is_space() and c is not '-' | '\u{ad}')
}

test "any drawn text is restored, and keeps its ink, blank lines and items" (
  pieces: [Piece],
  width: SmallWidth?,
) {
  text = pieces.map(piece => piece.text).join("")
  found = if width is some(columns) { unwrap(text, width: columns) } else { unwrap(text) }
  expect restore(found.text, found.joins) == text
  expect ink(found.text) == ink(text)
  for kept in ["\n\n", "\n- ", "\n1. "] { expect found.text.count(kept) == text.count(kept) }
}

test "the paragraphs are the lines that aren't blank, whole and in order" (
  pieces: [Piece],
  width: SmallWidth,
) {
  text = pieces.map(piece => piece.text).join("")
  found = unwrap(text, width: width)
  with_lf = found.text.replace("\r", "\n")
  expect found.paragraphs() == with_lf.lines().filter(line => not line.trim().is_empty())
  expect ink(found.paragraphs().join("")) == ink(text)
}

table Word | text: Str {
  plain    | "harbor"
  short    | "a"
  comma    | "boats,"
  stop     | "in."
  compound | "co-op"
  negative | "-5"
  option   | "--help"
  name     | "Éowyn"
  cyrillic | "море"
  korean   | "바다"
  emoji    | "🐟"
  dash     | "–"
  glued    | "so\u{a0}—"
}

test "whole words are never run together" (words: [Word], width: SmallWidth, is_given: Bool) {
  paragraph = words.map(word => word.text).join(" ")
  found = unwrap(wrap(paragraph, width), width: if is_given { some(width) } else { none })
  expect found.text.replace("\n", " ") == paragraph
}

test "any text at all is restored" (text: Text, width: Width?) {
  found = unwrap(text, width: width)
  expect restore(found.text, found.joins) == text
}
