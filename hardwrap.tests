import ./samples { SmallWidth, harbor, wrap }

// Pieces that make a generated text look enough like a real one for its lines to be joined.
table Piece | text: Str {
  phrase    | "the boats came in "
  word      | "harbor"
  name      | "Éowyn"
  wide      | "日本語"
  stop      | "."
  hyphen    | "-"
  soft      | "\u{ad}"
  dash      | "—"
  split     | "har-\nbor"
  space     | " "
  tab       | "\t"
  lf        | "\n"
  crlf      | "\r\n"
  cr        | "\r"
  feed      | "\u{c}"
  page      | "\n\u{c}"
  bullet    | "\n- "
  number    | "\n1. "
}

fn ink(text: Str) -> List<Char> {
  text.char_list().filter(c => not c.is_space() and c is not '-' | '\u{ad}')
}

test "any drawn text is restored, and keeps its ink, blank lines and items" (
  pieces: [Piece],
  width: SmallWidth?,
) {
  text = pieces.map(piece => piece.text).join("")
  found = if width is some(columns) { unwrap(text, width: columns) } else { unwrap(text) }
  expect restore(found.text, found.joins) == text
  expect ink(found.text) == ink(text)
  for kept in ["\n\n", "\n- ", "\n1. "] { expect found.text.count(kept) == text.count(kept) }
}

test "the paragraphs are the lines that aren't blank, whole and in order" (
  pieces: [Piece],
  width: SmallWidth,
) {
  text = pieces.map(piece => piece.text).join("")
  found = unwrap(text, width: width)
  with_lf = found.text.replace("\r", "\n")
  expect found.paragraphs() == with_lf.lines().filter(line => not line.trim().is_empty())
  expect ink(found.paragraphs().join("")) == ink(text)
}

table Word | text: Str {
  plain    | "harbor"
  short    | "a"
  comma    | "boats,"
  stop     | "in."
  compound | "co-op"
  negative | "-5"
  option   | "--help"
  name     | "Éowyn"
  cyrillic | "море"
  korean   | "바다"
  emoji    | "🐟"
  dash     | "–"
  glued    | "so\u{a0}—"
}

test "whole words are never run together" (words: [Word], width: SmallWidth, is_given: Bool) {
  paragraph = words.map(word => word.text).join(" ")
  found = unwrap(wrap(paragraph, width), width: if is_given { some(width) } else { none })
  expect found.text.replace("\n", " ") == paragraph
}

test "any text at all is restored" (text: Text, width: Width?) {
  found = unwrap(text, width: width)
  expect restore(found.text, found.joins) == text
}

test "a split word is mended, and its hyphen is in the record" {
  found = unwrap("the har- \r\n  bor wall")
  expect found.text == "the harbor wall"
  expect found.joins
    == [Join { line: 1, at: 7, removed: "- \r\n  ", kind: :hyphen_dropped(:guess) }]
}

test "a word list can be passed in" {
  text = "They all bought shares in the co-\nop last spring."
  expect unwrap(text, WordList(["co-op"])).text
    == "They all bought shares in the co-op last spring."
  expect unwrap(text, WordList("cat\nco-op\n".lines())).joins[0].kind == :hyphen_kept(:word_list)
}

test "a result can be saved as JSON and restored later" {
  text = each("the har- \r\n  bor wall\nfell", "all the pre-\nand post-war")
  saved = json.decode<Unwrapped>(json.encode(unwrap(text)))
  expect saved == unwrap(text) and restore(saved.text, saved.joins) == text
}

// Fills each line to the brim, splitting words wherever two letters are left on both sides.
fn typeset(paragraph: Str, width: Int) -> Text {
  var text = "", line = ""
  for word in paragraph.words() {
    room = width - line.size - 2
    if line.is_empty() {
      line = word
    } else if line.size + 1 + word.size <= width {
      line.add(" {word}")
    } else if 2 <= room <= word.size - 3 {
      text.add("{line} {word[..room]}-\n")
      line = word[room..]
    } else {
      text.add("{line}\n")
      line = word
    }
  }

  text + line
}

test "a typeset paragraph comes back from any width, given its words" {
  found = unwrap(typeset(harbor, each(22..100)), WordList(harbor.words().list()))
  expect found.text == harbor
}

test "a link keeps its hyphen, even without its scheme" {
  text =
    "The ledger can be read at example.org/harbor-\nmaster by anybody. The harbormaster agreed."
  expect unwrap(text).text == text.replace("\n", "")
}

test "comma-separated rows are left as they were" {
  rows = """
    name,boat,owed,paid on,remarks about it
    Ann Lee,Petrel,120,4 May,paid in coins
    Bo Chan,Skua,75,11 May,still owes ice
    """

  text = rows.replace(",", each(",", ";"))
  found = if each(true, false) { unwrap(text, width: 40) } else { unwrap(text) }
  expect found.text == text and found.joins.is_empty()
  expect restore(found.text, found.joins) == text
}

// Expects that two lines become one by this kind of join, and can be restored.
fn expect_join(text: Str, joined: Str, kind: JoinKind, listed: [Str] = [], width: Width = 40) {
  found = unwrap(text, WordList(listed), width)
  expect found.text == joined
  expect found.joins.map(join => join.kind) == [kind]
  expect restore(found.text, found.joins) == text
}

test "the commas of numbers and of speech don't make rows" {
  text = each(
    "The town took 1,200,000 fish in May and\nsold some 1,150,000 of them.",
    "\"Yes,\" said Ann. \"No,\" said Bo, and then\ncame \"Well,\" and \"Maybe,\" from Cy.",
  )

  expect_join(text, text.replace("\n", " "), :spaced)
}

test "a split word is looked up without its footnote's number" {
  asked = "The clerk asked the town for more"
  expect_join(
    "{asked} infor-\nmation1 but no information came.",
    "{asked} information1 but no information came.",
    :hyphen_dropped(:document),
  )

  text = "{asked} infor-\nmation12 but none came."
  expect_join(text, "{asked} information12 but none came.", :hyphen_dropped(:word_list), [
    "information",
  ])

  expect_join(text, "{asked} infor-mation12 but none came.", :hyphen_kept(:guess))
}

test "a number after a hyphen is no footnote" {
  expect_join(
    "The clerk asked the town about its COVID-\n19 rules.",
    "The clerk asked the town about its COVID-19 rules.",
    :hyphen_kept(:form),
    width: 41,
  )
}

// These were written by the package before a suspended hyphen had a kind of its own.
test "a record that was saved by an earlier version still restores" {
  (record, original) = each(
    (
      `{"text":"all the pre- and post-war","joins":[{"line":1,"at":12,"removed":"\n","kind":"spaced"}],"width":12}`,
      "all the pre-\nand post-war",
    ),
    (
      `{"text":"all the pre- and post-war ships in harbor had a 3-way radio—or none","joins":[{"line":1,"at":12,"removed":"\n","kind":"spaced"},{"line":2,"at":25,"removed":"\n","kind":"spaced"},{"line":3,"at":38,"removed":"- \r\n","kind":{"hyphen_dropped":"guess"}},{"line":4,"at":50,"removed":"\n","kind":{"hyphen_kept":"form"}},{"line":5,"at":62,"removed":"\n","kind":"closed_up"}],"width":12}`,
      "all the pre-\nand post-war\nships in har- \r\nbor had a 3-\nway radio—\nor none",
    ),
  )

  saved = json.decode<Unwrapped>(record)
  expect restore(saved.text, saved.joins) == original
  expect saved.width == 12 and saved.passages.is_empty()
}

test "a hyphen that's taken to be suspended is reported" {
  text = each(
    "The fleet sailed out at dawn and ran in-\nto well-known waters by noon.",
    "The clerk kept the books of all the 10-\nand 12-ton boats.",
    "The clerk kept the books of all the 10-\nand 12\u{2011}ton boats.",
  )

  expect_join(text, text.replace("\n", " "), :hyphen_suspended)
}

test "a spelling outranks the guess that a hyphen is suspended" {
  expect_join(
    "The fleet sailed out at dawn and ran in-\nto well-known waters by noon.",
    "The fleet sailed out at dawn and ran into well-known waters by noon.",
    :hyphen_dropped(:word_list),
    ["into"],
  )
}

test "a non-breaking hyphen is kept, and gains no space" {
  text = "The clerk kept the books of the fish co\u{2011}\nop for many years."
  expect_join(text, text.replace("\n", ""), :hyphen_kept(:form))
  expect_join(text, text.replace("\n", ""), :hyphen_kept(:form), ["coop"])
}

test "a hyphen that's repeated on the next line isn't doubled" {
  expect_join(
    "Ela saiu de casa cedo com o seu guarda-\n-chuva novo.",
    "Ela saiu de casa cedo com o seu guarda-chuva novo.",
    :hyphen_dropped(:form),
  )
}
