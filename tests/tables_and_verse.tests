// The proofs say that a row or a line of verse is left alone once it's recognized. These tests draw
// tables and poems, and set them in prose of about their own width, to see that they are.

import hardwrap
import unicode
import ../samples { harbor, wrap }

// Unwraps a passage between two paragraphs, and expects that it's still there on lines of its own.
// Any lines above and below it go between it and the partings.
fn expect_untouched(passage: Str, parting: Str, above: Str = "", below: Str = "") {
  widest = passage.lines().map(unicode.display_width).max() else panic("the passage has lines")
  prose = wrap(harbor, max(widest, 24))
  framed = "{above}{passage}{below}"
  text = "{prose}{parting}{framed}{parting}{prose}"
  before = if above.is_empty() { parting } else { "\n" }
  after = if below.is_empty() { parting } else { "\n" }
  kept = "{before}{passage}{after}"
  for found in [hardwrap.unwrap(text), hardwrap.unwrap(text, width: widest)] {
    expect found.text.contains(kept)
  }

  expect hardwrap.unwrap(passage).text == passage
  expect "{parting}{hardwrap.unwrap(framed).text}{parting}".contains(kept)
}

table Cell | text: Str {
  word     | "gull"
  name     | "Ann Reed"
  phrase   | "nothing but old rope"
  sentence | "Lost."
  figure   | "1200"
  nil      | "-"
  split    | "har-"
  accented | "cafe\u{301}"
  wide     | "日本語"
}

type Rows = List<(Cell, Cell, Cell)> where 2 <= it.size <= 6
type Indent = Int where 0 <= it <= 8

table Ruling | between: Str {
  narrow     | "  "
  roomy      | "   "
  bars       | " | "
  boxes      | "│"
  fullwidth  | "｜"
  tabs       | "\t"
}

fn lay_out(rows: [List<Str>], ruling: Ruling, is_flush_right: Bool, indent: Indent) -> Text {
  widths = List.filled_by(rows[0].size, column => {
    rows.map(row => unicode.display_width(row[column])).max() else 0
  })

  rows
    .map(row => {
      cells = List.filled_by(row.size, column => {
        padding = " ".repeat(widths[column] - unicode.display_width(row[column]))
        if is_flush_right and column > 0 { padding + row[column] } else { row[column] + padding }
      })

      " ".repeat(indent) + cells.join(ruling.between)
    })
    .join("\n")
}

// Puts a rule above each of the chosen rows, and under the last if the choices go that far.
fn with_rules(rows: Str, choices: [Bool]) -> Text {
  widest = rows.lines().map(unicode.display_width).max() else panic("the table has rows")
  var ruled = List<Text>()
  for at, row in rows.lines() {
    if choices.get(at) == true { ruled.push("-".repeat(widest)) }
    ruled.push(row)
  }

  if choices.size > rows.lines().size { ruled.push("=".repeat(widest)) }
  ruled.join("\n")
}

test "a table comes out as it went in" (
  drawn: Rows,
  plain_row: Size,
  has_three_columns: Bool,
  ruling: Ruling,
  is_flush_right: Bool,
  indent: Indent,
  is_set_apart: Bool,
  rules: [Bool],
) {
  // One row is plain. Were every row to start with "-" or "Lost.", it would be a list or prose.
  var all = copy drawn
  all[plain_row % all.size].0 = :word
  rows = all.map(((first, second, third)) => {
    var cells: List<Str> = [first.text, second.text]
    if has_three_columns { cells.push(third.text) }
    cells
  })

  laid_out = lay_out(rows, ruling, is_flush_right, indent)
  parting = if is_set_apart { "\n\n" } else { "\n" }
  expect_untouched(laid_out, parting)
  expect_untouched(with_rules(laid_out, rules), parting)
}

table Fish | text: Str {
  cod      | "cod"
  herring  | "herring"
  salted   | "salt ling"
}

type LedgerWidth = Int where 44 <= it <= 72
type Entries = List<(Fish, Cell)> where 2 <= it.size <= 6

test "a ledger comes out as it went in, with any rules, caption or row that leaves no gap" (
  entries: Entries,
  width: LedgerWidth,
  full_row: Size?,
  rules: [Bool],
  has_caption: Bool,
) {
  var rows = entries.map(((label, amount)) => {
    unicode.pad_end(label.text, width - unicode.display_width(amount.text)) + amount.text
  })

  if full_row is some(at) {
    rows.insert(at % rows.size, unicode.pad_end("a long entry", width, 's'))
  }

  ledger = with_rules(rows.join("\n"), rules)
  expect_untouched(if has_caption { "{ledger}\nTable 1" } else { ledger }, "\n\n")
}

table Opening | text: Str {
  plain       | "When to the"
  pronoun     | "I summon"
  quoted      | "“Then can"
  elided      | "'Tis all"
  accented    | "Éowyn sang"
  cyrillic    | "Я помню"
}

table Ending | text: Str {
  run_on     | ""
  comma      | ","
  stop       | "."
  colon      | ":"
  dash       | "—"
  hyphen     | "-"
}

type Feet = Int where 0 <= it <= 5
type Verse { mark: Mark, opening: Opening, feet: Feet, ending: Ending, is_indented: Bool }
type Stanza = List<Verse> where 4 <= it.size <= 8

// Any line may start with punctuation.
table Mark     | text: Str {
  bare         | ""
  question     | "¿"
  cry          | "¡"
  trailing_off | "…"
  dots         | "..."
  aside        | "—"
  single_angle | "‹"
}

// One line may start as a list item does.
table Marker   | text: Str {
  verse_number | "1. "
  speech       | "— "
  typed_speech | "--"
}

table Label | text: Str {
  title     | "Sonnet 30"
  speaker   | "HAMLET"
  numeral   | "XXX"
  year      | "(1667)"
  credit    | "--Milton"
}

test "a stanza of capitalized lines comes out as it went in" (
  stanza: Stanza,
  marker: (Size, Marker)?,
  has_lead_in: Bool,
  above: Label?,
  below: Label?,
) {
  var poem = List<Text>()
  for at, line in stanza {
    indent = if line.is_indented { "  " } else { "" }
    start = if marker is some((marked, kind)) and marked % stanza.size == at {
      kind.text
    } else {
      line.mark.text
    }

    poem.push("{indent}{start}{line.opening.text}{" the sea".repeat(line.feet)}{line.ending.text}")
  }

  lead_in = if has_lead_in { "as the poet says:\n" } else { "" }
  heading = above.map(label => "{label.text}\n") else ""
  credit = below.map(label => "\n{label.text}") else ""
  expect_untouched(poem.join("\n"), "\n\n", lead_in + heading, credit)
}

type Couplets = List<Feet> where 2 <= it.size <= 6

test "uncapitalized verse whose lines keep stopping short comes out as it went in" (
  couplets: Couplets,
) {
  long = "over the harbor wall and the boats and the nets"
  poem = couplets.map(feet => "the fog{" so".repeat(feet)}\n{long}").join("\n")
  expect_untouched(poem, "\n\n")
}
