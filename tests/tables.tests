// Tables whose columns are parted by gaps or bars. The proofs say that a row is left alone once
// it's recognized, and these see that it is.

import hardwrap
import unicode
import ./frames { among_prose, expect_untouched }

test "a table as wide as the prose is left as it was" {
  passage = """
    The ledger for the last week of the year shows all
    boat      owner          what it brought to market
    gull      Ann Reed       herring and a few lobster
    tern      Bob Reed       nothing but some old rope
    and there the harbor master's pencil had run out.
    """

  expect among_prose(passage) == passage
}

test "a table whose rows are all of one width isn't taken for justified prose" {
  rule = "=".repeat(29)
  rows = "herring                    12\ncod                         7"
  ledger = each("{rule}\n{rows}\n{rule}", "{rows}\nsmoked haddock and kippers 12\nTable 1")
  expect hardwrap.unwrap(ledger).text.contains("{rows}\n")
}

table Cell | text: Str {
  word     | "gull"
  name     | "Ann Reed"
  phrase   | "nothing but old rope"
  sentence | "Lost."
  figure   | "1200"
  nil      | "-"
  split    | "har-"
  accented | "cafe\u{301}"
  wide     | "日本語"
}

type Rows = List<(Cell, Cell, Cell)> where 2 <= it.size <= 6
type Indent = Int where 0 <= it <= 8

table Ruling | between: Str {
  narrow     | "  "
  roomy      | "   "
  bars       | " | "
  boxes      | "│"
  fullwidth  | "｜"
  tabs       | "\t"
}

fn lay_out(rows: [List<Str>], ruling: Ruling, is_flush_right: Bool, indent: Indent) -> Text {
  widths = List.filled_by(rows[0].size, column => {
    rows.map(row => unicode.display_width(row[column])).max() else 0
  })

  rows
    .map(row => {
      cells = List.filled_by(row.size, column => {
        padding = " ".repeat(widths[column] - unicode.display_width(row[column]))
        if is_flush_right and column > 0 { padding + row[column] } else { row[column] + padding }
      })

      " ".repeat(indent) + cells.join(ruling.between)
    })
    .join("\n")
}

// Puts a rule above each of the chosen rows, and under the last if the choices go that far.
fn with_rules(rows: Str, choices: [Bool]) -> Text {
  widest = rows.lines().map(unicode.display_width).max() else panic("the table has rows")
  var ruled = List<Text>()
  for at, row in rows.lines() {
    if choices.get(at) == true { ruled.push("-".repeat(widest)) }
    ruled.push(row)
  }

  if choices.size > rows.lines().size { ruled.push("=".repeat(widest)) }
  ruled.join("\n")
}

test "a table comes out as it went in" (
  drawn: Rows,
  plain_row: Size,
  has_three_columns: Bool,
  ruling: Ruling,
  is_flush_right: Bool,
  indent: Indent,
  is_set_apart: Bool,
  rules: [Bool],
) {
  // One row is plain. Were every row to start with "-" or "Lost.", it would be a list or prose.
  var all = copy drawn
  all[plain_row % all.size].0 = :word
  rows = all.map(((first, second, third)) => {
    var cells: List<Str> = [first.text, second.text]
    if has_three_columns { cells.push(third.text) }
    cells
  })

  laid_out = lay_out(rows, ruling, is_flush_right, indent)
  parting = if is_set_apart { "\n\n" } else { "\n" }
  expect_untouched(laid_out, parting)
  expect_untouched(with_rules(laid_out, rules), parting)
}

table Fish | text: Str {
  cod      | "cod"
  herring  | "herring"
  salted   | "salt ling"
}

type LedgerWidth = Int where 44 <= it <= 72
type Entries = List<(Fish, Cell)> where 2 <= it.size <= 6

test "a ledger comes out as it went in, with any rules, caption or row that leaves no gap" (
  entries: Entries,
  width: LedgerWidth,
  full_row: Size?,
  rules: [Bool],
  has_caption: Bool,
) {
  var rows = entries.map(((label, amount)) => {
    unicode.pad_end(label.text, width - unicode.display_width(amount.text)) + amount.text
  })

  if full_row is some(at) {
    rows.insert(at % rows.size, unicode.pad_end("a long entry", width, 's'))
  }

  ledger = with_rules(rows.join("\n"), rules)
  expect_untouched(if has_caption { "{ledger}\nTable 1" } else { ledger }, "\n\n")
}
