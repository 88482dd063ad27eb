// Unwrapping at passages that the package finds.

import hardwrap { Unwrapped }
import random
import ../samples { harbor, narrow, rejoined, short, wide, wrap }
import ./ways { joined_lines, unwrap_found }

// The first line and the width of each passage.
fn pairs(found: Unwrapped) -> List<(Int, Int)> {
  found.passages.map(passage => (passage.first_line, Int(passage.width)))
}

fn first_lines(found: Unwrapped) -> List<Int> { found.passages.map(passage => passage.first_line) }

test "a narrow paragraph after a wide one is a passage, but only if that's asked for" {
  text = "{wide}\n\n{narrow}"
  found = unwrap_found(text)
  expect pairs(found) == [(1, 60), (6, 30)] and found.width == 60
  expect found.text == "{rejoined(wide)}\n\n{rejoined(narrow)}"
  expect joined_lines(found) == [1, 2, 3, 6, 7, 8]
  expect found.joins[5].kind == :hyphen_dropped(:document)

  plain = hardwrap.unwrap(text)
  expect plain.text == "{rejoined(wide)}\n\n{narrow}" and pairs(plain) == [(1, 60)]
}

test "blank lines go with the passage before them, and the first starts at line 1" {
  expect pairs(unwrap_found("\n\n{narrow}\n\n \n\n{wide}\n\n")) == [(1, 30), (10, 60)]
}

fn indented(paragraph: Str, indent: Str = "    ") -> Text {
  indent + paragraph.replace("\n", "\n{indent}")
}

test "a change of indent starts a passage, and a width counts the indent" {
  found = unwrap_found("{wide}\n{indented(narrow)}\n{wide}")
  expect pairs(found) == [(1, 60), (5, 34), (9, 60)]
  expect found.text == "{rejoined(wide)}\n    {rejoined(narrow)}\n{rejoined(wide)}"
}

test "a list item's first line counts toward its evidence" {
  item = """
    - the stones that we must bring
      by cart from the old quarry
      on the hill above the town and
      lay by hand
    """

  found = unwrap_found("{wide}\n\n{item}\n- lime")
  expect pairs(found) == [(1, 60), (6, 32)]
  expect found.paragraphs() == [rejoined(wide), item.replace("\n  ", " "), "- lime"]
}

test "an indented first line stays with its paragraph, and counts toward its evidence" {
  opened = narrow.replace("We have read", "  We read").replace("\nand", each("\nand", "\nAnn,"))
  found = unwrap_found("{wide}\n{opened}\n  {wide}")
  expect first_lines(found) == [1, 5, 9]
  expect found.paragraphs() == [rejoined(wide), rejoined(opened), "  {rejoined(wide)}"]
}

test "a paragraph whose left margin wanders is still evidence" {
  crooked = narrow.replace("\nand", "\n and").replace("\nbor", "\n bor")
  found = unwrap_found("{wide}\n\n{crooked}")
  expect first_lines(found) == [1, 6] and found.text.ends_with(rejoined(narrow))
}

test "a sentence can run on into a quotation and out of it" {
  (lead, quoted) = (wide.trim_suffix("\nthat coast."), narrow.lower_ascii().trim_suffix("."))
  found = unwrap_found("{lead}\n{lead}\n{indented(quoted)}\n{wide.lower_ascii()}")
  expect pairs(found) == [(1, 60), (7, 34), (11, 60)]
  expect joined_lines(found) == [1, 2, 3, 4, 5, 7, 8, 9, 11, 12, 13]
}

test "a first line that's indented like the quotation above it costs only its own break" {
  found = unwrap_found("{indented(narrow)}\n    {wrap(harbor, 60)}")
  expect first_lines(found) == [1, 6]
  expect found.text == "    {rejoined(narrow)}\n    {harbor.replace("in before", "in\nbefore")}"
}

test "with fewer than two passages, the answer is that of one width" {
  text = each("{wide}\n\n{short}", "{wide}\n\n{wide}", "{wide}\n{narrow}")
  expect unwrap_found(text) == hardwrap.unwrap(text) and pairs(unwrap_found(text)) == [(1, 60)]
  expect unwrap_found("{wide}\n\n{short}").text == "{rejoined(wide)}\n\n{short}"
  expect pairs(unwrap_found(short)) == [(1, 30)]
}

test "text that wasn't wrapped has no passages" {
  text = each("Dear Ann,\n\nYes.", "", "\n", "{harbor}\n".repeat(5))
  expect unwrap_found(text) == Unwrapped { text, joins: [], width: none, passages: [] }
}

test "two full lines in a row are no evidence, however often they come" {
  three_lines = "We have read your letter twice\nand we agree that the old wall\nmust go."
  expect pairs(unwrap_found("{wide}\n\n{three_lines}\n{three_lines}\n\n{three_lines}")) == [(1, 60)]
}

test "tables, verse and quoted mail are no evidence" {
  blocks = [
    "The boats go out before the day\nAnd leave the sleeping town and\nThe gulls that wheel above them\nTo find the herring down",
    ragged,
    "name,boat,owed,paid on,remarks\nAnn Lee,Petrel,12,May,in coins\nBo Chan,Skua,75,June,still due\nCy Dunn,Tern,9,July,paid twice",
  ].join("\n\n")

  quoted = "> {narrow.replace("\n", "\n> ")}"
  trailing_off = "{narrow}\nand\nthen the ice\ncomes in\nat last".replace("freezes.", "freezes")
  rest = each(blocks, quoted, trailing_off)
  found = unwrap_found("{wide}\n\n{rest}")
  expect pairs(found) == [(1, 60)] and found.text == "{rejoined(wide)}\n\n{rest}"
}

test "a short paragraph goes with the neighbor whose width explains it" {
  found = unwrap_found("{wide}\n\n{short}\n\n{narrow}")
  expect pairs(found) == [(1, 60), (6, 30)]
  expect found.paragraphs() == [rejoined(wide), rejoined(short), rejoined(narrow)]
}

const ragged = "the tide goes out and takes\nthe light\nand leaves the boats to lean on\nmud"

// Paragraphs without evidence, and whether the widths 30 and 60 explain them.
table Stray   | suits_30: Bool | suits_60: Bool | text: Str {
  narrow_pair | true           | false          | short
  greeted     | true           | false          | "Dear Ann,\nThe meeting is next week in\nLondon."
  wide_pair   | false          | true           | "The clerk will pay for the stone as soon as it is\ndelivered."
  one_line    | true           | true           | "Yes."
  sentences   | true           | true           | "The wall has to be mended now.\nIt will not wait."
  with_link   | true           | true           | "The plans can all be seen at\nhttps://example.org/wall/plans"
  in_between  | false          | false          | "The clerk will pay for the stone as soon as\nit is laid."
  poem        | false          | false          | ragged
}

type Strays = List<Stray> where it.size <= 5

test "the boundary suits the most short paragraphs, and the wider passage gets the rest" (
  strays: Strays,
  is_wide_first: Bool,
) {
  (above, below) = if is_wide_first { (wide, narrow) } else { (narrow, wide) }
  paragraphs = [above[..]] + strays.map(stray => stray.text) + [below[..]]

  // Try giving each number of them to the earlier passage.
  counts = List.filled_by(strays.size + 1, count => count)
  best = counts.max_by(count => {
    (earlier, later) = (strays[..count], strays[count..])
    (at_60, at_30) = if is_wide_first { (earlier, later) } else { (later, earlier) }
    (at_60.count(stray => stray.suits_60) + at_30.count(stray => stray.suits_30), at_60.size)
  }) else panic("there's a count")

  start = paragraphs[..best + 1].sum(paragraph => paragraph.lines().size + 1) + 1
  expect first_lines(unwrap_found(paragraphs.join("\n\n"))) == [1, start]
}

test "a short quotation is missed between two paragraphs of one width" {
  found = unwrap_found("{wide}\n\n{short}\n\n{wide}\n\n{narrow}")
  expect pairs(found) == [(1, 60), (14, 30)] and found.text.contains(short)
}

test "neighbors that one width explains are one passage" {
  close = "{wrap(harbor, 60)}\n\n{wrap(harbor, each(54..=68))}"
  found = unwrap_found("{narrow}\n\n{close}")
  expect first_lines(found) == [1, 6] and found.paragraphs()[1..] == [harbor, harbor]
}

test "a width that's midway between two others doesn't make one passage of them" {
  text = [55, 55, 55, 64, 72, 55, 72].map(width => wrap(harbor, width)).join("\n\n")
  expect unwrap_found(text).paragraphs().all(paragraph => paragraph == harbor)
}

test "a width doesn't explain a paragraph whose last line overruns it" {
  last = """
    We shall bring the stones by barrow
    across the fields from the hill and
    afterward lay them all ourselves in
    November, in the first week of low tide.
    """

  found = unwrap_found("{narrow}\n\n{narrow}\n\n{narrow}\n\n{last}")
  expect pairs(found) == [(1, 30), (16, 35)] and found.text.ends_with(rejoined(last))
}

// One sentence of words from the sample. The last is fixed, since a line that's "a." is an item.
fn sentence(edit rng: random.Rng, size: Int) -> Text {
  words = harbor.lower_ascii().replace(".", "").words().list()
  "The {List.filled_by(size, _ => words[rng.below(words.size)]).join(" ")} ashore."
}

type Measure = Int where 30 <= it <= 100
type Measures = List<Measure> where it.size <= 8

test "every paragraph comes back, whatever the widths of its neighbors" (
  widths: Measures,
  seed: u64,
) {
  var rng = random.new(seed)
  paragraphs = widths.map(width => sentence(edit rng, width + rng.below(40)))
  text = List.filled_by(widths.size, at => wrap(paragraphs[at], widths[at])).join("\n\n")
  expect unwrap_found(text).text == paragraphs.join("\n\n")
}

// Each line has a width of its own, up to an eighth from the given one, as proportional type gives.
fn scan(paragraph: Str, width: Int, edit rng: random.Rng) -> Text {
  var lines = List<Text>(), rest: Text = paragraph
  while not rest.is_empty() {
    line = wrap(rest, width - width / 8 + rng.below(width / 8 * 2 + 1)).cut('\n').0
    lines.push(line)
    rest = rest[line.size..].trim_start()
  }

  lines.join("\n")
}

fn expect_one_passage(width: Int, wanders: Bool, seed: u64) {
  var rng = random.new(seed)
  paragraphs = List.filled_by(20, _ => {
    paragraph = sentence(edit rng, 5 + rng.below(100))
    if wanders { scan(paragraph, width, edit rng) } else { wrap(paragraph, width) }
  })

  text = paragraphs.join("\n\n")
  expect hardwrap.unwrap_finding_passages(text) == hardwrap.unwrap(text)
}

test "a text of one width is one passage, even if its right edge wanders" (
  width: Measure,
  wanders: Bool,
  seed: u64,
) {
  expect_one_passage(width, wanders, seed)
}

test "a scan is one passage, even if its estimate is far from one of its paragraphs" {
  expect_one_passage(99, true, each(2, 65294))
}

table Block | is_kept: Bool | text: Str {
  prose     | false         | wide
  letter    | false         | narrow
  pair      | false         | short
  item      | false         | "- the stones that we must bring\n  by cart from the old quarry\n  on the hill"
  rows      | true          | "name,boat,owed,paid on,remarks\nAnn Lee,Petrel,12,May,in coins"
  quoted    | true          | "> We have read your letter twice\n> and we agree that the old wall"
}

type Blocks = List<(Block, Bool, Bool)> where it.size <= 10

// This measures the lines for itself, since the proofs take the package's measurements as given.
test "in any text, rows and quotes stay, and so does a break that leaves room in its passage" (
  blocks: Blocks,
) {
  var text = ""
  for (block, is_indented, stands_apart) in blocks {
    text.add(if is_indented { indented(block.text) } else { block.text })
    text.add(if stands_apart { "\n\n" } else { "\n" })
  }

  found = unwrap_found(text.replace("\n", each("\n", "\r\n", "\r")))
  lines = text.lines()
  for join in found.joins {
    passage = found.passages.last_where(passage => passage.first_line <= join.line)
      else panic("the first passage starts at line 1")
    (line, next) = (lines[join.line - 1], lines[join.line].trim())
    expect not first_lines(found).has(join.line + 1)
    expect (passage.width - line.size - 1 - next.cut(' ').0.size) * 6 < passage.width
    expect not Block.all.any(block => {
      block.is_kept and (block.text.lines().has(line.trim()) or block.text.lines().has(next))
    })
  }
}
