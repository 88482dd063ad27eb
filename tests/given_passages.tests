// Unwrapping at passages that the caller gives.

import hardwrap { BadPassage, Unwrapped, Width }
import json
import ../samples { harbor, narrow, rejoined, short, wide, wrap }
import ./ways { joined_lines, unwrap_given }

test "each passage is unwrapped at its own width, with the spellings of the whole text" {
  found = unwrap_given("{wide}\n\n{narrow}", [(1, 60), (6, 30)])
  expect found.paragraphs() == [rejoined(wide), rejoined(narrow)] and found.width == 60
  expect joined_lines(found) == [1, 2, 3, 6, 7, 8]
  expect found.joins[5].kind == :hyphen_dropped(:document)
}

test "a word list serves every passage" {
  found = unwrap_given("{short}\n\n{narrow}", [(1, 60), (4, 30)], ["har-bor"])
  expect found.joins.last()?.kind == :hyphen_kept(:word_list)
}

test "a given passage needs no evidence" {
  expect joined_lines(unwrap_given("{wide}\n\n{short}", [(1, 60), (6, 30)])) == [1, 2, 3, 6]
}

test "a passage may start in the middle of a paragraph, and no join crosses into it" {
  expect joined_lines(unwrap_given(wide, [(1, 60), (3, 60)])) == [1, 3]
}

test "with no passages, the text is unchanged and has no width" {
  text = "{wide}\n\n{narrow}"
  expect unwrap_given(text, []) == Unwrapped { text, joins: [], width: none, passages: [] }
}

test "the first bad passage is named" {
  text = "{wide}\n\n{narrow}"
  expect unwrap_given(text, [(each(2, 0, -1, Int.min_value()), 60)]) fails BadPassage { index: 0 }
  expect unwrap_given(text, [(1, 60), (6, 30), (each(6, 5), 40)]) fails BadPassage { index: 2 }
  expect unwrap_given(text, [(1, 60), (each(10, Int.max_value()), 30), (2, 30)]) fails BadPassage {
    index: 1,
  }

  expect "{BadPassage { index: 0 }}" == "the passage at index 0 has to start at line 1"
  expect "{BadPassage { index: 2 }}"
    == "the passage at index 2 has to start after the one before it, and within the text"
}

test "a passage may start at the last line, but not after a final line ending" {
  ending = each("\n", "\r\n", "\r")
  text = "a{ending}{each("b", " ", "b{ending}", ending)}"
  expect unwrap_given(text, [(1, 60), (2, 30)]).text == text
  expect unwrap_given(text, [(1, 60), (3, 30)]) fails BadPassage { index: 1 }
}

test "an empty text has one line" {
  expect unwrap_given("", [(1, 60)]).width == 60
  expect unwrap_given("", [(1, 60), (2, 60)]) fails BadPassage { index: 1 }
}

test "a table or a stanza is still one if a passage starts in the middle of it" {
  rows = "name,boat,owed,paid on,remarks\nAnn Lee,Petrel,12,May,in coins"
  ledger = "all that they owed is set down\n{rows}\nand there the ledger ends"
  stanza = "The boats go out before the day\nAnd leave the sleeping town and\n".repeat(2)
  text = each(ledger, stanza)
  expect unwrap_given(text, [(1, 31), (3, 31)]).text == text
}

test "ragged verse is told by the width of its own passage" {
  poem = "the fog\nover the harbor wall and boats\nand stays\nlike a guest who has forgotten\nwhy"
  expect joined_lines(unwrap_given("{wide}\n{poem}", [(1, 60), (5, 30)])) == [1, 2, 3]
}

test "the passages are saved with the rest" {
  found = unwrap_given("{wide}\n\n{narrow}", [(1, 60), (6, 30)])
  expect json.decode<Unwrapped>(json.encode(found)) == found
}

type LineCount = Int where 1 <= it <= 4
type FewWidths = Int where 30 <= it <= 32

test "the single width covers the most lines in all, and is the wider on a tie" (
  drawn: [(LineCount, FewWidths)],
  has_final_ending: Bool,
) {
  var pairs = List<(Int, Width)>(), widths = List<Int>()
  for (size, width) in drawn {
    pairs.push((widths.size + 1, width))
    widths.grow_by(size, width)
  }

  text = widths.map(_ => "a").join("\n") + if has_final_ending { "\n" } else { "" }
  commonest = widths.max_by(width => (widths.count(other => other == width), width))
  expect unwrap_given(text, pairs).width == commonest
}

type AnyWidth = Int where 20 <= it <= 90
type Pieces = List<(AnyWidth, AnyWidth)> where it.size <= 5

// Each piece is wrapped at its first width and unwrapped at its second.
test "each passage gets the joins that it would get by itself at that width" (pieces: Pieces) {
  var text = "", pairs = List<(Int, Width)>(), expected = List<Int>()
  for (wrapped_at, width) in pieces {
    piece = wrap(harbor, wrapped_at)
    above = text.count("\n")
    pairs.push((above + 1, width))
    expected.extend(hardwrap.unwrap(piece, width: width).joins.map(join => above + join.line))
    text.add("{piece}\n")
  }

  expect joined_lines(unwrap_given(text, pairs)) == expected
}
