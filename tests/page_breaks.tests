// Texts with form feeds, each of which is written here as ^.

import ../samples { harbor, narrow, rejoined, wide, wrap }
import ./ways {
  fed, joined_lines, unwrap_at, unwrap_each_way, unwrap_estimated, unwrap_found, unwrap_given,
}

test "a sentence is carried over a page break, and the form feed goes with the break" {
  found = unwrap_estimated(wide.replace("\nin from", "\n^in from"))
  expect found.width == 60 and found.text == rejoined(wide)
  expect joined_lines(found) == [1, 2, 3] and found.joins.all(join => join.kind is :spaced)
  expect found.joins[1].removed == fed("\n^")
}

test "a word that's split over a page break is mended, in found and in given passages" {
  text = "{wide}\n\n{narrow.replace("\nbor", "\n^bor")}"
  found = unwrap_found(text)
  expect found == unwrap_given(text, [(1, 60), (6, 30)])
    and joined_lines(found) == [1, 2, 3, 6, 7, 8]
  expect found.text == "{rejoined(wide)}\n\n{rejoined(narrow)}"
  expect found.joins[5].kind == :hyphen_dropped(:document) and found.joins[5].removed == fed("-\n^")
}

test "a real hyphen is kept at a page break" {
  found = unwrap_at("The clerk kept the books of the fish co-\n^op for many years.", 40, ["co-op"])
  expect found.text == "The clerk kept the books of the fish co-op for many years."
  expect found.joins.map(join => (join.kind, join.removed))
    == [(:hyphen_kept(:word_list), fed("\n^"))]
}

test "a page break comes before the indent, and adds nothing to the width" {
  found = unwrap_estimated("  {wide.replace("\n", "\r\n  ").replace("\n  and", "\n^  and")}")
  expect found.width == 62 and found.text == "  {rejoined(wide)}"
  expect found.joins[0].removed == fed("\r\n^  ")
}

test "a page break between sentences stays, and the new page's lines are joined" {
  found = unwrap_at(
    "We have read your letter twice.\n^We all agree that the old wall\nmust be mended.",
    31,
  )
  expect found.text
    == fed("We have read your letter twice.\n^We all agree that the old wall must be mended.")
  expect joined_lines(found) == [2]
}

test "a sentence that goes on with a capital isn't carried over" {
  text = "Send the bill to our clerk and\n^Ann will pay it."
  expect unwrap_at(text, 30).text == fed(text)
}

test "a text keeps the form feed that it starts with" {
  start = each("^", "\u{feff}^")
  found = unwrap_estimated("{start}{wide}")
  expect found.width == 60 and joined_lines(found) == [1, 2, 3]
  expect found.text == fed("{start}{rejoined(wide)}")
}

test "a line with any other form feed is joined on neither side" {
  line = each(
    "he will^ pay it.",
    "^^he will pay it.",
    "^he will pay the bill^ and then\nsign.",
    " ^he will pay it.",
    "he will pay it.^",
    "^\nhe will pay it.",
  )
  text = "Send the bill to our clerk and\n{line}"
  expect unwrap_at(text, 30).text == fed(text)
}

// Says whether the page break between these is taken out, at a width of 30.
fn is_carried(above: Str, below: Str) -> Bool {
  unwrap_at("{above}\n^{below}", 30).joins.any(join => join.removed.has('\u{c}'))
}

const full_line = "Send the bill to our clerk and"

test "a sentence runs on over a pause, and into quotes, brackets or another script" {
  above = each(full_line, "Send the bill to our clerk, Bo,", "- send the bill to a clerk and")
  expect is_carried(above, each("he will.", "\"he\" will.", "(he) will.", "  он заплатит."))
}

test "a page break stays after a sentence, and before anything but lower case" {
  expect not is_carried(
    "Send the bill to our old clerk{each(".", "?", "!", ":", ".\"")}",
    "he will.",
  )
  expect not is_carried(full_line, each("I will.", "12 men will.", "(Ann) will.", "日本語"))
  expect not is_carried("They were all said to be anti-", "American.")
}

test "a page break stays where the next word would clearly have fit" {
  expect is_carried("Send the bill to me and", "he will.")  // "he" would end at column 26.
  expect not is_carried("Send the bill to Bo or", "he will.")
}

test "a page break stays beside a blank line, and before a list item" {
  expect not is_carried("{full_line}\n", "he will.")
  expect not is_carried(
    full_line,
    each("b) he will.", "(iv) he will.", "* he will.", "  a. he will."),
  )
}

test "a table that goes on over a page break is left as it was" {
  rows = each(
    "gull   Ann Reed   fresh herring\n^tern   Bob Reed   some old rope",
    "gull,Ann Reed,120,fresh herring\n^tern,Bob Reed,75,some old rope",
  )

  expect unwrap_at(rows, 30).text == fed(rows)
}

test "a page break stays after a quote or a heading, and between two long links" {
  expect not is_carried("{each(">", "#", "//")} the bill to our clerk and", "he will.")
  expect not is_carried("https://example.org/wall/plans", "https://example.org/wall/costs")
}

test "verse that's too wide for its passage isn't joined at a page break" {
  poem = "the fog comes in over the harbor wall and the boats\n^and stays"
  expect unwrap_at(poem, 30).text == fed(poem)
}

test "a sentence isn't carried into another passage" {
  text = "{full_line}\n^he will pay it."
  expect unwrap_given(text, [(1, 30), (2, 30)]).text == fed(text)
}

test "a page break that stays doesn't cost a passage its evidence" {
  letter = narrow.replace("\nand we", "\n^Ann, I")
  found = unwrap_found("{wide}\n\n{letter}")
  expect joined_lines(found) == [1, 2, 3, 7, 8]
}

test "the second half of a word that's split over a page break is no spelling" {
  text = "He asked us for the old infor-\n^mation, as he did for the well-\nmation."
  expect unwrap_at(text, 30, ["well"]).joins[1].kind == :hyphen_dropped(:guess)
}

table Poem    | text: Str {
  blank_verse | "Of Man's first disobedience, and the fruit\nOf that forbidden tree whose mortal taste\nBrought death into the World, and all our woe,\nWith loss of Eden, till one greater Man."
  numbered    | "1. Of Man's first disobedience, and the fruit\nOf that forbidden tree whose mortal taste\nBrought death into the World, and all our woe,\nWith loss of Eden, till one greater Man."
  ragged      | "The fog\ncomes in\nover the harbor wall and the boats and the nets\nand stays."
}

test "a stanza at the top or the foot of a page needs no blank line to set it off" {
  (poem, prose) = (each(Poem.all).text, wrap(harbor, 48))
  frame = each("@\n^{poem}", "{poem}\n^@", "@\n^{poem}\n^@")
  text = frame.replace("@", prose)
  expect unwrap_each_way(text).text == fed(frame.replace("@", harbor))
}

test "a stanza that goes on over a page break is left as it was" {
  lines = each(Poem.all).text.lines()
  at = each(0..4)
  poem = "{lines[..at].join("\n")}\n^{lines[at..].join("\n")}"
  expect unwrap_at(poem, 48).text == fed(poem)
}

test "a few capitals or a running head at the top of a page don't make verse" {
  (head, rest) = each(
    ("", "We all agree on the old wall,\nAnn and I, and the clerk too."),
    ("THE WALL\n", "{full_line}\nhe will pay it."),
  )

  found = unwrap_at("{wrap(harbor, 30)}\n^{head}{rest}", 30)
  expect found.text == fed("{harbor}\n^{head}{rejoined(rest)}")
}

test "one short line doesn't make verse of the prose at the top of a page" {
  top = "The harbor master wrote it with\na pencil\nbecause ink ran.\nSo it goes."
  found = unwrap_at("{wrap(harbor, 31)}\n^{top}", 31)
  expect found.text == fed("{harbor}\n^{top.replace("with\n", "with ")}")
}
