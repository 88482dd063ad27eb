// Texts with form feeds, each of which is written here as ^.

import hardwrap { Passage, Unwrapped, Width, WordList }
import ../samples { rejoined, wide }

fn fed(text: Str) -> Text { text.replace("^", "\u{c}") }

// Also expects that the result restores, and that its passages give the same result again.
fn unwrap(marked: Str, width: Width? = none, listed: [Str] = []) -> Unwrapped {
  (text, words) = (fed(marked), WordList(listed))
  found = hardwrap.unwrap(text, words, width)
  expect hardwrap.restore(found.text, found.joins) == text
  expect hardwrap.unwrap_with_passages(text, found.passages, words) == found
  found
}

fn joined_lines(found: Unwrapped) -> List<Int> { found.joins.map(join => join.line) }

test "a page break between sentences stays, and the new page's lines are joined" {
  found =
    unwrap("We have read your letter twice.\n^We all agree that the old wall\nmust be mended.", 31)
  expect found.text
    == fed("We have read your letter twice.\n^We all agree that the old wall must be mended.")
  expect joined_lines(found) == [2]
}

test "a sentence that goes on with a capital isn't carried over" {
  text = "Send the bill to our clerk and\n^Ann will pay it."
  expect unwrap(text, 30).text == fed(text)
}

test "a text keeps the form feed that it starts with" {
  start = each("^", "\u{feff}^")
  found = unwrap("{start}{wide}")
  expect found.width == 60 and joined_lines(found) == [1, 2, 3]
  expect found.text == fed("{start}{rejoined(wide)}")
}

test "a line with any other form feed is joined on neither side" {
  line = each(
    "he will^ pay it.",
    "^^he will pay it.",
    "^he will pay the bill^ and then\nsign.",
    " ^he will pay it.",
    "he will pay it.^",
    "^\nhe will pay it.",
  )
  text = "Send the bill to our clerk and\n{line}"
  expect unwrap(text, 30).text == fed(text)
}
