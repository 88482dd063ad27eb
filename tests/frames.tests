// Sets some lines among wrapped prose, to see what unwrapping makes of them there.

import hardwrap
import unicode
import ../samples { harbor, wrap }

// Puts a passage between two wrapped paragraphs, and returns what unwrapping makes of it.
pub fn among_prose(passage: Str, width: Int = 50) -> Text {
  text = hardwrap.unwrap("{wrap(harbor, width)}\n\n{passage}\n\n{wrap(harbor, width)}").text
  rest = text.strip_prefix("{harbor}\n\n") else panic("the first paragraph wasn't rejoined")
  rest.strip_suffix("\n\n{harbor}") else panic("the last paragraph wasn't rejoined")
}

// Unwraps a passage between two paragraphs, and expects that it's still there on lines of its own.
// Any lines above and below it go between it and the partings.
pub fn expect_untouched(passage: Str, parting: Str, above: Str = "", below: Str = "") {
  widest = passage.lines().map(unicode.display_width).max() else panic("the passage has lines")
  prose = wrap(harbor, max(widest, 24))
  framed = "{above}{passage}{below}"
  text = "{prose}{parting}{framed}{parting}{prose}"
  before = if above.is_empty() { parting } else { "\n" }
  after = if below.is_empty() { parting } else { "\n" }
  kept = "{before}{passage}{after}"
  for found in [hardwrap.unwrap(text), hardwrap.unwrap(text, width: widest)] {
    expect found.text.contains(kept)
  }

  expect hardwrap.unwrap(passage).text == passage
  expect "{parting}{hardwrap.unwrap(framed).text}{parting}".contains(kept)
}
