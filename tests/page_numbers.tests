// Page numbers and running heads. Each form feed is written here as ^.

import ../samples { narrow }
import ./ways { fed, joined_lines, unwrap_at, unwrap_each_way }

// The foot of a page, which ends in a split word.
const foot: Text = narrow.trim_suffix("\nbor freezes.")

test "a page number or a running head isn't joined into a sentence" {
  rest = each(
    "\n12\n^bor freezes.",
    "\n^xii\nbor freezes.",
    "\n^xii   PREFACE\n\nbor freezes.",
    "\n\n{" ".repeat(28)}12\n^bor freezes.",
  )

  for found in [unwrap_at(foot + rest, 30), unwrap_each_way(foot + rest)] {
    expect joined_lines(found) == [1, 2] and found.text == fed(foot.replace("\n", " ") + rest)
  }
}

test "a number with no form feed beside it is still joined" {
  rest = each("", "\n.\n^It stands.", "\n\nSo.\n^")
  expect joined_lines(unwrap_at("We all agree that it was built\n1820{rest}", 30)) == [1]
}

test "a word that only has a numeral's letters is no page number" {
  word = each("did", "mild", "civil", "vivid", "dim", "mid", "ill", "Li", "xii,", "12th")
  expect joined_lines(unwrap_at("We all agree that it was built\n{word}\n^It stands.", 30)) == [1]
}

test "a numeral may be old-fashioned, or one character" {
  text = "We all agree that it was built\n{each("xiiii", "MDCCCC", "ⅻ", "Ⅳ")}\n^It stands."
  expect unwrap_at(text, 30).joins.is_empty()
}

test "a sentence is carried into a numeral that fewer than three spaces follow" {
  gap = each(1..=4)
  found = unwrap_at("We all agree that they have to\n^mix{" ".repeat(gap)}the lime.", 30)
  expect found.joins.is_empty() == (gap >= 3)
}

test "a page of justified prose can start with a number and a wide space" {
  page = "^{each("I   went to the quay at noon", "1820   was when we built the")}\nwall."
  expect joined_lines(unwrap_at("We have read your letter twice.\n{page}", 30)) == [2]
}

type Page = Int where 1 <= it <= 3999
type Style = digits | arabic_digits | lower_roman | upper_roman

fn roman(page: Page) -> Text {
  places = [
    ["", "m", "mm", "mmm"].get(page / 1000),
    ["", "c", "cc", "ccc", "cd", "d", "dc", "dcc", "dccc", "cm"].get(page / 100 % 10),
    ["", "x", "xx", "xxx", "xl", "l", "lx", "lxx", "lxxx", "xc"].get(page / 10 % 10),
    ["", "i", "ii", "iii", "iv", "v", "vi", "vii", "viii", "ix"].get(page % 10),
  ]

  places.map(place => place else panic("each place has all its digits")).join("")
}

fn Style.spell(self, page: Page) -> Text {
  match self {
    :digits => "{page}"
    :arabic_digits => "{page}".replace("1", "١").replace("2", "٢")
    :lower_roman => roman(page)
    :upper_roman => roman(page).upper_ascii()
  }
}

// All that's between the last line of one page and the first of the next. The # is the number.
table Turn       | text: Str {
  foot           | "\n#\n^"
  foot_set_apart | "\n#\n\n \n^"
  foot_then_feed | "\n#\n^\n"
  foot_indented  | "\n#\n  ^"
  foot_blank     | "\n#\n^^"
  foot_same_line | "\n#^\n"
  top            | "\n^#\n"
  top_after_feed | "\n^\n#\n"
  top_set_apart  | "\n^\n\n\t\n#\n"
  top_after_text | "^\n#\n"
  both           | "\n#\n^#\n"
  head           | "\n^#   THE HARBOR WALL AND US\n"
  titled_head    | "\n^#   The Harbor Wall and Us\n"
  head_lower     | "\n^\n#\u{a0}\u{a0}\u{a0}THE HARBOR WALL AND US\n"
}

test "whatever is between two pages stays as it is, if it has the page's number" (
  page: Page,
  style: Style,
  is_flush_right: Bool,
  splits_word: Bool,
) {
  turn = each(Turn.all)
  number = style.spell(page)
  indent = if is_flush_right and turn is not :head | :titled_head | :head_lower {
    30 - number.char_count()
  } else {
    0
  }

  between = turn.text.replace("#", " ".repeat(indent) + number)
  above = if splits_word { foot } else { foot.replace("har-", "old") }
  text = "{above}{between}bor freezes over in the winter"
  expect unwrap_at(text, 30).text.contains(fed("{above.last_bytes(8)}{between}bor"))
}
