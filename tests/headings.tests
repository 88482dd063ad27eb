// Headings in capitals that are as wide as the paragraph under them.

import ../samples { rejoined, wide }
import ./ways { joined_lines, unwrap_at, unwrap_each_way }

const heading = "A REPORT ON THE STATE OF THE HARBOR WALL AND ITS MENDING"

test "a full-width heading doesn't run into its paragraph" {
  found = unwrap_each_way("{heading}\n{wide}")
  expect joined_lines(found) == [2, 3, 4] and found.text == "{heading}\n{rejoined(wide)}"
}

test "a paragraph that's all in capitals is still rejoined" {
  expect unwrap_at(wide.upper_ascii(), 60).text == rejoined(wide).upper_ascii()
}

test "a heading doesn't make a quotation of the speeches under it" {
  text = """
      "Did you leave the north gate open all last night, Ann?"
      "No, I shut it at dusk, and then I gave the key back to
    the clerk."
    """

  expect joined_lines(unwrap_at("{each("  ", "    ")}{heading}\n{text}", 60)) == [3]
}

test "a list item's first line can be a heading" {
  below = "We have read your letter twice\nand we agree."
  expect joined_lines(unwrap_at("1. THE STATE OF THE HARBOR WALL\n{below}", 31)) == [2]
  expect joined_lines(unwrap_at("1. The state of the harbor wall\n{below}", 31)) == [1, 2]
}

// Each of these is full at a width of 30.
table Upper    | is_heading: Bool | text: Str {
  capitals     | true             | "THE STATE OF THE HARBOR WALL"
  with_stop    | true             | "THE STATE OF THE WALL, 1820."
  cyrillic     | true             | "ОТЧЁТ О СОСТОЯНИИ СТЕНЫ ПОРТА"
  one_lower    | false            | "THE STATE OF McDONALD'S WALL"
  no_letters   | false            | "1820, 1821, 1822, 1823, 1824,"
  hyphen       | false            | "THE STATE OF THE WALL OF ANTI-"
  soft         | false            | "THE STATE OF THE WALL OF ANTI\u{ad}"
  non_breaking | false            | "THE STATE OF THE WALL OF ANTI\u{2011}"
}

table Lower  | opens_paragraph: Bool | text: Str {
  sentence   | true                  | "We have read your letter twice"
  quoted     | true                  | "“Éowyn has read the letter and"
  lower_case | false                 | "we have read your letter twice"
  capitals   | false                 | "WE HAVE READ YOUR LETTER TWICE"
  figure     | false                 | "12 of us have read your letter"
}

table Above | ends_paragraph: Bool | text: Str {
  nothing   | true                 | ""
  blank     | true                 | "so it was said to the council\n\n"
  short     | true                 | "so it was.\n"
  rule      | true                 | "=====\n"
  page      | true                 | "so it was said to the council.\n^"
  full      | false                | "so it was said to the council\n"
}

test "a line in capitals stays apart just if it's a paragraph's first, above a new sentence" {
  (above, upper, lower) = (each(Above.all), each(Upper.all), each(Lower.all))
  line = above.text.count("\n") + 1
  joined = joined_lines(unwrap_at("{above.text}{upper.text}\n{lower.text}\nand so on.", 30))
  expect joined.has(line) != (above.ends_paragraph and upper.is_heading and lower.opens_paragraph)
  expect joined.has(line + 1)
}
