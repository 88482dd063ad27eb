// Page numbers and running heads. Each form feed is written here as ^.

import ./ways { fed, joined_lines, unwrap_at, unwrap_each_way }

const letter =
  "We have read your letter twice\nand we agree that the old wall\nmust be mended before the har-"

test "a page number or a running head isn't joined into a sentence" {
  rest = each(
    "\n12\n^bor freezes.",
    "\n^xii\nbor freezes.",
    "\n^xii   PREFACE\n\nbor freezes.",
    "\n\n{" ".repeat(28)}12\n^bor freezes.",
  )

  for found in [unwrap_at(letter + rest, 30), unwrap_each_way(letter + rest)] {
    expect joined_lines(found) == [1, 2] and found.text == fed(letter.replace("\n", " ") + rest)
  }
}

test "a number with no form feed beside it is still joined" {
  rest = each("", "\n.\n^It stands.", "\n\nSo.\n^")
  expect joined_lines(unwrap_at("We all agree that it was built\n1820{rest}", 30)) == [1]
}
