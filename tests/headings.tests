// Headings in capitals that are as wide as the paragraph under them.

import ../samples { rejoined, wide }
import ./ways { joined_lines, unwrap_at, unwrap_each_way }

const heading = "A REPORT ON THE STATE OF THE HARBOR WALL AND ITS MENDING"

test "a full-width heading doesn't run into its paragraph" {
  found = unwrap_each_way("{heading}\n{wide}")
  expect joined_lines(found) == [2, 3, 4] and found.text == "{heading}\n{rejoined(wide)}"
}

test "a paragraph that's all in capitals is still rejoined" {
  expect unwrap_at(wide.upper_ascii(), 60).text == rejoined(wide).upper_ascii()
}
