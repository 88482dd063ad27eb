// Addresses that are split over more than two lines.

import ./ways { unwrap_each_way }

test "a link that runs over three lines keeps its hyphens" {
  text = """
    The plans for the wall are all at https://example.org/wall-
    plans/archive/nineteen/drawings/final/with/notes/sea/north-
    east.html, which shows the northeast side.
    """

  found = unwrap_each_way(text)
  expect found.text == text.replace("\n", "")
  expect found.joins.map(join => join.kind) == [:hyphen_kept(:form), :hyphen_kept(:form)]
}
