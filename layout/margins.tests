import ../samples { harbor, wrap }
import ../text/lines { split_lines }
import ./roles { assign }

fn margin_of(text: Str, given: Width? = none) -> Margin? {
  lines = split_lines(text)
  roles = assign(lines)
  measure(lines, roles, try (given else estimate(lines, roles)))
}

test "the estimate is the width of the longest wrapped line" {
  text = wrap("{harbor} {harbor}", each(24..140))
  longest = text.lines().map(line => line.size).max() else panic("there are lines")
  expect margin_of(text) == Margin { width: longest, slack: 0 }
}

test "stray long and short lines don't move the estimate" {
  text = wrap(harbor, 60)
  stray =
    each(harbor, "x".repeat(300), "{harbor} and\nso on", "a jar of pickled onions\n".repeat(20))
  expect margin_of("{text}\n\n{stray}") == margin_of(text)
}

test "text that wasn't wrapped has no width" {
  text =
    each("", harbor, "{harbor}\n{harbor}", "eggs\nmilk\nbread", "A title of some length\n{harbor}")
  expect margin_of(text) is none
}

test "a given width is used as it is" {
  expect margin_of("a\nb", 5) == Margin { width: 5, slack: 0 }
}

test "uneven lines give the margin some slack" {
  margin = margin_of("{wrap(harbor, 60)}\n\n{wrap(harbor, 66)}") else panic("it's wrapped")
  expect margin_of(wrap(harbor, 60), 66) is some(uneven) and 0 < uneven.slack <= 5
  expect 58 <= margin.width <= 66
}
