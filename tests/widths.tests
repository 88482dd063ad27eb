// Unwrapping at one width, which is estimated or given.

import hardwrap { Passage, Unwrapped }
import ../samples { harbor, wrap }

test "paragraphs come back from any width and any line ending" {
  wrapped = wrap(harbor, each(22..140))
  ending = each("\n", "\r\n", "\r")
  found = hardwrap.unwrap("{wrapped}\n\n{wrapped}\n".replace("\n", ending))
  expect found.text == "{harbor}{ending}{ending}{harbor}{ending}"
  expect found.paragraphs() == [harbor, harbor]
  expect found.joins.size == 2 * wrapped.count("\n")
}

test "two lines are enough to go on" {
  expect hardwrap.unwrap("The meeting is next week in\nLondon.").text
    == "The meeting is next week in London."
}

test "text that wasn't wrapped is left alone" {
  text = each("", "\n", "eggs\nmilk\nbread", "{harbor}\n{harbor}\n")
  expect hardwrap.unwrap(text) == Unwrapped { text, joins: [], width: none }
}

test "a text that has a width is one passage" {
  longest = wrap(harbor, 60).lines().map(line => line.size).max() else panic("there are lines")
  expect hardwrap.unwrap(wrap(harbor, 60)).passages == [Passage { first_line: 1, width: longest }]
  expect hardwrap.unwrap(each("", "Yes.\n"), width: 40).passages
    == [Passage { first_line: 1, width: 40 }]
}

test "a given width can be narrower than any that is estimated" {
  expect hardwrap.unwrap("to be or\nnot to be", width: 9).text == "to be or not to be"
}
