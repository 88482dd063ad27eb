// Where a hyphen's form settles its join, these try every kind of character on each side of it.

import hardwrap { JoinKind, WordList }
import unicode

table Side      | text: Str   | is_letter: Bool | is_digit: Bool {
  lower         | "co"        | true            | false
  upper         | "CO"        | true            | false
  decomposed    | "pe\u{301}" | true            | false
  cyrillic      | "из"        | true            | false
  hindi         | "माता"      | true            | false
  chinese       | "北京"      | true            | false
  korean        | "서울"      | true            | false
  number        | "10"        | false           | true
  arabic_number | "١٢"        | false           | true
  bracketed     | "(so)"      | false           | false
  quoted        | "“so”"      | false           | false
}

// Returns how a break between these is joined, and what stands there afterward. The spelling is in
// both the document and the word list.
fn join(before: Str, after: Str, spelling: Str = "") -> (JoinKind, Text) {
  (opening, closing) = ("the whole town knew of the ", " that year\n\n{spelling}")
  text = "{opening}{before}\n{after}{closing}"
  width = unicode.display_width(opening + before) + 1
  found = hardwrap.unwrap(text, WordList([spelling]), width)
  expect hardwrap.restore(found.text, found.joins) == text
  [only] = found.joins else panic("the line is full")
  (only.kind, found.text.trim_prefix(opening).trim_suffix(closing))
}

test "a non-breaking hyphen always stays, and is closed up just between letters or digits" {
  (head, tail) = (each(Side.all), each(Side.all))
  found = join("{head.text}\u{2011}", tail.text, "{head.text}{each("", "-", " ")}{tail.text}")
  if [head, tail].all(side => side.is_letter or side.is_digit) {
    expect found == (:hyphen_kept(:form), "{head.text}\u{2011}{tail.text}")
  } else {
    expect found == (:spaced, "{head.text}\u{2011} {tail.text}")
  }
}

test "a non-breaking hyphen can be suspended, whichever hyphen the next word has" {
  before = "{each("pre", "10")}\u{2011}"
  after = "{each("and", "or", "to")} 12{each("-", "\u{2010}", "\u{2011}")}ton"
  expect join(before, after, "preand") == (:hyphen_suspended, "{before} {after}")
}

test "an ordinary hyphen can be suspended, whichever hyphen the next word has" {
  before = "{each("pre", "10")}{each("-", "\u{2010}")}"
  after = "{each("and", "or", "to")} 12{each("-", "\u{2010}", "\u{2011}")}ton"
  expect join(before, after) == (:hyphen_suspended, "{before} {after}")
}

test "a non-breaking hyphen that stands apart keeps its space" {
  after = each("no", "and so-so")
  expect join("wait \u{2011}", after) == (:spaced, "wait \u{2011} {after}")
}

test "a repeated hyphen is written once just between a letter and a lower-case one" {
  (head, tail) = (each(Side.all), each(Side.all))
  (first, second) = (each("-", "\u{2010}"), each("-", "\u{2010}"))
  if tail is :upper and second == "-" { return }  // That starts a list item.
  (kind, text) = join("{head.text}{first}", "{second}{tail.text}", "{head.text}{tail.text}")
  if head.is_letter and tail is :lower | :decomposed | :cyrillic {
    expect kind == :hyphen_dropped(:form) and text == "{head.text}{second}{tail.text}"
  } else {
    expect kind == :hyphen_kept(:form) and text == "{head.text}{first}{second}{tail.text}"
  }
}

test "no hyphen is taken for a repeat in an address, or among three" {
  (before, after) = each(
    ("https://xn-", "-bcher.example"),
    ("www.xn-", "-bcher.example"),
    ("xn-", "-bcher.example/"),
    ("example.org/a-", "-b"),
    ("ann-", "-lee@example.org"),
    ("wait--", "-no"),
    ("wait\u{2010}-", "-no"),
    ("wait-", "--no"),
  )

  expect join(before, after).1 == before + after
}

test "a soft or a non-breaking hyphen is no repeat" {
  expect join("co-", "\u{ad}op", "co-op") == (:hyphen_kept(:document), "co-\u{ad}op")
  expect join("co\u{2011}", "-op") == (:spaced, "co\u{2011} -op")
}
