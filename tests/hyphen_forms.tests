// The hyphens whose form settles their join, and the suspended ones. Most of these try every kind
// of character on each side.

import hardwrap { JoinKind, WordList }
import unicode
import ./ways { expect_join }

test "a non-breaking hyphen is kept, and gains no space" {
  text = "The clerk kept the books of the fish co\u{2011}\nop for many years."
  expect_join(text, text.replace("\n", ""), :hyphen_kept(:form))
  expect_join(text, text.replace("\n", ""), :hyphen_kept(:form), ["coop"])
}

test "a hyphen that's repeated on the next line isn't doubled" {
  expect_join(
    "Ela saiu de casa cedo com o seu guarda-\n-chuva novo.",
    "Ela saiu de casa cedo com o seu guarda-chuva novo.",
    :hyphen_dropped(:form),
  )
}

test "a number after a hyphen is no footnote" {
  expect_join(
    "The clerk asked the town about its COVID-\n19 rules.",
    "The clerk asked the town about its COVID-19 rules.",
    :hyphen_kept(:form),
    width: 41,
  )
}

test "a hyphen that's taken to be suspended is reported" {
  text = each(
    "The fleet sailed out at dawn and ran in-\nto well-known waters by noon.",
    "The clerk kept the books of all the 10-\nand 12-ton boats.",
    "The clerk kept the books of all the 10-\nand 12\u{2011}ton boats.",
  )

  expect_join(text, text.replace("\n", " "), :hyphen_suspended)
}

test "a spelling outranks the guess that a hyphen is suspended" {
  expect_join(
    "The fleet sailed out at dawn and ran in-\nto well-known waters by noon.",
    "The fleet sailed out at dawn and ran into well-known waters by noon.",
    :hyphen_dropped(:word_list),
    ["into"],
  )
}

table Side      | text: Str   | is_letter: Bool | is_digit: Bool {
  lower         | "co"        | true            | false
  upper         | "CO"        | true            | false
  decomposed    | "pe\u{301}" | true            | false
  cyrillic      | "из"        | true            | false
  hindi         | "माता"      | true            | false
  chinese       | "北京"      | true            | false
  korean        | "서울"      | true            | false
  number        | "10"        | false           | true
  arabic_number | "١٢"        | false           | true
  bracketed     | "(so)"      | false           | false
  quoted        | "“so”"      | false           | false
}

// Returns how a break between these is joined, and what stands there afterward. The spelling is in
// both the document and the word list.
fn join(before: Str, after: Str, spelling: Str = "") -> (JoinKind, Text) {
  (opening, closing) = ("the whole town knew of the ", " that year\n\n{spelling}")
  text = "{opening}{before}\n{after}{closing}"
  width = unicode.display_width(opening + before) + 1
  found = hardwrap.unwrap(text, WordList([spelling]), width)
  expect hardwrap.restore(found.text, found.joins) == text
  [only] = found.joins else panic("the line is full")
  (only.kind, found.text.trim_prefix(opening).trim_suffix(closing))
}

test "a non-breaking hyphen always stays, and is closed up just between letters or digits" {
  (head, tail) = (each(Side.all), each(Side.all))
  found = join("{head.text}\u{2011}", tail.text, "{head.text}{each("", "-", " ")}{tail.text}")
  if [head, tail].all(side => side.is_letter or side.is_digit) {
    expect found == (:hyphen_kept(:form), "{head.text}\u{2011}{tail.text}")
  } else {
    expect found == (:spaced, "{head.text}\u{2011} {tail.text}")
  }
}

test "a non-breaking hyphen can be suspended, whichever hyphen the next word has" {
  before = "{each("pre", "10")}\u{2011}"
  after = "{each("and", "or", "to")} 12{each("-", "\u{2010}", "\u{2011}")}ton"
  expect join(before, after, "preand") == (:hyphen_suspended, "{before} {after}")
}

test "an ordinary hyphen can be suspended, whichever hyphen the next word has" {
  before = "{each("pre", "10")}{each("-", "\u{2010}")}"
  after = "{each("and", "or", "to")} 12{each("-", "\u{2010}", "\u{2011}")}ton"
  expect join(before, after) == (:hyphen_suspended, "{before} {after}")
}

test "a non-breaking hyphen that stands apart keeps its space" {
  after = each("no", "and so-so")
  expect join("wait \u{2011}", after) == (:spaced, "wait \u{2011} {after}")
}

test "a repeated hyphen is written once just between a letter and a lower-case one" {
  (head, tail) = (each(Side.all), each(Side.all))
  (first, second) = (each("-", "\u{2010}"), each("-", "\u{2010}"))
  if tail is :upper and second == "-" { return }  // That starts a list item.
  (kind, text) = join("{head.text}{first}", "{second}{tail.text}", "{head.text}{tail.text}")
  if head.is_letter and tail is :lower | :decomposed | :cyrillic {
    expect kind == :hyphen_dropped(:form) and text == "{head.text}{second}{tail.text}"
  } else {
    expect kind == :hyphen_kept(:form) and text == "{head.text}{first}{second}{tail.text}"
  }
}

test "no hyphen is taken for a repeat in an address, or among three" {
  (before, after) = each(
    ("https://xn-", "-bcher.example"),
    ("www.xn-", "-bcher.example"),
    ("xn-", "-bcher.example/"),
    ("example.org/a-", "-b"),
    ("ann-", "-lee@example.org"),
    ("wait--", "-no"),
    ("wait\u{2010}-", "-no"),
    ("wait-", "--no"),
  )

  expect join(before, after).1 == before + after
}

test "a soft or a non-breaking hyphen is no repeat" {
  expect join("co-", "\u{ad}op", "co-op") == (:hyphen_kept(:document), "co-\u{ad}op")
  expect join("co\u{2011}", "-op") == (:spaced, "co\u{2011} -op")
}

// Tries a letter and a digit at each place in "ab-cde".
test "digits keep a hyphen by its form, unless they only trail the second half's letters" {
  head = "{each("a", "1")}{each("b", "2")}"
  tail = "{each("c", "3")}{each("d", "4")}{each("e", "5")}"
  text = "the town knew of the {head}-\n{tail} line\n\n{head}{tail} {head}{tail[..2]} {head}{tail[..1]} {head}"
  is_looked_up = head == "ab" and tail is "cde" | "cd5" | "c45"
  kind: JoinKind = if is_looked_up { :hyphen_dropped(:document) } else { :hyphen_kept(:form) }
  expect hardwrap.unwrap(text, width: 24).joins.map(join => join.kind) == [kind]
}

// No typesetter splits a word of these scripts with a hyphen.
test "a hyphen beside a Chinese, Japanese or Korean letter is never dropped" {
  letter = each("京", "𠮷", "ん", "ン", "ー", "울")
  (head, tail) = each((letter, letter), (letter, "net"), ("net", letter))
  text = "the town knew of the {head}-\n{tail} line\n\n{head}{tail}"
  expect hardwrap.unwrap(text, width: 24).text == text.replace("-\n", "-")
}
