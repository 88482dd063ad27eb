// Links and mail addresses that are split at their hyphens, over any number of lines.

import hardwrap { JoinKind }
import ./ways { kinds, unwrap_at, unwrap_each_way }

test "a link keeps its hyphen, even without its scheme" {
  text =
    "The ledger can be read at example.org/harbor-\nmaster by anybody. The harbormaster agreed."
  expect hardwrap.unwrap(text).text == text.replace("\n", "")
}

test "a link comes back as it was, at whichever of its hyphens it was broken" {
  scheme = each("", "http://", "https://www.", "www.", "ftp://ann@")
  host = each("sea-wall.org", "old.sea-wall.co.uk", "sea-wall.example:8080")
  path = each("/", "/harbor-master", "/harbor-master2", "/a.b/co-op.html?salt-cod#top-line")
  (open, close) = each(("", ""), ("<", ">"), ("(", ")."))
  link = "{open}{scheme}{host}{path}{close}"
  solid = "seawall harbormaster coop saltcod topline"
  for at, byte in link.bytes {
    if byte != '-' { continue }
    line = "the whole of the ledger can now be read at {link[..at + 1]}"
    text = "{line}\n{link[at + 1..]} by all\n\n{solid}"
    expect hardwrap.unwrap(text, width: line.size + 4).text == text.replace("-\n", "-")
  }
}

test "a word is mended beside a slash or a stop that makes no link" {
  word = each("and/or/har-\nbor", "e.g./har-\nbor", "har-\nbor/U.S./quay", "har-\nbor.Then/now")
  text = "the whole town knew of the {word} there\n\nharbor"
  expect hardwrap.unwrap(text, width: 34).text == text.replace("-\n", "")
}

test "a link that runs over three lines keeps its hyphens" {
  text = """
    The plans for the wall are all at https://example.org/wall-
    plans/archive/nineteen/drawings/final/with/notes/sea/north-
    east.html, which shows the northeast side.
    """

  found = unwrap_each_way(text)
  expect found.text == text.replace("\n", "")
  expect kinds(found) == [:hyphen_kept(:form), :hyphen_kept(:form)]
}

test "a link goes on past a non-breaking hyphen or a page number, but not past a space" {
  (middle, kind): (Str, JoinKind) = each(
    ("\u{2011}\nplans/archive/nineteen/final/north", :hyphen_kept(:form)),
    ("-\n12\n^plans/archive/nineteen/final/north", :hyphen_kept(:form)),
    ("-\nplans, and they show the whole north", :hyphen_dropped(:document)),
  )

  text = "They are at https://example.org/wall{middle}-\neast side.\n\nnortheast"
  expect unwrap_at(text, 37).joins.last()?.kind == kind
}

test "a link's hyphen isn't taken to be suspended" {
  text = "See https://example.org/{each("how", "2")}-\nto well-known ports."
  expect kinds(unwrap_at(text, 28)) == [:hyphen_kept(:form)]
}

// What shows that each is an address is at its start, in its middle or at its end.
table Address | text: Str {
  scheme      | "https://sea-wall.org/north-east/co-op/how-to"
  www         | "(www.sea-wall.org/north-east--side/co-op)."
  host        | "old-sea-wall.org/north-east/co-op.html"
  mail        | "<north-east-co-op@sea-wall.org>"
  typeset     | "https://sea\u{2010}wall.org/north-east/co\u{2010}op"
}

test "an address comes back as it was, at however many of its hyphens it was broken" (
  address: Address,
  choices: u8,
) {
  var text = "", hyphens = 0
  for c in address.text.chars {
    text.push_char(c)

    // A second hyphen could be left on a line by itself, which is a rule.
    if c is not '-' | '\u{2010}' or text.replace("\n", "").ends_with("--") { continue }
    if (choices >> hyphens) % 2 == 1 { text.add("\n") }
    hyphens += 1
  }

  // At this width every line is full, and one word is never too long.
  spellings = "\n\nseawall northeast coop howto eastside oldsea eastco"
  found = unwrap_at(text + spellings, 1)
  expect found.text == address.text + spellings
  expect found.joins.all(join => join.kind == :hyphen_kept(:form))
}
