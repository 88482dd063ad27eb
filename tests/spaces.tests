// A reader can't see which kind of space a text was laid out with, so that mustn't decide anything.

import hardwrap

test "a table that is spaced with ideographic spaces is left as it was" {
  rows =
    "品名~~~~産地~~~~値段\nにしん~~~北海道~~~百円\nたら~~~~青森県~~~千円".replace("~", "\u{3000}")
  expect hardwrap.unwrap(rows).text == rows
}

test "an ideographic space starts a paragraph, even after a full line" {
  first = "\u{3000}吾輩は猫である。名前はまだ無い。ど\nこで生れたかとんと見当がつかぬのだ。"
  expect hardwrap.unwrap("{first}\n\u{3000}何でも薄暗い所で。").joins.map(join => join.line) == [1]
}

test "a split word is mended across no-break spaces" {
  expect hardwrap.unwrap(each("the har-\u{a0}\nbor wall", "the har-\n\u{a0}\u{a0}bor wall")).text
    == "the harbor wall"
}

// Each ~ is a blank of two columns.
table Passage | text: Str {
  indented    | "~The boats were all tied up at the quay by\nSunday, and none went out until the thaw.\n~Spring came."
  hanging     | "-~Count the boats that were in the old har-\n~ bor, and check them against the harbor's\n~ ledger."
  trailing    | "They all bought shares in the fishing co-~\nop, which was the only co-op in the town~\nthat year."
  typed       | "It sank off the point in a gale.~We swam\nto the shore and lit a fire there.~It was\ncold."
  rows        | "boat~~owner~~~ what it brought to market\ngull~~Ann Reed~ herring and a few lobster"
  figures     | "Salt herring and other small fish 12~4.50\nDried cod that came from the banks 7~1.25 "
  stanza      | "When to the sessions of sweet silent thought\n~I summon up remembrance of things past,\nI sigh the lack of many a thing I sought,\n~And with old woes new wail my time's waste:"
  quote       | "> The boats were all tied up along the quay\nthat is so"
  japanese    | "~吾輩は猫である。名前はまだ無い。どこで生\nれたかとんと見当がつかぬと思うのであった。\n~何でも薄暗い。"
}

table Blank   | text: Str {
  plain       | "  "
  no_break    | "\u{a0}\u{a0}"
  from_html   | "\u{a0} "
  em          | "\u{2003}\u{2003}"
  figure      | "\u{2007}\u{2007}"
  ideographic | "\u{3000}"
}

type Blanks = List<Blank> where it.size >= 1

fn fill_in(marked: Str, blanks: Blanks) -> Text {
  var text = ""
  for index, piece in marked.split('~').list() {
    if index > 0 { text.add(blanks[index % blanks.size].text) }
    text.add(piece)
  }

  text
}

fn decisions(found: hardwrap.Unwrapped) -> List<(Int, hardwrap.JoinKind)> {
  found.joins.map(join => (join.line, join.kind))
}

test "a text gets the same joins, whichever spaces it's laid out with" (
  passages: [Passage],
  blanks: Blanks,
  has_byte_order_mark: Bool,
) {
  marked = passages.map(passage => passage.text).join("\n\n")
  text = "{if has_byte_order_mark { "\u{feff}" } else { "" }}{fill_in(marked, blanks)}"
  found = hardwrap.unwrap(text)
  plain = hardwrap.unwrap(fill_in(marked, [:plain]))
  expect found.width == plain.width
  expect decisions(found) == decisions(plain)
  expect hardwrap.restore(found.text, found.joins) == text
}
