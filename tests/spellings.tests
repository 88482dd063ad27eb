// The proofs take the counting of spellings as given. This draws a document, and counts what it put
// there, so it shares nothing with the code.

import hardwrap { JoinKind, WordList }
import unicode

table Halves | head: Str      | tail: Str {
  plain      | "co"           | "op"
  two_words  | "sea"          | "wall"
  accented   | "ré"           | "sumé"
  decomposed | "re\u{301}"    | "sume\u{301}"
  greek      | "θάλασ"        | "σας"
  suspended  | "thous"        | "and"
  soft_head  | "har\u{ad}bor" | "side"
  soft_tail  | "pre"          | "ar\u{ad}range"
}

// These two are the same word, in two encodings.
fn Halves.word(self) -> Halves {
  if self is :decomposed { :accented } else { self }
}

table Joint    | text: Str  | is_hyphenated: Bool {
  solid        | ""         | false
  soft         | "\u{ad}"   | false
  hyphen       | "-"        | true
  typeset      | "\u{2010}" | true
  non_breaking | "\u{2011}" | true
}

table Setting | before: Str | after: Str {
  bare        | ""          | ""
  quoted      | "“"         | ",”"
  possessive  | "("         | "'s)"
  dashes      | "so—"       | "--so"
  compound    | "ex-"       | "-like"
  japanese    | "その"      | "です"
  chinese     | "使用"      | "服务"
  korean      | ""          | "으로"
}

table Place | start: Str {
  sentence  | "we saw "
  item      | "- "
  row       | "12 | "
  quote     | "> "
}

// One time that the document writes a word out in full.
type Mention {
  halves: Halves,
  joint: Joint,
  setting: Setting,
  place: Place,
  is_upper: Bool,
  is_above: Bool,
}

fn Mention.line(self) -> Text {
  word = "{@halves.head}{@joint.text}{@halves.tail}"
  "{@place.start}{@setting.before}{if @is_upper { unicode.upper(word) } else { word }}{@setting.after}\n\n"
}

test "a split word is spelled as the document spells it, or else as the word list does" (
  split: Halves,
  setting: Setting,
  is_typeset: Bool,
  mentions: [Mention],
  listed: [(Halves, Joint)],
) {
  footnote = each("", "1", "1204", "٣")
  opening = "the town knew of the {setting.before}{split.head}"
  closing = "{split.tail}{footnote}{setting.after} well-to-do"
  hyphen = if is_typeset { "\u{2010}" } else { "-" }
  above = mentions.filter(mention => mention.is_above).map(mention => mention.line()).join("")
  below = mentions.filter(mention => not mention.is_above).map(mention => mention.line()).join("")
  words = listed.map(((halves, joint)) => "{halves.head}{joint.text}{halves.tail}")
  found = hardwrap.unwrap(
    "{above}{opening}{hyphen}\n{closing}\n\n{below}",
    WordList(words.join("\n").lines()),
    width: unicode.display_width(opening) + 1,
  )

  // A compound is another word than its part, and a number inside it is no footnote.
  is_compound = setting is :compound
  related = mentions.filter(mention => mention.halves.word() == split.word())
  written = related.filter(mention => {
    (mention.setting is :compound) == is_compound and (not is_compound or footnote.is_empty())
  })

  hyphenated = written.count(mention => mention.joint.is_hyphenated)
  solid = written.size - hyphenated
  related_entries = listed.filter(entry => entry.0.word() == split.word())
  entries = related_entries.filter(_ => not is_compound).map(entry => entry.1)
  lists_hyphenated = entries.any(joint => joint.is_hyphenated)
  lists_solid = entries.any(joint => not joint.is_hyphenated)

  [join] = found.joins else panic("only the split word is joined")
  if hyphenated == solid and lists_hyphenated == lists_solid {
    may_go_by_parts = related.size > written.size or related_entries.size > entries.size
    if may_go_by_parts {
      expect join.kind is :hyphen_kept(:guess) | :hyphen_dropped(:guess)
        or (closing == "and well-to-do" and join.kind == :hyphen_suspended)
    } else if not footnote.is_empty() {
      expect join.kind == :hyphen_kept(:guess)
    } else if closing == "and well-to-do" {
      expect join.kind == :hyphen_suspended
    } else {
      expect join.kind is :hyphen_kept(:guess) | :hyphen_dropped(:guess)
    }

    return
  }

  is_real = if hyphenated != solid { hyphenated > solid } else { lists_hyphenated }
  evidence: hardwrap.Evidence = if hyphenated != solid { :document } else { :word_list }
  expect join.kind
    == if is_real { JoinKind.hyphen_kept(evidence) } else { :hyphen_dropped(evidence) }
  expect found.text == "{above}{opening}{if is_real { hyphen } else { "" }}{closing}\n\n{below}"
}

// Tries a letter and a digit at each place in "ab-cde".
test "digits keep a hyphen by its form, unless they only trail the second half's letters" {
  head = "{each("a", "1")}{each("b", "2")}"
  tail = "{each("c", "3")}{each("d", "4")}{each("e", "5")}"
  text = "the town knew of the {head}-\n{tail} line\n\n{head}{tail} {head}{tail[..2]} {head}{tail[..1]} {head}"
  is_looked_up = head == "ab" and tail is "cde" | "cd5" | "c45"
  kind: JoinKind = if is_looked_up { :hyphen_dropped(:document) } else { :hyphen_kept(:form) }
  expect hardwrap.unwrap(text, width: 24).joins.map(join => join.kind) == [kind]
}

// No typesetter splits a word of these scripts with a hyphen.
test "a hyphen beside a Chinese, Japanese or Korean letter is never dropped" {
  letter = each("京", "𠮷", "ん", "ン", "ー", "울")
  (head, tail) = each((letter, letter), (letter, "net"), ("net", letter))
  text = "the town knew of the {head}-\n{tail} line\n\n{head}{tail}"
  expect hardwrap.unwrap(text, width: 24).text == text.replace("-\n", "-")
}

test "a link comes back as it was, at whichever of its hyphens it was broken" {
  scheme = each("", "http://", "https://www.", "www.", "ftp://ann@")
  host = each("sea-wall.org", "old.sea-wall.co.uk", "sea-wall.example:8080")
  path = each("/", "/harbor-master", "/harbor-master2", "/a.b/co-op.html?salt-cod#top-line")
  (open, close) = each(("", ""), ("<", ">"), ("(", ")."))
  link = "{open}{scheme}{host}{path}{close}"
  solid = "seawall harbormaster coop saltcod topline"
  for at, byte in link.bytes {
    if byte != '-' { continue }
    line = "the whole of the ledger can now be read at {link[..at + 1]}"
    text = "{line}\n{link[at + 1..]} by all\n\n{solid}"
    expect hardwrap.unwrap(text, width: line.size + 4).text == text.replace("-\n", "-")
  }
}

test "a word is mended beside a slash or a stop that makes no link" {
  word = each("and/or/har-\nbor", "e.g./har-\nbor", "har-\nbor/U.S./quay", "har-\nbor.Then/now")
  text = "the whole town knew of the {word} there\n\nharbor"
  expect hardwrap.unwrap(text, width: 34).text == text.replace("-\n", "")
}
