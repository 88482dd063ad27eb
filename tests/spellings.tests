// Split words that are mended by a spelling in the document or the word list.

import hardwrap { JoinKind, WordList }
import unicode
import ../samples { harbor }
import ./ways { expect_join }

test "a word list can be passed in" {
  text = "They all bought shares in the co-\nop last spring."
  expect hardwrap.unwrap(text, WordList(["co-op"])).text
    == "They all bought shares in the co-op last spring."
  expect hardwrap.unwrap(text, WordList("cat\nco-op\n".lines())).joins[0].kind
    == :hyphen_kept(:word_list)
}

test "a split word is looked up without its footnote's number" {
  asked = "The clerk asked the town for more"
  expect_join(
    "{asked} infor-\nmation1 but no information came.",
    "{asked} information1 but no information came.",
    :hyphen_dropped(:document),
  )

  text = "{asked} infor-\nmation12 but none came."
  expect_join(text, "{asked} information12 but none came.", :hyphen_dropped(:word_list), [
    "information",
  ])

  expect_join(text, "{asked} infor-mation12 but none came.", :hyphen_kept(:guess))
}

// Fills each line to the brim, splitting words wherever two letters are left on both sides.
fn typeset(paragraph: Str, width: Int) -> Text {
  var text = "", line = ""
  for word in paragraph.words() {
    room = width - line.size - 2
    if line.is_empty() {
      line = word
    } else if line.size + 1 + word.size <= width {
      line.add(" {word}")
    } else if 2 <= room <= word.size - 3 {
      text.add("{line} {word[..room]}-\n")
      line = word[room..]
    } else {
      text.add("{line}\n")
      line = word
    }
  }

  text + line
}

test "a typeset paragraph comes back from any width, given its words" {
  found = hardwrap.unwrap(typeset(harbor, each(22..100)), WordList(harbor.words().list()))
  expect found.text == harbor
}

table Halves | head: Str      | tail: Str {
  plain      | "co"           | "op"
  two_words  | "sea"          | "wall"
  accented   | "ré"           | "sumé"
  decomposed | "re\u{301}"    | "sume\u{301}"
  greek      | "θάλασ"        | "σας"
  suspended  | "thous"        | "and"
  soft_head  | "har\u{ad}bor" | "side"
  soft_tail  | "pre"          | "ar\u{ad}range"
}

// These two are the same word, in two encodings.
fn Halves.word(self) -> Halves {
  if self is :decomposed { :accented } else { self }
}

table Joint    | text: Str  | is_hyphenated: Bool {
  solid        | ""         | false
  soft         | "\u{ad}"   | false
  hyphen       | "-"        | true
  typeset      | "\u{2010}" | true
  non_breaking | "\u{2011}" | true
}

table Setting | before: Str | after: Str {
  bare        | ""          | ""
  quoted      | "“"         | ",”"
  possessive  | "("         | "'s)"
  dashes      | "so—"       | "--so"
  compound    | "ex-"       | "-like"
  japanese    | "その"      | "です"
  chinese     | "使用"      | "服务"
  korean      | ""          | "으로"
}

table Place | start: Str {
  sentence  | "we saw "
  item      | "- "
  row       | "12 | "
  quote     | "> "
}

// One time that the document writes a word out in full.
type Mention {
  halves: Halves,
  joint: Joint,
  setting: Setting,
  place: Place,
  is_upper: Bool,
  is_above: Bool,
}

fn Mention.line(self) -> Text {
  word = "{@halves.head}{@joint.text}{@halves.tail}"
  "{@place.start}{@setting.before}{if @is_upper { unicode.upper(word) } else { word }}{@setting.after}\n\n"
}

// The proofs take the counting of spellings as given. This draws a document, and counts what it put
// there, so it shares nothing with the code.
test "a split word is spelled as the document spells it, or else as the word list does" (
  split: Halves,
  setting: Setting,
  is_typeset: Bool,
  mentions: [Mention],
  listed: [(Halves, Joint)],
) {
  footnote = each("", "1", "1204", "٣")
  opening = "the town knew of the {setting.before}{split.head}"
  closing = "{split.tail}{footnote}{setting.after} well-to-do"
  hyphen = if is_typeset { "\u{2010}" } else { "-" }
  above = mentions.filter(mention => mention.is_above).map(mention => mention.line()).join("")
  below = mentions.filter(mention => not mention.is_above).map(mention => mention.line()).join("")
  words = listed.map(((halves, joint)) => "{halves.head}{joint.text}{halves.tail}")
  found = hardwrap.unwrap(
    "{above}{opening}{hyphen}\n{closing}\n\n{below}",
    WordList(words.join("\n").lines()),
    width: unicode.display_width(opening) + 1,
  )

  // A compound is another word than its part, and a number inside it is no footnote.
  is_compound = setting is :compound
  related = mentions.filter(mention => mention.halves.word() == split.word())
  written = related.filter(mention => {
    (mention.setting is :compound) == is_compound and (not is_compound or footnote.is_empty())
  })

  hyphenated = written.count(mention => mention.joint.is_hyphenated)
  solid = written.size - hyphenated
  related_entries = listed.filter(entry => entry.0.word() == split.word())
  entries = related_entries.filter(_ => not is_compound).map(entry => entry.1)
  lists_hyphenated = entries.any(joint => joint.is_hyphenated)
  lists_solid = entries.any(joint => not joint.is_hyphenated)

  [join] = found.joins else panic("only the split word is joined")
  if hyphenated == solid and lists_hyphenated == lists_solid {
    may_go_by_parts = related.size > written.size or related_entries.size > entries.size
    if may_go_by_parts {
      expect join.kind is :hyphen_kept(:guess) | :hyphen_dropped(:guess)
        or (closing == "and well-to-do" and join.kind == :hyphen_suspended)
    } else if not footnote.is_empty() {
      expect join.kind == :hyphen_kept(:guess)
    } else if closing == "and well-to-do" {
      expect join.kind == :hyphen_suspended
    } else {
      expect join.kind is :hyphen_kept(:guess) | :hyphen_dropped(:guess)
    }

    return
  }

  is_real = if hyphenated != solid { hyphenated > solid } else { lists_hyphenated }
  evidence: hardwrap.Evidence = if hyphenated != solid { :document } else { :word_list }
  expect join.kind
    == if is_real { JoinKind.hyphen_kept(evidence) } else { :hyphen_dropped(evidence) }
  expect found.text == "{above}{opening}{if is_real { hyphen } else { "" }}{closing}\n\n{below}"
}
