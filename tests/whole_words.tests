// A split word is settled only by a spelling of that whole word.

import hardwrap { Evidence, JoinKind }
import ./ways { kinds, unwrap_at, unwrap_each_way }

const split_compound =
  "The clerk told us today that he will look after the day-to-\nday running of the harbor."

test "a compound isn't settled by a word that two of its parts make" {
  found = unwrap_each_way("{split_compound} Day-to-day costs are low today.")
  expect found.text.contains("day-to-day running")
    and found.joins[0].kind == :hyphen_kept(:document)
  expect unwrap_each_way(split_compound).joins[0].kind is :hyphen_kept(:guess)
    | :hyphen_dropped(:guess)
}

test "a part of a longer word is no spelling" {
  text = "The clerk looks after our day-to-day costs, and he wrote to-\nday to say so."
  found = unwrap_each_way(text, ["today"])
  expect found.text.contains("wrote today") and found.joins[0].kind == :hyphen_dropped(:word_list)
}

test "a guess may go by the parts" {
  found =
    unwrap_each_way("The town was established in 1820, and it has a long-estab-\nlished fleet.")
  expect found.text.contains("long-established") and found.joins[0].kind == :hyphen_dropped(:guess)
}

test "a word that's split around a page number is still one word" {
  above = "The clerk said that he would look after the day-\n\n12\n^"
  rest = each("to-day costs, and so he wrote to the council to-", "to-")
  found = unwrap_at("{above}{rest}\nday.", rest.size, ["today", "day-to-day"])
  expect kinds(found)
    == [if rest == "to-" { JoinKind.hyphen_kept(:word_list) } else { :hyphen_dropped(:word_list) }]
}

test "a digit in another part of a compound doesn't keep its hyphen by form" {
  text = "The clerk wrote down all of the COVID-19-re-\nlated costs."
  expect kinds(unwrap_each_way(text)) == [:hyphen_kept(:guess)]
  expect kinds(unwrap_each_way("{text} COVID-19-related costs are low."))
    == [:hyphen_dropped(:document)]
}

test "a word in an address counts as a spelling" {
  found = unwrap_each_way("Write to info@coop.org if you are in the co-\nop this year.", ["co-op"])
  expect found.text == "Write to info@coop.org if you are in the coop this year."
  expect kinds(found) == [:hyphen_dropped(:document)]
}

test "a text that hyphenates its letters in over 16 ways doesn't settle a word that's split twice" {
  var others = List<Text>()
  for first in ["a-bc", "ab-c", "a-b-c"] {
    for rest in ["defghi", "d-efghi", "de-fghi", "d-e-fghi", "defg-hi", "defgh-i"] {
      others.push(first + rest)
    }
  }

  text = "abc-\ndef-\nghi\n\nabcdefghi"
  expect kinds(unwrap_at("{text} {others[..16].join(" ")}", 4))
    == [:hyphen_dropped(:document), :hyphen_dropped(:document)]
  expect kinds(unwrap_at("{text} {others[..17].join(" ")}", 4))
    == [:hyphen_kept(:guess), :hyphen_dropped(:guess)]
}

// With so few syllables, one drawn word is often a part of another.
type Syllable = day | to
type Link { has_hyphen: Bool, syllable: Syllable }
type Word { first: Syllable, links: List<Link> }

fn Word.text(self) -> Text {
  @first.name
    + @links.map(link => "{if link.has_hyphen { "-" } else { "" }}{link.syllable.name}").join("")
}

// Whether this is the split word, with or without a hyphen at each of its breaks.
fn Word.spells(self, split: Word, breaks: [Bool]) -> Bool {
  @first == split.first and @links.size == split.links.size and every at, link in @links {
    link.syllable == split.links[at].syllable
      and (breaks[at] or link.has_hyphen == split.links[at].has_hyphen)
  }
}

// A change to the split word, which gives a word that's easily taken for it.
type Change = flip(Size) | drop_first | drop_last | prefix(Link) | suffix(Link)
type Changes = List<Change> where it.size <= 2

fn Word.changed(self, changes: [Change]) -> Word {
  var first = @first, links: List<Link> = copy @links
  for change in changes {
    match change {
      :flip(at) => if not links.is_empty() {
        edit link = links[at % links.size]
        link.has_hyphen = not link.has_hyphen
      }
      :drop_first => if not links.is_empty() { first = links.remove(0).syllable }
      :drop_last => _ = links.pop()
      :prefix(link) => {
        links.insert(0, Link { has_hyphen: link.has_hyphen, syllable: first })
        first = link.syllable
      }
      :suffix(link) => links.push(link)
    }
  }

  Word { first, links }
}

// How much commoner the commonest spelling with a hyphen at this break is than the commonest
// without.
fn lead(words: [Word], split: Word, breaks: [Bool], at: Int) -> Int {
  spellings = words.filter(word => word.spells(split, breaks))
  [with_hyphen, without] = [true, false].map(has_hyphen => {
    alike = spellings.filter(word => word.links[at].has_hyphen == has_hyphen)
    alike.map(word => alike.count(other => other == word)).max() else 0
  }) else panic("there are two")

  with_hyphen - without
}

type Cuts = List<(Link, Bool)> where 1 <= it.size <= 3

test "each hyphen of a split word is settled by that whole word, or else is a guess" (
  first: Syllable,
  cuts: Cuts,
  mentions: [Changes],
  entries: [Changes],
) {
  split = Word { first, links: cuts.map(cut => cut.0) }
  breaks = List.filled_by(cuts.size, at => cuts[at].1 or (at == 0 and not cuts.any(cut => cut.1)))
  var text = "{first.name}"
  for at, link in split.links {
    text.add(if breaks[at] { "-\n" } else if link.has_hyphen { "-" } else { "" })
    text.add(link.syllable.name)
  }

  written = mentions.map(changes => split.changed(changes))
  var listed = List<Word>()
  for changes in entries { listed.push_unique(split.changed(changes)) }
  document = "{text}.\n\n{written.map(word => word.text()).join(" ")}"

  // At this width a line of one word is full, and never too long.
  found = unwrap_at(document, 1, listed.map(word => word.text()).join("\n").lines())
  broken = List.filled_by(breaks.size, at => at).filter(at => breaks[at])
  expect found.joins.size == broken.size
  for index, at in broken {
    in_document = lead(written, split, breaks, at)
    in_list = lead(listed, split, breaks, at)
    (evidence, votes): (Evidence, Int) = if in_document != 0 {
      (:document, in_document)
    } else {
      (:word_list, in_list)
    }

    kind = found.joins[index].kind
    if votes == 0 {
      expect kind is :hyphen_kept(:guess) | :hyphen_dropped(:guess)
    } else {
      expect kind
        == if votes > 0 { JoinKind.hyphen_kept(evidence) } else { :hyphen_dropped(evidence) }
    }
  }
}
