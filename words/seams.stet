// Decides how the two sides of a wrapped break fit together, and whether a hyphen there is real.

import unicode
import ../text/hyphens { ends_in_removable }
import ../text/joins { Evidence, JoinKind }
import ../text/lines { Line }
import ../text/prose
import ./addresses
import ./pieces { Cut, Split, repeats_hyphen }
import ./spellings { Spellings, Tally }

// Shorter words, such as "in" and "to", are too often just syllables.
const shortest_compound_part = 3

// Says how to make each join. It's none where a break isn't a wrap.
pub fn plan(lines: [Line], wraps: [Bool], listed: Spellings) -> List<JoinKind?> {
  require wraps.size == lines.size - 1

  claim result.size == wraps.size
  claim every index, kind in result { (kind is not none) == wraps[index] }
  claim if addresses.find_splits(lines) returns addressed {
    every index, choice in result {
      if choice is some(kind) {
        is_allowed(kind, lines[index], lines[index + 1], addressed.has(index))
      }
    }
  }

  claim if pieces.cut(lines) returns found
      and Spellings.of_document(found.rests) returns counted
      and counted.tally_all(found.split_words) returns in_counted
      and listed.tally_all(found.split_words) returns in_listed
      and addresses.find_splits(lines) returns addressed {
    every index, choice in result {
      if choice is some(kind) {
        follows_spelling(
          kind,
          lines[index],
          lines[index + 1],
          addressed.has(index),
          in_counted.get(index) else Tally {},
          in_listed.get(index) else Tally {},
        )
      }
    }
  }

  Cut { split_words, rests } = pieces.cut(lines)
  document = Spellings.of_document(rests)
  (in_document, in_list) = (document.tally_all(split_words), listed.tally_all(split_words))
  in_addresses = addresses.find_splits(lines)
  kinds = List.filled_by(wraps.size, index => {
    if not wraps[index] { return none }
    (line, next) = (lines[index], lines[index + 1])
    some(
      by_form(line, next, in_addresses.has(index))
        else by_spelling(in_document.get(index) else Tally {}, in_list.get(index) else Tally {})
        else guess(Split.of(line, next) else panic("form settles the rest"), next, document, listed)
    )
  })

  if not breaks_only_at_real_hyphens(lines, kinds, document, listed) { return kinds }
  kinds.map(kind => if kind == :hyphen_dropped(:guess) {
    some(verdict(true, :guess))
  } else {
    kind
  })
}

// A join leaves out the space only at a hyphen or a dash, or in Chinese or Japanese. It drops a
// hyphen only if that's soft, or is outside an address and either has part of a word on both sides
// or is repeated on the next line. A space after a hyphen is reported, unless that's non-breaking,
// or a dash that stands apart.
pub spec fn is_allowed(kind: JoinKind, line: Line, next: Line, is_in_address: Bool) -> Bool {
  match kind {
    :spaced => not ends_in_removable(line.body) or is_open_dash(line.last_word())
    :hyphen_kept(_) | :hyphen_suspended =>
      ends_in_removable(line.body) or line.body.ends_with("\u{2011}")
    :hyphen_dropped(_) => ends_in_removable(line.body)
      and (line.body.ends_with("\u{ad}")
        or (not is_in_address and (Split.of(line, next) is not none or repeats_hyphen(line, next))))
    :closed_up => line.body.ends_with("—")
      or line.body.ends_with("–")
      or line.body.ends_with("--")
      or next.body.starts_with("—")
      or is_in_unspaced_text(line, next)
  }
}

// A split word gets the spelling that the document has more often for that whole word, or if that's
// a tie, the one that the word list has. If neither settles it, the join is reported as a guess. A
// soft hyphen always goes, since keeping it wouldn't show.
pub spec fn follows_spelling(
  kind: JoinKind,
  line: Line,
  next: Line,
  is_in_address: Bool,
  document: Tally,
  listed: Tally,
) -> Bool {
  if line.body.ends_with("\u{ad}") { return kind == :hyphen_dropped(:form) }
  if Split.of(line, next) is none { return true }
  if is_in_address { return kind == :hyphen_kept(:form) }
  in_document = document.hyphenated - document.solid
  in_list = listed.hyphenated - listed.solid
  match kind {
    :hyphen_kept(:document) => in_document > 0
    :hyphen_dropped(:document) => in_document < 0
    :hyphen_kept(:word_list) => in_document == 0 and in_list > 0
    :hyphen_dropped(:word_list) => in_document == 0 and in_list < 0
    :hyphen_kept(:guess) | :hyphen_dropped(:guess) | :hyphen_suspended =>
      in_document == 0 and in_list == 0
    :hyphen_kept(:form) | :hyphen_dropped(:form) | :spaced | :closed_up => false
  }
}

// A typesetter splits words, but a mail program only breaks at hyphens that were there already. The
// hyphens that had a spelling to go by, if only of their parts, show which of them wrapped this
// text.
fn breaks_only_at_real_hyphens(
  lines: [Line],
  kinds: [JoinKind?],
  document: Spellings,
  listed: Spellings,
) -> Bool {
  require kinds.size == lines.size - 1

  are_real = List.filled_by(kinds.size, at => match kinds[at] {
    some(:hyphen_kept(:document | :word_list)) => some(true)
    some(:hyphen_dropped(:document | :word_list)) => some(false)
    some(:hyphen_kept(:guess) | :hyphen_dropped(:guess)) =>
      by_parts(try Split.of(lines[at], lines[at + 1]), document, listed)
    else => none
  })

  are_real.count(is_real => is_real == true) > 1 and not are_real.has(false)
}

// It's none for a split word, whose hyphen may or may not be real.
fn by_form(line: Line, next: Line, is_in_address: Bool) -> JoinKind? {
  if line.body.ends_with(hyphens.soft) { return :hyphen_dropped(:form) }
  if Split.of(line, next) is not none {
    return if is_in_address { :hyphen_kept(:form) } else { none }
  }

  if repeats_hyphen(line, next) and not is_in_address { return :hyphen_dropped(:form) }
  if is_at_closed_dash(line, next) or is_in_unspaced_text(line, next) { return :closed_up }
  if not is_at_hyphen(line, next) { return :spaced }
  if is_suspended(next) and not is_in_address { :hyphen_suspended } else { :hyphen_kept(:form) }
}

// Whether the line ends in a hyphen that doesn't stand for a dash.
fn is_at_hyphen(line: Line, next: Line) -> Bool {
  if line.body.strip_suffix(hyphens.non_breaking) is some(before) {
    sides = [prose.last_base_char(before), prose.first_char(next.body)]
    return sides.all(side => side is some(c) and prose.is_letter_or_digit(c))
  }

  hyphens.removable_size(line.body) > 0 and not is_open_dash(line.last_word())
}

fn by_spelling(document: Tally, listed: Tally) -> JoinKind? {
  if document.prefers_hyphen() is some(is_real) { return verdict(is_real, :document) }
  verdict(try listed.prefers_hyphen(), :word_list)
}

fn guess(split: Split, next: Line, document: Spellings, listed: Spellings) -> JoinKind {
  claim result is :hyphen_kept(:guess) | :hyphen_dropped(:guess) | :hyphen_suspended

  if by_parts(split, document, listed) is some(is_real) { return verdict(is_real, :guess) }
  if is_suspended(next) { return :hyphen_suspended }

  // The digits may be no footnote, but part of a name, as in "anti-mp3".
  if split.tail.has_footnote { return :hyphen_kept(:guess) }
  are_both_words = [split.head.part, split.tail.part].all(part => {
    part.char_count() >= shortest_compound_part
      and (document.has_part(part) or listed.has_part(part))
  })

  verdict(are_both_words or looks_like_compound(split), :guess)
}

// Whether the two parts beside the hyphen are usually written with one, in whatever word.
fn by_parts(split: Split, document: Spellings, listed: Spellings) -> Bool? {
  (head, tail) = (split.head.part, split.tail.part)
  document.tally_parts(head, tail).prefers_hyphen()
    else listed.tally_parts(head, tail).prefers_hyphen()
}

fn verdict(is_real: Bool, evidence: Evidence) -> JoinKind {
  if is_real { :hyphen_kept(evidence) } else { :hyphen_dropped(evidence) }
}

// A dash that touches the word on one side of the break touched the word on the other side too.
// Two hyphens that start a line are more likely a command's option, and a dash after a full
// sentence starts a speech or names an author.
fn is_at_closed_dash(line: Line, next: Line) -> Bool {
  before = line.last_word()
  after = next.first_word()
  ["—", "–", "--"].any(dash => line.body.ends_with(dash) and not before.starts_with(dash))
    or (next.body.starts_with("—") and after != "—" and not prose.ends_sentence(before))
}

// Quotes, ellipses and dashes belong to the script that's beyond them. A fullwidth stop has its own
// space built in, so it needs none whatever it's beside.
fn is_in_unspaced_text(line: Line, next: Line) -> Bool {
  sides = [
    prose.last_char(unicode.split_suffix_where(line.body, is_shared_punctuation).0),
    prose.first_char(unicode.split_prefix_where(next.body, is_shared_punctuation).1),
  ]

  sides.all(side => side is some(c) and prose.is_unspaced(c))
    or sides.any(side => side is some('。' | '、' | '，' | '！' | '？' | '：' | '；'))
}

fn is_shared_punctuation(c: Char) -> Bool { c is '“' | '”' | '‘' | '’' | '…' | '—' | '―' }

fn is_open_dash(word: Str) -> Bool { word.char_list().all(hyphens.is_plain) }

// Such as the first hyphen of "pre- and post-war".
fn is_suspended(next: Line) -> Bool {
  [conjunction, word, ..] = unicode.words(next.body) else return false
  conjunction is "and" | "or" | "to" and word.char_list().any(hyphens.is_visible)
}

// Such as "anti-American", or "out-of-date", since typesetters avoid splitting a word that has a
// hyphen anywhere else.
fn looks_like_compound(split: Split) -> Bool {
  (head, tail) = (split.head.part, split.tail.part)
  head.char_count() == 1
    or (prose.starts_upper(tail) and not is_capitals(head + tail))
    or (is_capitals(head) and not is_capitals(tail))
    or split.head.touches_hyphen
    or split.tail.touches_hyphen
}

fn is_capitals(word: Str) -> Bool { not word.char_list().any(unicode.is_lower) }
