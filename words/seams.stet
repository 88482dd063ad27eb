// Decides how the two sides of a wrapped break fit together, and whether a hyphen there is real.

import unicode
import ../text/joins { Evidence, JoinKind }
import ../text/lines { Line, soft_hyphen }
import ../text/prose
import ./spellings { Spellings }

// Shorter words, such as "in" and "to", are too often just syllables.
const shortest_compound_part = 3

// Says how to make each join. It's none where a break isn't a wrap.
pub fn plan(lines: [Line], wraps: [Bool], listed: Spellings) -> List<JoinKind?> {
  require wraps.size == lines.size - 1

  claim result.size == wraps.size
  claim every index, kind in result { (kind is not none) == wraps[index] }

  document = Spellings.of_document(lines)
  kinds = List.filled_by(wraps.size, index => {
    if wraps[index] {
      some(join_kind(lines[index], lines[index + 1], document, listed))
    } else {
      none
    }
  })

  if not breaks_only_at_real_hyphens(kinds) { return kinds }
  kinds.map(kind => if kind == :hyphen_dropped(:guess) {
    some(verdict(true, :guess))
  } else {
    kind
  })
}

// A typesetter splits words, but a mail program only breaks at hyphens that were there already. The
// hyphens that needed no guess show which of them wrapped this text.
fn breaks_only_at_real_hyphens(kinds: [JoinKind?]) -> Bool {
  kinds.count(kind => kind is some(:hyphen_kept(:document | :word_list))) > 1
    and not kinds.any(kind => kind is some(:hyphen_dropped(:document | :word_list)))
}

fn join_kind(line: Line, next: Line, document: Spellings, listed: Spellings) -> JoinKind {
  if line.body.ends_with(soft_hyphen) { return :hyphen_dropped(:form) }
  if is_at_closed_dash(line, next) or is_in_unspaced_text(line, next) { return :closed_up }
  if line.hyphen_size() == 0 or is_open_dash(line.last_word()) { return :spaced }

  head = spellings.head(line)
  tail = spellings.tail(next)
  is_spelled =
    is_word(head) and is_word(tail) and not is_address(line.last_word() + next.first_word())
  if is_spelled and document.prefers_hyphen(head, tail) is some(is_real) {
    return verdict(is_real, :document)
  }

  if is_spelled and listed.prefers_hyphen(head, tail) is some(is_real) {
    return verdict(is_real, :word_list)
  }

  if is_suspended(next) { return :spaced }
  if not is_spelled { return :hyphen_kept(:form) }
  are_both_words = [head, tail].all(half => {
    half.char_count() >= shortest_compound_part and (document.has(half) or listed.has(half))
  })

  verdict(are_both_words or looks_like_compound(line, next), :guess)
}

fn verdict(is_real: Bool, evidence: Evidence) -> JoinKind {
  if is_real { :hyphen_kept(evidence) } else { :hyphen_dropped(evidence) }
}

// A dash that touches the word on one side of the break touched the word on the other side too.
// Two hyphens that start a line are more likely a command's option, and a dash after a full
// sentence starts a speech or names an author.
fn is_at_closed_dash(line: Line, next: Line) -> Bool {
  before = line.last_word()
  after = next.first_word()
  ["—", "–", "--"].any(dash => before.ends_with(dash) and not before.starts_with(dash))
    or (after.starts_with("—") and after != "—" and not prose.ends_sentence(before))
}

fn is_in_unspaced_text(line: Line, next: Line) -> Bool {
  sides = [prose.last_char(line.body), prose.first_char(next.body)]
  sides.all(side => side is some(c) and prose.is_unspaced(c))
}

fn is_open_dash(word: Str) -> Bool { word.char_list().all(is_hyphen) }

fn is_hyphen(c: Char) -> Bool { c is '-' | '\u{2010}' }

fn is_word(half: Str) -> Bool {
  not half.is_empty() and not half.char_list().any(unicode.is_digit)
}

fn is_address(word: Str) -> Bool {
  word.contains("://") or word.contains("www.") or word.has('@')
}

// Such as the first hyphen of "pre- and post-war".
fn is_suspended(next: Line) -> Bool {
  [conjunction, word, ..] = next.body.words_n(3) else return false
  conjunction is "and" | "or" | "to" and word.char_list().any(is_hyphen)
}

// Such as "anti-American", or "out-of-date", since typesetters avoid splitting a word that has a
// hyphen anywhere else.
fn looks_like_compound(line: Line, next: Line) -> Bool {
  head = spellings.head(line)
  tail = spellings.tail(next)
  before_head = line.without_hyphen().trim_suffix(head)
  after_tail = next.body.trim_prefix(tail)
  head.char_count() == 1
    or (prose.starts_upper(tail) and not is_capitals(head + tail))
    or (is_capitals(head) and not is_capitals(tail))
    or prose.last_char(before_head) is some('-' | '\u{2010}')
    or prose.first_char(after_tail) is some('-' | '\u{2010}')
}

fn is_capitals(word: Str) -> Bool { not word.char_list().any(unicode.is_lower) }
