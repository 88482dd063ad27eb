// Decides how the two sides of a wrapped break fit together, and whether a hyphen there is real.

import unicode
import ../text/joins { Evidence, JoinKind }
import ../text/lines { Line, ends_in_hyphen, non_breaking_hyphen, soft_hyphen, typeset_hyphen }
import ../text/prose
import ./spellings { Spellings }

// Shorter words, such as "in" and "to", are too often just syllables.
const shortest_compound_part = 3

// Says how to make each join. It's none where a break isn't a wrap.
pub fn plan(lines: [Line], wraps: [Bool], listed: Spellings) -> List<JoinKind?> {
  require wraps.size == lines.size - 1

  claim result.size == wraps.size
  claim every index, kind in result { (kind is not none) == wraps[index] }
  claim every index, choice in result {
    if choice is some(kind) { is_allowed(kind, lines[index], lines[index + 1]) }
  }

  claim if Spellings.of_document(lines) returns counted {
    every index, choice in result {
      if choice is some(kind) {
        follows_spelling(kind, lines[index], lines[index + 1], counted, listed)
      }
    }
  }

  document = Spellings.of_document(lines)
  kinds = List.filled_by(wraps.size, index => {
    if wraps[index] {
      some(join_kind(lines[index], lines[index + 1], document, listed))
    } else {
      none
    }
  })

  if not breaks_only_at_real_hyphens(kinds) { return kinds }
  kinds.map(kind => if kind == :hyphen_dropped(:guess) {
    some(verdict(true, :guess))
  } else {
    kind
  })
}

// A join leaves out the space only at a hyphen or a dash, or in Chinese or Japanese. It drops a
// hyphen only if that's soft, has part of a word on both sides, or is repeated on the next line. A
// space after a hyphen is reported, unless that's non-breaking, or a dash that stands apart.
pub spec fn is_allowed(kind: JoinKind, line: Line, next: Line) -> Bool {
  match kind {
    :spaced => not ends_in_hyphen(line.body) or is_open_dash(line.last_word())
    :hyphen_kept(_) | :hyphen_suspended =>
      ends_in_hyphen(line.body) or line.body.ends_with("\u{2011}")
    :hyphen_dropped(_) => ends_in_hyphen(line.body)
      and (line.body.ends_with("\u{ad}") or splits_word(line, next) or repeats_hyphen(line, next))
    :closed_up => line.body.ends_with("—")
      or line.body.ends_with("–")
      or line.body.ends_with("--")
      or next.body.starts_with("—")
      or is_in_unspaced_text(line, next)
  }
}

// A split word gets the spelling that the document has more often, or if that's a tie, the one that
// the word list has. If neither settles it, the join is reported as a guess. A soft hyphen always
// goes, since keeping it wouldn't show.
pub spec fn follows_spelling(
  kind: JoinKind,
  line: Line,
  next: Line,
  document: Spellings,
  listed: Spellings,
) -> Bool {
  if line.body.ends_with("\u{ad}") { return kind == :hyphen_dropped(:form) }
  if not splits_word(line, next) { return true }
  head = spellings.head(line)
  tail = without_footnote(spellings.tail(next))
  in_document = document.count_hyphenated(head, tail) - document.count_solid(head, tail)
  in_list = listed.count_hyphenated(head, tail) - listed.count_solid(head, tail)
  match kind {
    :hyphen_kept(:document) => in_document > 0
    :hyphen_dropped(:document) => in_document < 0
    :hyphen_kept(:word_list) => in_document == 0 and in_list > 0
    :hyphen_dropped(:word_list) => in_document == 0 and in_list < 0
    :hyphen_kept(:guess) | :hyphen_dropped(:guess) | :hyphen_suspended =>
      in_document == 0 and in_list == 0
    :hyphen_kept(:form) | :hyphen_dropped(:form) | :spaced | :closed_up => false
  }
}

// A typesetter splits words, but a mail program only breaks at hyphens that were there already. The
// hyphens that needed no guess show which of them wrapped this text.
fn breaks_only_at_real_hyphens(kinds: [JoinKind?]) -> Bool {
  kinds.count(kind => kind is some(:hyphen_kept(:document | :word_list))) > 1
    and not kinds.any(kind => kind is some(:hyphen_dropped(:document | :word_list)))
}

fn join_kind(line: Line, next: Line, document: Spellings, listed: Spellings) -> JoinKind {
  claim is_allowed(result, line, next) and follows_spelling(result, line, next, document, listed)

  if line.body.ends_with(soft_hyphen) { return :hyphen_dropped(:form) }
  if splits_word(line, next) { return mend_word(line, next, document, listed) }
  if repeats_hyphen(line, next) { return :hyphen_dropped(:form) }
  if is_at_closed_dash(line, next) or is_in_unspaced_text(line, next) { return :closed_up }
  if not is_at_hyphen(line, next) { return :spaced }
  if is_suspended(next) { :hyphen_suspended } else { :hyphen_kept(:form) }
}

// Whether the line ends in a hyphen that doesn't stand for a dash.
fn is_at_hyphen(line: Line, next: Line) -> Bool {
  if line.body.strip_suffix(non_breaking_hyphen) is some(before) {
    sides = [prose.last_base_char(before), prose.first_char(next.body)]
    return sides.all(side => side is some(c) and prose.is_letter_or_digit(c))
  }

  line.hyphen_size() > 0 and not is_open_dash(line.last_word())
}

// Whether the line ends in a hyphen that's inside a word, and not in a number or an address.
pub fn splits_word(line: Line, next: Line) -> Bool {
  claim terminates
  claim never panics

  line.hyphen_size() > 0
    and is_word(spellings.head(line))
    and is_word(without_footnote(spellings.tail(next)))
    and not is_address(line.last_word() + next.first_word())
}

fn mend_word(line: Line, next: Line, document: Spellings, listed: Spellings) -> JoinKind {
  head = spellings.head(line)
  whole_tail = spellings.tail(next)
  tail = without_footnote(whole_tail)
  if document.prefers_hyphen(head, tail) is some(is_real) { return verdict(is_real, :document) }
  if listed.prefers_hyphen(head, tail) is some(is_real) { return verdict(is_real, :word_list) }
  if is_suspended(next) { return :hyphen_suspended }

  // The digits may be no footnote, but part of a name, as in "anti-mp3".
  if tail != whole_tail { return :hyphen_kept(:guess) }
  are_both_words = [head, tail].all(half => {
    half.char_count() >= shortest_compound_part and (document.has(half) or listed.has(half))
  })

  verdict(are_both_words or looks_like_compound(line, next), :guess)
}

// Portuguese starts the next line with the same hyphen again, as in "guarda-/-chuva".
fn repeats_hyphen(line: Line, next: Line) -> Bool {
  claim if result {
    next.body.starts_with("-") or next.body.starts_with("\u{2010}")
  }

  after = next.body.strip_prefix("-") else next.body.strip_prefix(typeset_hyphen) else return false
  line.hyphen_size() > 0
    and (prose.last_base_char(line.without_hyphen()) is some(last) and unicode.is_letter(last))
    and (prose.first_char(after) is some(first) and unicode.is_lower(first))
    and not is_address(line.last_word() + next.first_word())
}

fn verdict(is_real: Bool, evidence: Evidence) -> JoinKind {
  if is_real { :hyphen_kept(evidence) } else { :hyphen_dropped(evidence) }
}

// A dash that touches the word on one side of the break touched the word on the other side too.
// Two hyphens that start a line are more likely a command's option, and a dash after a full
// sentence starts a speech or names an author.
fn is_at_closed_dash(line: Line, next: Line) -> Bool {
  before = line.last_word()
  after = next.first_word()
  ["—", "–", "--"].any(dash => line.body.ends_with(dash) and not before.starts_with(dash))
    or (next.body.starts_with("—") and after != "—" and not prose.ends_sentence(before))
}

// Quotes, ellipses and dashes belong to the script that's beyond them. A fullwidth stop has its own
// space built in, so it needs none whatever it's beside.
fn is_in_unspaced_text(line: Line, next: Line) -> Bool {
  sides = [
    prose.last_char(unicode.split_suffix_where(line.body, is_shared_punctuation).0),
    prose.first_char(unicode.split_prefix_where(next.body, is_shared_punctuation).1),
  ]

  sides.all(side => side is some(c) and prose.is_unspaced(c))
    or sides.any(side => side is some('。' | '、' | '，' | '！' | '？' | '：' | '；'))
}

fn is_shared_punctuation(c: Char) -> Bool { c is '“' | '”' | '‘' | '’' | '…' | '—' | '―' }

fn is_open_dash(word: Str) -> Bool { word.char_list().all(is_hyphen) }

fn is_hyphen(c: Char) -> Bool { c is '-' | '\u{2010}' }

fn is_word(half: Str) -> Bool {
  chars = half.char_list()
  chars.any(unicode.is_letter) and not chars.any(unicode.is_digit)
}

// Digits at the end of a word may be a footnote's number.
fn without_footnote(tail: Str) -> Str { unicode.split_suffix_where(tail, unicode.is_digit).0 }

fn is_address(word: Str) -> Bool {
  word.contains("://") or word.contains("www.") or word.has('@') or starts_with_host(word)
}

// Such as "example.org/" or "example.org:80/". Without the slash, it may be a split name.
fn starts_with_host(word: Str) -> Bool {
  (host, path) = word.cut('/')
  last_label = host.cut_last('.').1 else return false
  domain = last_label.cut(':').0
  path is not none and domain.size >= 2 and domain.bytes.all(byte => byte is 'a'..='z')
}

// Such as the first hyphen of "pre- and post-war".
fn is_suspended(next: Line) -> Bool {
  [conjunction, word, ..] = unicode.words(next.body) else return false
  conjunction is "and" | "or" | "to"
    and (word.char_list().any(is_hyphen) or word.contains(non_breaking_hyphen))
}

// Such as "anti-American", or "out-of-date", since typesetters avoid splitting a word that has a
// hyphen anywhere else.
fn looks_like_compound(line: Line, next: Line) -> Bool {
  head = spellings.head(line)
  tail = spellings.tail(next)
  before_head = line.without_hyphen().trim_suffix(head)
  after_tail = next.body.trim_prefix(tail)
  head.char_count() == 1
    or (prose.starts_upper(tail) and not is_capitals(head + tail))
    or (is_capitals(head) and not is_capitals(tail))
    or prose.last_char(before_head) is some('-' | '\u{2010}')
    or prose.first_char(after_tail) is some('-' | '\u{2010}')
}

fn is_capitals(word: Str) -> Bool { not word.char_list().any(unicode.is_lower) }
