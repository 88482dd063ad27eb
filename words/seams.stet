// Decides how the two sides of a wrapped break fit together, and whether a hyphen there is real.

import unicode
import ../text/hyphens { ends_in_removable }
import ../text/joins { Evidence, JoinKind }
import ../text/lines { Line }
import ../text/prose
import ./clues { Clue, Clues }
import ./pieces { Split, repeats_hyphen }
import ./spellings { Spellings }

// Shorter words, such as "in" and "to", are too often just syllables.
const shortest_compound_part = 3

// How one break is joined, and whether that went by a spelling, if only of the parts beside it.
type Seam { kind: JoinKind, is_by_spelling: Bool = false }

// Says how to make each join. It's none where a break isn't a wrap.
pub fn plan(lines: [Line], wraps: [Bool], listed: Spellings) -> List<JoinKind?> {
  require wraps.size == lines.size - 1

  claim result.size == wraps.size
  claim every at, kind in result { (kind is not none) == wraps[at] }
  claim if Clues.of(lines, listed) returns clues {
    every at, choice in result {
      if choice is some(kind) {
        is_allowed(kind, lines[at], lines[at + 1], clues.after(at))
          and follows_spelling(kind, lines[at], lines[at + 1], clues.after(at))
      }
    }
  }

  clues = Clues.of(lines, listed)
  seams = List.filled_by(wraps.size, at => {
    if wraps[at] {
      some(Seam.of(lines[at], lines[at + 1], clues.after(at), clues))
    } else {
      none
    }
  })

  are_all_real = breaks_only_at_real_hyphens(seams)
  seams.map(seam => if are_all_real and seam?.kind == :hyphen_dropped(:guess) {
    some(verdict(true, :guess))
  } else {
    seam?.kind
  })
}

// Goes by form, then by the whole word's spellings, then by its parts', and only then guesses.
fn Seam.of(line: Line, next: Line, clue: Clue, clues: Clues) -> Seam {
  if line.body.ends_with(hyphens.soft) { return Seam { kind: :hyphen_dropped(:form) } }
  split = Split.of(line, next) else return Seam { kind: by_form(line, next, clue.is_in_address) }
  if clue.is_in_address { return Seam { kind: :hyphen_kept(:form) } }
  spelled = by_whole_word(clue) else by_parts(split, clues)
  Seam { kind: spelled else guess(split, next, clues), is_by_spelling: spelled is not none }
}

// A typesetter splits words, but a mail program only breaks at hyphens that were there already. The
// hyphens that had a spelling to go by show which of them wrapped this text.
fn breaks_only_at_real_hyphens(seams: [Seam?]) -> Bool {
  spelled = seams.filter(seam => seam?.is_by_spelling == true)
  spelled.size > 1 and spelled.all(seam => seam?.kind is some(:hyphen_kept(_)))
}

// This is for a break that splits no word.
fn by_form(line: Line, next: Line, is_in_address: Bool) -> JoinKind {
  if repeats_hyphen(line, next) and not is_in_address { return :hyphen_dropped(:form) }
  if is_at_closed_dash(line, next) or is_in_unspaced_text(line, next) { return :closed_up }
  if not is_at_hyphen(line, next) { return :spaced }
  if is_suspended(next) and not is_in_address { :hyphen_suspended } else { :hyphen_kept(:form) }
}

// Whether the line ends in a hyphen that doesn't stand for a dash.
fn is_at_hyphen(line: Line, next: Line) -> Bool {
  if line.body.strip_suffix(hyphens.non_breaking) is some(before) {
    sides = [prose.last_base_char(before), prose.first_char(next.body)]
    return sides.all(side => side is some(c) and prose.is_letter_or_digit(c))
  }

  hyphens.removable_size(line.body) > 0 and not is_open_dash(line.last_word())
}

fn by_whole_word(clue: Clue) -> JoinKind? {
  if clue.in_document.prefers_hyphen() is some(is_real) { return verdict(is_real, :document) }
  verdict(try clue.in_list.prefers_hyphen(), :word_list)
}

// The parts may belong to another word, so this is still a guess.
fn by_parts(split: Split, clues: Clues) -> JoinKind? {
  verdict(try clues.parts_prefer_hyphen(split), :guess)
}

fn guess(split: Split, next: Line, clues: Clues) -> JoinKind {
  claim result is :hyphen_kept(:guess) | :hyphen_dropped(:guess) | :hyphen_suspended

  if is_suspended(next) { return :hyphen_suspended }

  // The digits may be no footnote, but part of a name, as in "anti-mp3".
  if split.tail.has_footnote { return :hyphen_kept(:guess) }
  are_both_words = [split.head.part, split.tail.part].all(part => {
    part.char_count() >= shortest_compound_part and clues.has_part(part)
  })

  verdict(are_both_words or looks_like_compound(split), :guess)
}

fn verdict(is_real: Bool, evidence: Evidence) -> JoinKind {
  if is_real { :hyphen_kept(evidence) } else { :hyphen_dropped(evidence) }
}

// A dash that touches the word on one side of the break touched the word on the other side too.
// Two hyphens that start a line are more likely a command's option, and a dash after a full
// sentence starts a speech or names an author.
fn is_at_closed_dash(line: Line, next: Line) -> Bool {
  before = line.last_word()
  after = next.first_word()
  ["—", "–", "--"].any(dash => line.body.ends_with(dash) and not before.starts_with(dash))
    or (next.body.starts_with("—") and after != "—" and not prose.ends_sentence(before))
}

// Quotes, ellipses and dashes belong to the script that's beyond them. A fullwidth stop has its own
// space built in, so it needs none whatever it's beside.
fn is_in_unspaced_text(line: Line, next: Line) -> Bool {
  sides = [
    prose.last_char(unicode.split_suffix_where(line.body, is_shared_punctuation).0),
    prose.first_char(unicode.split_prefix_where(next.body, is_shared_punctuation).1),
  ]

  sides.all(side => side is some(c) and prose.is_unspaced(c))
    or sides.any(side => side is some('。' | '、' | '，' | '！' | '？' | '：' | '；'))
}

fn is_shared_punctuation(c: Char) -> Bool { c is '“' | '”' | '‘' | '’' | '…' | '—' | '―' }

fn is_open_dash(word: Str) -> Bool { word.char_list().all(hyphens.is_plain) }

// Such as the first hyphen of "pre- and post-war".
fn is_suspended(next: Line) -> Bool {
  [conjunction, word, ..] = unicode.words(next.body) else return false
  conjunction is "and" | "or" | "to" and word.char_list().any(hyphens.is_visible)
}

// Such as "anti-American", or "out-of-date", since typesetters avoid splitting a word that has a
// hyphen anywhere else.
fn looks_like_compound(split: Split) -> Bool {
  (head, tail) = (split.head.part, split.tail.part)
  head.char_count() == 1
    or (prose.starts_upper(tail) and not is_capitals(head + tail))
    or (is_capitals(head) and not is_capitals(tail))
    or split.head.touches_hyphen
    or split.tail.touches_hyphen
}

fn is_capitals(word: Str) -> Bool { not word.char_list().any(unicode.is_lower) }

// A join leaves out the space only at a hyphen or a dash, or in Chinese or Japanese. It drops a
// hyphen only if that's soft, or is outside an address and either has part of a word on both sides
// or is repeated on the next line. A space after a hyphen is reported, unless that's non-breaking,
// or a dash that stands apart.
pub spec fn is_allowed(kind: JoinKind, line: Line, next: Line, clue: Clue) -> Bool {
  match kind {
    :spaced => not ends_in_removable(line.body) or is_open_dash(line.last_word())
    :hyphen_kept(_) | :hyphen_suspended =>
      ends_in_removable(line.body) or line.body.ends_with("\u{2011}")
    :hyphen_dropped(_) => ends_in_removable(line.body)
      and (line.body.ends_with("\u{ad}")
        or (not clue.is_in_address
          and (Split.of(line, next) is not none or repeats_hyphen(line, next))))
    :closed_up => line.body.ends_with("—")
      or line.body.ends_with("–")
      or line.body.ends_with("--")
      or next.body.starts_with("—")
      or is_in_unspaced_text(line, next)
  }
}

// A split word gets the spelling that the document has more often for that whole word, or if that's
// a tie, the one that the word list has. If neither settles it, the join is reported as a guess. A
// soft hyphen always goes, since keeping it wouldn't show.
pub spec fn follows_spelling(kind: JoinKind, line: Line, next: Line, clue: Clue) -> Bool {
  if line.body.ends_with("\u{ad}") { return kind == :hyphen_dropped(:form) }
  if Split.of(line, next) is none { return true }
  if clue.is_in_address { return kind == :hyphen_kept(:form) }
  in_document = clue.in_document.hyphenated - clue.in_document.solid
  in_list = clue.in_list.hyphenated - clue.in_list.solid
  match kind {
    :hyphen_kept(:document) => in_document > 0
    :hyphen_dropped(:document) => in_document < 0
    :hyphen_kept(:word_list) => in_document == 0 and in_list > 0
    :hyphen_dropped(:word_list) => in_document == 0 and in_list < 0
    :hyphen_kept(:guess) | :hyphen_dropped(:guess) | :hyphen_suspended =>
      in_document == 0 and in_list == 0
    :hyphen_kept(:form) | :hyphen_dropped(:form) | :spaced | :closed_up => false
  }
}
