// Cuts the pieces of split words out of their lines. All that's known of such a word comes from its
// pieces, so this is the only code that says where one starts and ends.

import unicode
import ../text/hyphens
import ../text/lines { Line }
import ../text/prose
import ./chains { Ending }

// What one line has of a split word, without any footnote's number. In "the day-to-/day", the first
// piece is "day-to", and its part beside the break is "to".
pub data Piece {
  text: Str = "",
  part: Str = "",
  rest: Str,                     // The line without the piece.
  has_footnote: Bool = false,    // Digits were taken off the part.
  touches_hyphen: Bool = false,  // There's a plain hyphen on the part's far side.
}

// The pieces on the two sides of a hyphen that may or may not be real.
pub data Split { head: Piece, tail: Piece }

// The texts of all the pieces of one word, and the index of each one's line.
pub data SplitWord { pieces: List<Str>, lines: List<Size> } where pieces.size == lines.size

// A text's split words, and what's left of each of its lines without them.
pub data Cut { split_words: List<SplitWord>, rests: List<Str> }

pub fn cut(lines: [Line]) -> Cut {
  ends = lines.map(line => last_piece(line.body))
  var split_words = List<SplitWord>(), rests = ends.map(end => end.rest)
  for chain in chains.find(lines, ends.map(ending_of)) {
    for at in chain[1..] { rests[at] = first_piece(rests[at]).rest }
    pieces = List.filled_by(chain.size, index => {
      at = chain[index]
      if index + 1 < chain.size { ends[at].text } else { first_piece(lines[at].body).text }
    })

    split_words.push(SplitWord { pieces, lines: chain })
  }

  Cut { split_words, rests }
}

// It's none unless the line ends in a removable hyphen that's inside a word, and not in a number.
pub fn Split.of(line: Line, next: Line) -> Split? {
  claim terminates
  claim never panics
  claim if result is not none { hyphens.ends_in_removable(line.body) }

  if not could_split(line) or hyphens.strip_leading_plain(next.body) is not none { return none }
  (head, tail) = (last_piece(line.body), first_piece(next.body))
  if is_word(head.part) and is_word(tail.part) { Split { head, tail } } else { none }
}

// Whether the line ends in a removable hyphen that's right after a part of a word or a number.
pub fn could_split(line: Line) -> Bool {
  stem = hyphens.strip_final_removable(line.body) else return false
  prose.last_char(stem) is some(c) and is_word_char(c)
}

// Portuguese starts the next line with the same hyphen again, as in "guarda-/-chuva".
pub fn repeats_hyphen(line: Line, next: Line) -> Bool {
  claim if result {
    next.body.starts_with("-") or next.body.starts_with("\u{2010}")
  }

  after = hyphens.strip_leading_plain(next.body) else return false
  before = hyphens.strip_final_removable(line.body) else return false
  (prose.last_base_char(before) is some(last) and unicode.is_letter(last))
    and (prose.first_char(after) is some(first) and unicode.is_lower(first))
}

// The piece before a line's final hyphen, of whatever kind. It's empty if there's none.
fn last_piece(body: Str) -> Piece {
  stem = hyphens.strip_final_any(body) else return Piece { rest: body }
  run = unicode.split_suffix_where(stem, is_piece_char).1
  text = unicode.trim_where(run.cut_last_text("--").1 else run, hyphens.is_visible)
  rest = stem.strip_suffix(text) else return Piece { rest: stem }
  part = unicode.split_suffix_where(text, c => not hyphens.is_visible(c)).1
  touches_hyphen = prose.last_char(stem.trim_suffix(part)) is some(c) and hyphens.is_plain(c)
  Piece { text, part, rest, touches_hyphen }
}

// The piece that starts a line. It's empty if there's none.
fn first_piece(body: Str) -> Piece {
  start = without_repeat(body)
  run = unicode.split_prefix_where(start, is_piece_char).0
  text = unicode.trim_where(run.cut_text("--").0, hyphens.is_visible)
  rest = start.strip_prefix(text) else return Piece { rest: body }
  written = unicode.split_prefix_where(text, c => not hyphens.is_visible(c)).0
  part = without_footnote(written)
  Piece {
    text: without_footnote(text),
    part,
    rest,
    has_footnote: part != written,
    touches_hyphen: prose.first_char(start.trim_prefix(written)) is some(c) and hyphens.is_plain(c),
  }
}

fn ending_of(last: Piece) -> Ending {
  if last.text.is_empty() { return :no_piece }
  if without_repeat(last.rest).is_empty() { :only_piece } else { :piece }
}

// A line may start by repeating the hyphen that ended the one above.
fn without_repeat(body: Str) -> Str { hyphens.strip_leading_plain(body) else body }

// Digits at the end of a word may be a footnote's number, unless they're a part by themselves, as
// in "COVID-19".
fn without_footnote(word: Str) -> Str {
  bare = unicode.split_suffix_where(word, unicode.is_digit).0
  if prose.last_char(bare) is some(c) and is_word_char(c) { bare } else { word }
}

fn is_word(part: Str) -> Bool {
  chars = part.char_list()
  chars.any(unicode.is_letter) and not chars.any(unicode.is_digit)
}

fn is_piece_char(c: Char) -> Bool { is_word_char(c) or hyphens.is_visible(c) }

// A soft hyphen that wasn't used for a break is still inside its word. Chinese, Japanese and Korean
// are never hyphenated, and touch the foreign words among them, so their letters are no part of
// one.
pub fn is_word_char(c: Char) -> Bool {
  if prose.is_unspaced(c) or c is '가'..='힣' { return false }
  unicode.is_letter(c)
    or c == '\u{ad}'
    or unicode.category(c) is :decimal_number | :nonspacing_mark | :spacing_mark
}
