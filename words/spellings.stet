// Counts how words are spelled, whatever their case.

import unicode
import ../text/hyphens
import ../text/lines { Line }
import ../text/prose
import ./chains

// No real word is hyphenated in this many ways. Trying any number of them at each split word would
// let a text of 2 MB take half a minute.
const most_hyphenations = 16

pub type Spellings {
  // Whole words, each with all its parts. Only these settle a split word.
  words: Map<Text, Int> = Map(),

  // The words that have hyphens, by their letters.
  compounds: Map<Text, List<Text>> = Map(),

  // For guesses, "mother-in-law" adds its three parts, "mother-in" and "in-law".
  parts: Map<Text, Int> = Map(),
}

// A whole word that line-end hyphens cut into pieces, and the index of each piece's line.
pub data SplitWord { pieces: List<Text>, lines: List<Size> } where pieces.size == lines.size

// How often a split word is written with a hyphen at one of its breaks, and how often without.
pub data Tally { hyphenated: Int = 0, solid: Int = 0 }

// It's none for a tie.
pub fn Tally.prefers_hyphen(self) -> Bool? {
  if @hyphenated == @solid { none } else { @hyphenated > @solid }
}

pub fn Spellings.of_words(words: [Str]) -> Spellings {
  var spellings = Spellings {}
  for word in words { spellings.add(word) }

  // A list says which spellings exist, and not how common they are.
  for _, edit count in spellings.words { count = 1 }
  for _, edit count in spellings.parts { count = 1 }
  spellings
}

// The pieces of a split word are left out, since they may not be words.
pub fn Spellings.of_document(lines: [Line], split_words: [SplitWord]) -> Spellings {
  var continued = Set<Int>()
  for word in split_words {
    for index, at in word.lines {
      if index > 0 { continued.add(at) }
    }
  }

  var spellings = Spellings {}
  for at, line in lines {
    text = cut_last_piece(line).0
    spellings.add(if continued.has(at) { cut_first_piece(text).1 } else { text })
  }

  spellings
}

fn Spellings.add(edit self, text: Str) {
  folded = fold(text).replace("--", " ")
  for run in unicode.split_where(folded, c => not is_word_char(c) and c != '-') {
    word = run.trim_chars("-")
    if word.is_empty() { continue }
    if word.has('-') { @add_compound(word) }
    @words.increment(word)
  }
}

fn Spellings.add_compound(edit self, word: Str) {
  if not @words.has(word) {
    @compounds.get_or_insert(word.replace("-", ""), []).push(word)
  }

  var previous: Str = ""
  for part in word.split('-') {
    @parts.increment(part)
    if not previous.is_empty() { @parts.increment("{previous}-{part}") }
    previous = part
  }
}

// The tally at each break of these words, by the index of the line before it.
pub fn Spellings.tally_all(self, split_words: [SplitWord]) -> Map<Int, Tally> {
  var tallies = Map<Int, Tally>()
  for word in split_words {
    for index, tally in @tally(word.pieces) { tallies[word.lines[index]] = tally }
  }

  tallies
}

// The tally at each break of one word. If it has several, that's of the commonest spelling of each
// kind, so that the breaks agree on one.
fn Spellings.tally(self, pieces: [Text]) -> List<Tally> {
  claim result.size == max(pieces.size - 1, 0)

  if pieces is [first, second] {
    return [Tally { hyphenated: @count("{first}-{second}"), solid: @count("{first}{second}") }]
  }

  folded = pieces.map(piece => fold(piece))
  letters = folded.join("").replace("-", "")
  var tallies = List.filled(max(pieces.size - 1, 0), Tally {})
  compounds = @compounds.get(letters) else []
  if compounds.size > most_hyphenations { return tallies }
  for spelling in [letters] + compounds {
    has_hyphen = hyphens_between(folded, spelling) else continue
    count = @count(spelling)
    for at, edit tally in tallies {
      edit commonest = if has_hyphen[at] { tally.hyphenated } else { tally.solid }
      commonest = max(commonest, count)
    }
  }

  tallies
}

// Says for each piece whether the spelling has a hyphen after it. It's none if the pieces don't
// make that spelling, as when it has a hyphen where they have none.
fn hyphens_between(pieces: [Text], spelling: Str) -> List<Bool>? {
  claim if result is some(has_hyphen) { has_hyphen.size == pieces.size }

  var has_hyphen = List<Bool>(), rest = spelling
  for piece in pieces {
    rest = try rest.strip_prefix(piece)
    has_hyphen.push(rest.starts_with("-"))
    rest = rest.trim_prefix("-")
  }

  has_hyphen
}

fn Spellings.count(self, word: Str) -> Int { @words.get(fold(word)) else 0 }

// These two count a part of a longer word too, so they're only for guesses.
pub fn Spellings.has_part(self, part: Str) -> Bool { @count_part(part) > 0 }

pub fn Spellings.tally_parts(self, first: Str, second: Str) -> Tally {
  Tally { hyphenated: @count_part("{first}-{second}"), solid: @count_part("{first}{second}") }
}

fn Spellings.count_part(self, part: Str) -> Int { max(@count(part), @parts.get(fold(part)) else 0) }

fn fold(text: Str) -> Text {
  if text.bytes.is_ascii() { return text.lower_ascii() }
  unicode.name_key(hyphens.normalize(text))
}

// A soft hyphen that wasn't used for a break is still inside its word. Chinese, Japanese and Korean
// are never hyphenated, and touch the foreign words among them, so their letters are no part of
// one.
fn is_word_char(c: Char) -> Bool {
  if prose.is_unspaced(c) or c is '가'..='힣' { return false }
  unicode.is_letter(c)
    or c == '\u{ad}'
    or unicode.category(c) is :decimal_number | :nonspacing_mark | :spacing_mark
}

// The part of a word that stands before a line's final hyphen. It's empty if there's none.
pub fn head(line: Line) -> Str {
  stem = hyphens.strip_final_removable(line.body) else return ""
  unicode.split_suffix_where(stem, is_word_char).1
}

// The part of a word that starts a line.
pub fn tail(line: Line) -> Str { unicode.split_prefix_where(line.body, is_word_char).0 }

// Digits at the end of a word may be a footnote's number.
pub fn without_footnote(word: Str) -> Str { unicode.split_suffix_where(word, unicode.is_digit).0 }

pub fn find_split_words(page: [Line]) -> List<SplitWord> {
  found = chains.find(page, line => not cut_last_piece(line).1.is_empty(), is_one_piece)
  found.map(chain => SplitWord {
    pieces: List.filled_by(chain.size, index => {
      line = page[chain[index]]
      copy if index + 1 < chain.size { cut_last_piece(line).1 } else { word_ending(line) }
    }),
    lines: chain,
  })
}

fn is_one_piece(line: Line) -> Bool { without_repeat(cut_last_piece(line).0).is_empty() }

// The piece that ends a split word. Digits right after a hyphen, as in "COVID-19", are no footnote.
fn word_ending(line: Line) -> Str {
  piece = cut_first_piece(line.body).0
  bare = without_footnote(piece)
  if prose.last_char(bare) is some(c) and is_word_char(c) { bare } else { piece }
}

// Cuts a line before the word that its final hyphen splits. Unlike `head`, that has all its parts.
fn cut_last_piece(line: Line) -> (Str, Str) {
  stem = hyphens.strip_final_any(line.body) else return (line.body, "")
  run = unicode.split_suffix_where(stem, c => is_word_char(c) or hyphens.is_visible(c)).1
  piece = unicode.trim_where(run.cut_last_text("--").1 else run, hyphens.is_visible)
  if stem.strip_suffix(piece) is some(before) { (before, piece) } else { (stem, "") }
}

// Cuts a line after the word that it starts with. Unlike `tail`, that has all its parts.
fn cut_first_piece(text: Str) -> (Str, Str) {
  start = without_repeat(text)
  run = unicode.split_prefix_where(start, c => is_word_char(c) or hyphens.is_visible(c)).0
  piece = unicode.trim_where(run.cut_text("--").0, hyphens.is_visible)
  if start.strip_prefix(piece) is some(after) { (piece, after) } else { ("", text) }
}

// A line may start by repeating the hyphen that ended the one above.
fn without_repeat(text: Str) -> Str { hyphens.strip_leading_plain(text) else text }
