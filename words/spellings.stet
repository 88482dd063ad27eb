// Counts how words are spelled, whatever their case.

import unicode
import ../text/hyphens
import ./pieces { SplitWord, is_word_char }

// No real word is hyphenated in this many ways. Trying any number of them at each split word would
// let a text of 2 MB take half a minute.
const most_hyphenations = 16

pub type Spellings {
  // Whole words, each with all its parts. Only these settle a split word.
  words: Map<Text, Int> = Map(),

  // The words that have hyphens, by their letters.
  compounds: Map<Text, List<Text>> = Map(),

  // For guesses, "mother-in-law" adds its three parts, "mother-in" and "in-law".
  parts: Map<Text, Int> = Map(),
}

// How often a split word is written with a hyphen at one of its breaks, and how often without.
pub data Tally { hyphenated: Int = 0, solid: Int = 0 }

// It's none for a tie.
pub fn Tally.prefers_hyphen(self) -> Bool? {
  if @hyphenated == @solid { none } else { @hyphenated > @solid }
}

pub fn Spellings.of_document(texts: [Str]) -> Spellings {
  var spellings = Spellings {}
  for text in texts { spellings.add(text) }
  spellings
}

// A list says which spellings exist, and not how common they are.
pub fn Spellings.of_words(words: [Str]) -> Spellings {
  var spellings = Spellings.of_document(words)
  for _, edit count in spellings.words { count = 1 }
  for _, edit count in spellings.parts { count = 1 }
  spellings
}

fn Spellings.add(edit self, text: Str) {
  folded = fold(text).replace("--", " ")
  for run in unicode.split_where(folded, c => not is_word_char(c) and c != '-') {
    word = run.trim_chars("-")
    if word.is_empty() { continue }
    if word.has('-') { @add_compound(word) }
    @words.increment(word)
  }
}

fn Spellings.add_compound(edit self, word: Str) {
  if not @words.has(word) {
    @compounds.get_or_insert(word.replace("-", ""), []).push(word)
  }

  var previous: Str = ""
  for part in word.split('-') {
    @parts.increment(part)
    if not previous.is_empty() { @parts.increment("{previous}-{part}") }
    previous = part
  }
}

// The tally at each break of these words, by the index of the line before it.
pub fn Spellings.tally_all(self, split_words: [SplitWord]) -> Map<Int, Tally> {
  var tallies = Map<Int, Tally>()
  for word in split_words {
    for index, tally in @tally(word.pieces) { tallies[word.lines[index]] = tally }
  }

  tallies
}

// The tally at each break of one word. If it has several, that's of the commonest spelling of each
// kind, so that the breaks agree on one.
fn Spellings.tally(self, pieces: [Str]) -> List<Tally> {
  claim result.size == max(pieces.size - 1, 0)

  if pieces is [first, second] {
    return [Tally { hyphenated: @count("{first}-{second}"), solid: @count("{first}{second}") }]
  }

  folded = pieces.map(piece => fold(piece))
  letters = folded.join("").replace("-", "")
  var tallies = List.filled(max(pieces.size - 1, 0), Tally {})
  compounds = @compounds.get(letters) else []
  if compounds.size > most_hyphenations { return tallies }
  for spelling in [letters] + compounds {
    has_hyphen = hyphens_between(folded, spelling) else continue
    count = @count(spelling)
    for at, edit tally in tallies {
      edit commonest = if has_hyphen[at] { tally.hyphenated } else { tally.solid }
      commonest = max(commonest, count)
    }
  }

  tallies
}

// Says for each piece whether the spelling has a hyphen after it. It's none if the pieces don't
// make that spelling, as when it has a hyphen where they have none.
fn hyphens_between(pieces: [Text], spelling: Str) -> List<Bool>? {
  claim if result is some(has_hyphen) { has_hyphen.size == pieces.size }

  var has_hyphen = List<Bool>(), rest = spelling
  for piece in pieces {
    rest = try rest.strip_prefix(piece)
    has_hyphen.push(rest.starts_with("-"))
    rest = rest.trim_prefix("-")
  }

  has_hyphen
}

fn Spellings.count(self, word: Str) -> Int { @words.get(fold(word)) else 0 }

// These two count a part of a longer word too, so they're only for guesses.
pub fn Spellings.has_part(self, part: Str) -> Bool { @count_part(part) > 0 }

pub fn Spellings.tally_parts(self, first: Str, second: Str) -> Tally {
  Tally { hyphenated: @count_part("{first}-{second}"), solid: @count_part("{first}{second}") }
}

fn Spellings.count_part(self, part: Str) -> Int { max(@count(part), @parts.get(fold(part)) else 0) }

fn fold(text: Str) -> Text {
  if text.bytes.is_ascii() { return text.lower_ascii() }
  unicode.name_key(hyphens.normalize(text))
}
