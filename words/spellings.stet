// Counts how words are spelled, whatever their case.

import unicode
import ../text/lines { Line, non_breaking_hyphen, soft_hyphen, typeset_hyphen }
import ../text/prose

// Holds each word, and each pair of words with a hyphen between them. So "mother-in-law" adds its
// three words, "mother-in" and "in-law", and can settle a break at either hyphen.
pub type Spellings { counts: Map<Text, Int> }

pub fn Spellings.of_words(words: [Str]) -> Spellings {
  var spellings = Spellings { counts: Map() }
  for word in words { spellings.add(word) }

  // A list says which spellings exist, and not how common they are.
  for _, edit count in spellings.counts { count = 1 }
  spellings
}

// The two halves of a word that is split over a break are left out, since they may not be words.
pub fn Spellings.of_document(lines: [Line]) -> Spellings {
  var spellings = Spellings { counts: Map() }, follows_split = false
  for line in lines {
    head_size = head(line).size
    start = if follows_split { tail(line).size } else { 0 }
    end = line.without_hyphen().size - head_size
    if start < end { spellings.add(line.body[start..end]) }
    follows_split = head_size > 0
  }

  spellings
}

fn Spellings.add(edit self, text: Str) {
  folded = fold(text)
  for compound in unicode.split_where(folded, c => not is_word_char(c) and c != '-') {
    var previous: Str = ""
    for word in compound.split('-') {
      if not word.is_empty() {
        @counts.increment(word)
        if not previous.is_empty() { @counts.increment("{previous}-{word}") }
      }

      previous = word
    }
  }
}

pub fn Spellings.has(self, spelling: Str) -> Bool { @count(spelling) > 0 }

fn Spellings.count(self, spelling: Str) -> Int { @counts.get(fold(spelling)) else 0 }

pub fn Spellings.count_hyphenated(self, first: Str, second: Str) -> Int {
  @count("{first}-{second}")
}

pub fn Spellings.count_solid(self, first: Str, second: Str) -> Int { @count("{first}{second}") }

// Whether the halves are more often written with a hyphen than without. It's none for a tie.
pub fn Spellings.prefers_hyphen(self, first: Str, second: Str) -> Bool? {
  hyphenated = @count_hyphenated(first, second)
  solid = @count_solid(first, second)
  if hyphenated == solid { none } else { hyphenated > solid }
}

fn fold(text: Str) -> Text {
  if text.bytes.is_ascii() { return text.lower_ascii() }
  visible = text.replace(soft_hyphen, "")
  unicode.name_key(visible.replace(typeset_hyphen, "-").replace(non_breaking_hyphen, "-"))
}

// A soft hyphen that wasn't used for a break is still inside its word. Chinese, Japanese and Korean
// are never hyphenated, and touch the foreign words among them, so their letters are no part of
// one.
fn is_word_char(c: Char) -> Bool {
  if prose.is_unspaced(c) or c is '가'..='힣' { return false }
  unicode.is_letter(c)
    or c == '\u{ad}'
    or unicode.category(c) is :decimal_number | :nonspacing_mark | :spacing_mark
}

// The part of a word that stands before a line's final hyphen. It's empty if there's none.
pub fn head(line: Line) -> Str {
  if line.hyphen_size() == 0 { return "" }
  unicode.split_suffix_where(line.without_hyphen(), is_word_char).1
}

// The part of a word that starts a line.
pub fn tail(line: Line) -> Str { unicode.split_prefix_where(line.body, is_word_char).0 }
