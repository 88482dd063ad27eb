// What the capitals and punctuation at the ends of a piece of text suggest about it.

import unicode

pub fn first_char(text: Str) -> Char? {
  var rest = text
  rest.next_char()
}

pub fn last_char(text: Str) -> Char? {
  var rest = text
  rest.next_back()
}

// The last character before any combining accents or vowel signs.
pub fn last_base_char(text: Str) -> Char? { last_char(unicode.split_suffix_where(text, is_mark).0) }

fn is_mark(c: Char) -> Bool { unicode.category(c) is :nonspacing_mark | :spacing_mark }

pub fn is_letter_or_digit(c: Char) -> Bool { unicode.is_letter(c) or unicode.is_digit(c) }

// Chinese and Japanese have no spaces between words, and are wrapped between any two characters.
pub fn is_unspaced(c: Char) -> Bool {
  c is '\u{3001}'..='\u{30ff}'  // Punctuation and kana
    | '\u{3400}'..='\u{9fff}' | '\u{f900}'..='\u{faff}' | '\u{20000}'..='\u{3ffff}'  // Ideographs
    | '\u{ff01}'..='\u{ff9f}'  // Fullwidth forms and halfwidth kana
}

// Quotes, brackets and emphasis, which can stand outside a sentence's capital or its full stop.
fn is_enclosing(c: Char) -> Bool {
  c is '"' | '\'' | '‘' | '’' | '“' | '”' | '„' | '«' | '»' | '(' | ')' | '[' | ']' | '*' | '_'
}

fn opening(text: Str) -> Char? {
  claim if text.get(0) is some(byte) and byte is 'A'..='Z' | '0'..='9' { result == Char(byte) }

  first_char(unicode.split_prefix_where(text, is_enclosing).1)
}

fn closing(text: Str) -> Char? {
  claim if text.bytes.last() is some(byte) and byte is '.' | '!' | '?' { result == Char(byte) }

  last_char(unicode.split_suffix_where(text, is_enclosing).0)
}

pub fn starts_upper(text: Str) -> Bool { opening(text) is some(c) and unicode.is_upper(c) }

pub fn starts_lower(text: Str) -> Bool { opening(text) is some(c) and unicode.is_lower(c) }

pub fn has_lower_case(text: Str) -> Bool {
  for c in text.chars {
    if unicode.is_lower(c) { return true }
  }

  false
}

// A colon counts, since a paragraph can end with one.
pub fn ends_sentence(text: Str) -> Bool {
  closing(text) is some('.' | '!' | '?' | ':' | '…' | '。' | '！' | '？')
}

pub fn ends_clause(text: Str) -> Bool {
  ends_sentence(text) or closing(text) is some(',' | ';' | '—')
}

// Whether a sentence plainly continues from one piece of text into the next.
pub fn runs_on(text: Str, next: Str) -> Bool {
  // So a page break is never lost after a full stop, or before a heading or a page's number.
  claim if text.bytes.last() is some('.' | '!' | '?') { not result }
  claim if next.get(0) is some('A'..='Z' | '0'..='9') { not result }

  not ends_sentence(text) and starts_lower(next)
}
