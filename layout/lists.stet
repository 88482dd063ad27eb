// Recognizes the lines that start list items.

import unicode
import ../text/lines { Line }
import ../text/prose

// A longer number at the start of a line is more likely a year that ends a sentence.
const max_item_digits = 3

const roman_digits = ascii_set("ivxIVX")

pub fn starts_item(line: Line) -> Bool {
  claim if plainly_starts_item(line.body) { result }

  marker = line.first_word()
  (prose.first_char(marker) is some(c) and is_bullet(c))
    or marker is "-" | "*" | "+" | "–" | "—" | "−" | "\u{2010}" | "->"
    or line.body.starts_with("[ ]")
    or is_numbering(marker)
    or has_marker_before_capital(line)
    or has_number_without_space(line)
}

// These need no space after them.
fn is_bullet(c: Char) -> Bool {
  c is '•' | '‣' | '⁃' | '·' | '∙' | '・' | '※'  // Dots and the reference mark
    | '\u{2190}'..='\u{21ff}'                            // Arrows
    | '\u{2460}'..='\u{24ff}'                            // Circled numbers and letters
    | '\u{25a0}'..='\u{27bf}' | '\u{2b00}'..='\u{2bff}'  // Shapes, symbols and dingbats
    | '\u{f020}'..='\u{f0ff}'                            // A word processor's symbol fonts
}

// The commonest markers, in terms that share nothing with the code: "-", "*", "+", or up to three
// digits with "." or ")". A space or a tab follows.
pub spec fn plainly_starts_item(body: [u8]) -> Bool {
  any size in 1..=4 {
    size < body.size and body[size] is ' ' | '\t' and is_plain_marker(body[..size])
  }
}

spec fn is_plain_marker(word: [u8]) -> Bool {
  word == "-"
    or word == "*"
    or word == "+"
    or (word.size > 1
      and word[word.size - 1] is '.' | ')'
      and every at in 0..word.size - 1 { word[at] is '0'..='9' })
}

// Such as "1.", "b)", "(iv)" or "[12]".
fn is_numbering(word: Str) -> Bool {
  claim if 1 < word.size <= 4 and is_plain_marker(word) { result }

  if word.strip_suffix(".") is some(label) { return is_ordinal(label) }
  if word.strip_suffix(".)") is some(label) { return is_ordinal(label) }
  if word.strip_suffix(")") is some(label) { return is_ordinal(label.trim_prefix("(")) }
  if word.strip_suffix("．") is some(label) { return is_ordinal(label) }
  if word.strip_suffix("）") is some(label) { return is_ordinal(label.trim_prefix("（")) }
  word.strip_prefix("[")?.strip_suffix("]") is some(label) and is_ordinal(label)
}

// Such as "7", "b", "7b" or "iv", with the digits and letters of any script.
fn is_ordinal(label: Str) -> Bool {
  (digits, rest) = unicode.split_prefix_where(label, unicode.is_digit)
  is_letter = rest.char_list() is [c] and unicode.is_letter(c)
  is_outline_number(label)
    or (digits.char_count() <= max_item_digits
      and (is_letter or (rest.is_empty() and not digits.is_empty())))
    or (label.size > 1 and label.bytes.all(byte => roman_digits.has(byte)))
}

// Such as "7" or "2.10.1".
fn is_outline_number(label: Str) -> Bool {
  claim if 1 <= label.size <= 3 and every byte in label.bytes { byte is '0'..='9' } { result }

  label.split('.').all(part => part.size <= max_item_digits and part.to_u64() is not none)
}

// Only the capital tells "2.1 Scope" from "2.1 million", a bullet "o" from the word, or "-Nets"
// from a command's option.
fn has_marker_before_capital(line: Line) -> Bool {
  (hyphens, after_hyphens) = unicode.split_prefix_where(line.body, c => c == '-')
  if not hyphens.is_empty() { return prose.starts_upper(unicode.trim(after_hyphens)) }
  (marker, item) = line.split_first_word()
  (marker == "o" or (marker.has('.') and is_outline_number(marker)))
    and prose.starts_upper(unicode.trim(item))
}

// Such as "1.Nets", or the "一、" and "（１）" of Chinese and Japanese.
fn has_number_without_space(line: Line) -> Bool {
  inside = unicode.split_prefix_where(line.body, c => c is '(' | '[' | '（').1
  (number, rest) = unicode.split_prefix_where(inside, is_item_digit)
  (closing, item) = unicode.split_prefix_where(rest, c => c is '.' | ')' | ']' | '．' | '）' | '、')
  if not 1 <= number.char_count() <= max_item_digits or closing.is_empty() { return false }
  prose.first_char(item) is some(c)
    and (unicode.is_upper(c) or (prose.is_unspaced(c) and not unicode.is_digit(c)))
}

fn is_item_digit(c: Char) -> Bool {
  unicode.is_digit(c) or c is '一' | '二' | '三' | '四' | '五' | '六' | '七' | '八' | '九' | '十'
}

// Such as "Reply-To: Ann" in a mail's header, or "Q: Why?".
pub fn starts_field(line: Line) -> Bool {
  name = line.first_word().strip_suffix(":") else return false
  prose.starts_upper(name)
    and not line.is_one_word()
    and name.char_list().all(c => unicode.is_letter(c) or c == '-')
}
