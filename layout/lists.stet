// Recognizes the lines that start list items.

import unicode
import ../text/lines { Line }
import ../text/prose

// A longer number at the start of a line is more likely a year that ends a sentence.
const max_item_digits = 3

const roman_digits = ascii_set("ivxIVX")

pub fn starts_item(line: Line) -> Bool {
  claim if plainly_starts_item(line.body) { result }

  marker = line.first_word()
  if prose.first_char(marker) is some('•' | '◦' | '‣' | '⁃' | '▪' | '●' | '○' | '■' | '·') {
    return true
  }

  marker is "-" | "*" | "+" | "–" | "—" or is_numbering(marker) or starts_section(line)
}

// The commonest markers, in terms that share nothing with the code: "-", "*", "+", or up to three
// digits with "." or ")". A space or a tab follows.
pub spec fn plainly_starts_item(body: [u8]) -> Bool {
  any size in 1..=4 {
    size < body.size and body[size] is ' ' | '\t' and is_plain_marker(body[..size])
  }
}

spec fn is_plain_marker(word: [u8]) -> Bool {
  word == "-"
    or word == "*"
    or word == "+"
    or (word.size > 1
      and word[word.size - 1] is '.' | ')'
      and every at in 0..word.size - 1 { word[at] is '0'..='9' })
}

// Such as "1.", "b)", "(iv)" or "[12]".
fn is_numbering(word: Str) -> Bool {
  claim if 1 < word.size <= 4 and is_plain_marker(word) { result }

  if word.strip_suffix(".") is some(label) { return is_ordinal(label) }
  if word.strip_suffix(")") is some(label) { return is_ordinal(label.trim_prefix("(")) }
  word.strip_prefix("[")?.strip_suffix("]") is some(label) and is_ordinal(label)
}

fn is_ordinal(label: Str) -> Bool {
  is_outline_number(label)
    or (label.size == 1 and label[0].is_letter())
    or (label.size > 1 and label.bytes.all(byte => roman_digits.has(byte)))
}

// Such as "7" or "2.10.1".
fn is_outline_number(label: Str) -> Bool {
  claim if 1 <= label.size <= 3 and every byte in label.bytes { byte is '0'..='9' } { result }

  label.split('.').all(part => part.size <= max_item_digits and part.to_u64() is not none)
}

// Only the capital tells "2.1 Scope" from "2.1 million".
fn starts_section(line: Line) -> Bool {
  (number, title) = line.split_first_word()
  number.has('.') and is_outline_number(number) and prose.starts_upper(unicode.trim(title))
}

// Such as "Reply-To: Ann" in a mail's header, or "Q: Why?".
pub fn starts_field(line: Line) -> Bool {
  name = line.first_word().strip_suffix(":") else return false
  prose.starts_upper(name)
    and not line.is_one_word()
    and name.char_list().all(c => unicode.is_letter(c) or c == '-')
}
