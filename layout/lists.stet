// Recognizes the lines that start list items.

import unicode
import ../text/lines { Line }
import ../text/prose

// A longer number at the start of a line is more likely a year that ends a sentence.
const max_item_digits = 3

const roman_digits = ascii_set("ivxIVX")

pub fn starts_item(line: Line) -> Bool {
  if prose.first_char(line.body) is some('•' | '◦' | '‣' | '⁃' | '▪' | '●' | '○' | '■' | '·') {
    return true
  }

  marker = line.first_word()
  marker is "-" | "*" | "+" | "–" | "—" or is_numbering(marker) or starts_section(line)
}

// Such as "1.", "b)", "(iv)" or "[12]".
fn is_numbering(word: Str) -> Bool {
  if word.strip_suffix(".") is some(label) { return is_ordinal(label) }
  if word.strip_suffix(")") is some(label) { return is_ordinal(label.trim_prefix("(")) }
  word.strip_prefix("[")?.strip_suffix("]") is some(label) and is_ordinal(label)
}

fn is_ordinal(label: Str) -> Bool {
  is_outline_number(label)
    or (label.size == 1 and label[0].is_letter())
    or (label.size > 1 and label.bytes.all(byte => roman_digits.has(byte)))
}

// Such as "7" or "2.10.1".
fn is_outline_number(label: Str) -> Bool {
  label.split('.').all(part => part.size <= max_item_digits and part.to_u64() is not none)
}

// Only the capital tells "2.1 Scope" from "2.1 million".
fn starts_section(line: Line) -> Bool {
  number = line.first_word()
  title = line.body[number.size..].trim_start()
  number.has('.') and is_outline_number(number) and prose.starts_upper(title)
}

// Such as "Reply-To: Ann" in a mail's header, or "Q: Why?".
pub fn starts_field(line: Line) -> Bool {
  name = line.first_word().strip_suffix(":") else return false
  prose.starts_upper(name)
    and not line.is_one_word()
    and name.char_list().all(c => unicode.is_letter(c) or c == '-')
}
