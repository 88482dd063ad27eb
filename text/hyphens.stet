// Says which characters count as a hyphen, and for what.
//
//                   plain   visible   removable
//   "-" and U+2010  yes     yes       yes
//   soft            no      no        yes
//   non-breaking    no      yes       no
//
// Only a plain hyphen can be repeated on the next line, or stand for a dash. A visible one is part
// of a word's spelling. A removable one may be a wrapper's, so a join can take it out.

const typeset = "\u{2010}"
pub const soft = "\u{ad}"
pub const non_breaking = "\u{2011}"

pub fn is_plain(c: Char) -> Bool { c is '-' | '\u{2010}' }

pub fn is_visible(c: Char) -> Bool { is_plain(c) or c == '\u{2011}' }

// The size in bytes of the removable hyphen that ends the text, or 0 if there's none.
pub fn removable_size(text: Str) -> Size {
  claim result <= text.size
  claim result == 0 or is_removable(text.bytes[text.size - result..])
  claim (result > 0) == ends_in_removable(text)

  if text.ends_with("-") { return 1 }
  if text.ends_with(soft) { return soft.size }
  if text.ends_with(typeset) { typeset.size } else { 0 }
}

// Each of these three returns the text without a hyphen at one end, or none if there's no such
// hyphen.
pub fn strip_final_removable(text: Str) -> Str? {
  size = removable_size(text)
  if size > 0 { text[..text.size - size] } else { none }
}

pub fn strip_final_any(text: Str) -> Str? {
  strip_final_removable(text) else text.strip_suffix(non_breaking)
}

pub fn strip_leading_plain(text: Str) -> Str? {
  text.strip_prefix("-") else text.strip_prefix(typeset)
}

// Writes each visible hyphen as "-", and leaves out the soft ones.
pub fn normalize(text: Str) -> Text {
  text.replace(soft, "").replace(typeset, "-").replace(non_breaking, "-")
}

pub spec fn is_removable(bytes: [u8]) -> Bool {
  bytes == "-" or bytes == "\u{ad}" or bytes == "\u{2010}"
}

pub spec fn ends_in_removable(bytes: [u8]) -> Bool {
  bytes.ends_with("-") or bytes.ends_with("\u{ad}") or bytes.ends_with("\u{2010}")
}
