// Splits a text into lines, and measures them in columns.

import unicode
import ./prose

const tab_stop = 8
const byte_order_mark = "\u{feff}"
const ascii_padding = ascii_set(" \t")
const line_endings = ascii_set("\r\n")
pub const form_feed = '\u{c}'

// The body is the line without its page break, its ending, or the padding on either side.
pub data Line {
  body: Str,
  start: Size,   // The byte offset of the body in the text.
  indent: Size,  // The column where the body starts.
  width: Size,   // The column where the body ends.
  starts_page: Bool,
}

// A tab or any kind of space. Mail that was once HTML is laid out with no-break spaces, and Chinese
// and Japanese with ideographic ones.
pub fn is_padding(c: Char) -> Bool {
  c is ' ' | '\t' | '\u{a0}' | '\u{1680}' | '\u{2000}'..='\u{200a}' | '\u{202f}' | '\u{205f}'
    | '\u{3000}'
}

fn is_breaking_space(c: Char) -> Bool {
  is_padding(c) and c is not '\u{a0}' | '\u{2007}' | '\u{202f}'
}

// Lines end at LF, CR LF or a lone CR. What follows the last ending is a line too, even if it's
// empty, so that each break lies between two lines.
pub fn split_lines(text: Str) -> List<Line> {
  claim are_lines_of(text, result) and are_single_lines(text, result)
  claim have_page_breaks_marked(text, result)
  claim result.all(line => text.slice(line.start, line.end()) == line.body)

  var lines = List<Line>()
  var at = text.size - text.trim_prefix(byte_order_mark).size
  loop {
    invariant are_lines_of(text, lines)
    invariant if lines.last() is some(last) { is_break_at(text, last.start + last.body.size, at) }
    invariant are_single_lines(text, lines)
    invariant if lines.last() is some(last) {
      has_one_ending(text, last.start + last.body.size, at)
    }

    invariant have_page_breaks_marked(text, lines)
    invariant if lines.last() is some(last) {
      has_no_feed(text, last.start + last.body.size, at) and text[at - 1] is '\r' | '\n'
    }

    decreases text.size - at

    stop = at + (text.bytes[at..].find_in(line_endings) else text.size - at)
    starts_page = has_page_break(text[at..stop])
    left = if starts_page { at + 1 } else { at }
    start = left + leading_padding(text[left..stop])
    body = text[start..stop - trailing_padding(text[start..stop])]
    indent = column_after(0, text[left..start])
    prove is_whitespace(text.bytes[at..left]) by { unfold utf8_chars(text.bytes[at..left]) 2 }
    proof whitespace_joins(text, at, left, start)
    proof if lines.last() is some(last) {
      whitespace_joins(text, last.start + last.body.size, at, start)
    }

    prove if lines.last() is some(last) { is_break_at(text, last.start + last.body.size, start) }
    lines.push(Line { body, start, indent, width: column_after(indent, body), starts_page })
    if stop == text.size { return lines }
    at = if text[stop] == '\r' and text.get(stop + 1) == '\n' { stop + 2 } else { stop + 1 }
    prove is_whitespace(text.bytes[stop..at]) by { unfold utf8_chars(text.bytes[stop..at]) 3 }
    proof whitespace_joins(text, start + body.size, stop, at)
  }
}

// A page break is a line's only form feed, at its very start and with text after it. Any other form
// feed is left in the body.
fn has_page_break(line: Str) -> Bool {
  line.get(0) == form_feed and not line[1..].has(form_feed) and not line[1..].is_blank()
}

// The size in bytes of the padding that a piece of a line starts with.
fn leading_padding(piece: Str) -> Size {
  claim piece.is_boundary(result) and is_whitespace(piece.bytes[..result])
  claim has_no_feed(piece, 0, result)

  var size = 0
  loop {
    // All that has been passed over is whitespace.
    invariant piece.is_boundary(size) and is_whitespace(piece.bytes[..size])
    decreases piece.size - size

    var rest = piece[size..]
    c = rest.next_char() else return size
    if not is_padding(c) { return size }
    end = piece.size - rest.size
    proof whitespace_joins(piece, 0, size, end)
    size = end
  }
}

fn trailing_padding(piece: Str) -> Size {
  claim piece.is_boundary(piece.size - result) and is_whitespace(piece.bytes[piece.size - result..])
  claim has_no_feed(piece, piece.size - result, piece.size)

  var start = piece.size
  loop {
    // All that has been passed over is whitespace.
    invariant piece.is_boundary(start) and is_whitespace(piece.bytes[start..])
    decreases start

    var rest = piece[..start]
    c = rest.next_back() else return piece.size - start
    if not is_padding(c) { return piece.size - start }
    start = rest.size
  }
}

proof fn whitespace_joins(text: [u8], start: Int, middle: Int, end: Int) {
  require 0 <= start <= middle <= end <= text.size
  require is_whitespace(text[start..middle]), is_whitespace(text[middle..end])

  claim is_whitespace(text[start..end])

  prove text[start..end] == text[start..middle] + text[middle..end]
}

// The lines that aren't blank, with their padding.
pub fn non_blank(text: Str) -> List<Str> {
  claim result.flat_map(line => visible(line)) == visible(text)
  claim every line in result { not line.is_blank() and has_no_ending(line) }

  var found = List<Str>(), rest = text
  loop {
    invariant found.flat_map(line => visible(line)) + visible(rest) == visible(text)
    decreases rest.size

    (line, after) = rest.cut_in(line_endings)
    prove if line.is_blank() { visible(line).size == 0 }
    if not line.is_blank() { found.push(line) }
    next = after else return found
    proof ending_is_invisible(line, rest[line.size], next)
    rest = next
  }
}

proof fn ending_is_invisible(before: Str, ending: u8, after: Str) {
  require ending is '\r' | '\n'

  claim visible(before.bytes + [ending] + after.bytes) == visible(before) + visible(after)

  utf8_ascii([ending])
}

// The runs of lines that are all blank, or that have no blank line among them.
pub fn blocks(lines: [Line]) -> List<[Line]> {
  claim result.sum(block => block.size) == lines.size

  lines.chunks_by(line => line.is_blank())
}

// The column that is reached by printing a piece of a line from the given column.
pub fn column_after(start: Size, piece: Str) -> Size {
  var column = start, is_first = true
  for part in piece.split('\t') {
    tab = if is_first { 0 } else { tab_stop - column % tab_stop }
    column = Size.of(column + tab + unicode.display_width(part)) else too_wide()
    is_first = false
  }

  column
}

// A byte takes at most 8 columns, so such a line would have to fill petabytes.
pub fn too_wide() -> never { panic("no line is over 2^56 columns wide") }

// The byte offset just past the body.
pub fn Line.end(self) -> Int { @start + @body.size }

pub fn Line.is_blank(self) -> Bool { @body.is_blank() }

// The first word, and the rest.
pub fn Line.split_first_word(self) -> (Str, Str) {
  word = @body.cut_in(ascii_padding).0
  if word.bytes.is_ascii() { return (word, @body[word.size..]) }
  unicode.split_prefix_where(@body, c => not c.is_space())
}

pub fn Line.first_word(self) -> Str { @split_first_word().0 }

pub fn Line.last_word(self) -> Str { unicode.split_suffix_where(@body, c => not c.is_space()).1 }

// The least that a wrapper could have moved up to the line above.
pub fn Line.unbreakable_start(self) -> Str {
  if prose.first_char(@body) is some(c) and prose.is_unspaced(c) { return @body.first_chars(1) }
  unicode.split_prefix_where(@body, c => not is_breaking_space(c) and not prose.is_unspaced(c)).0
}

pub fn Line.is_one_word(self) -> Bool { @unbreakable_start().size == @body.size }

spec fn is_whitespace(text: [u8]) -> Bool {
  is_utf8(text) and every code in utf8_chars(text) { is_space_code(code) }
}

// Tabs, line endings, form feeds and Unicode's space separators.
spec fn is_space_code(code: Int) -> Bool {
  code is 9 | 10 | 12 | 13 | 32 | 0xa0 | 0x1680 | 0x2000..=0x200a | 0x202f | 0x205f | 0x3000
}

// This part of the text is all whitespace, and has a line ending in it.
pub spec fn is_break_at(text: [u8], start: Int, end: Int) -> Bool {
  0 <= start < end <= text.size
    and is_whitespace(text[start..end])
    and any at in start..end { text[at] is '\r' | '\n' }
}

// Each body is where it says it is, and there's only a break between it and the one before.
pub spec fn are_lines_of(text: [u8], lines: [Line]) -> Bool {
  (every line in lines { appears_at(text, line.body, line.start) })
    and every index in 1..lines.size {
      is_break_at(text, lines[index - 1].start + lines[index - 1].body.size, lines[index].start)
    }
}

// No line ending is hidden in a body, and no blank line in a break.
pub spec fn are_single_lines(text: [u8], lines: [Line]) -> Bool {
  (every line in lines { has_no_ending(line.body) }) and every index in 1..lines.size {
    has_one_ending(text, lines[index - 1].start + lines[index - 1].body.size, lines[index].start)
  }
}

// A form feed is only between two bodies if it's the first byte of a line that starts a page.
pub spec fn have_page_breaks_marked(text: [u8], lines: [Line]) -> Bool {
  every index in 1..lines.size {
    start = lines[index - 1].start + lines[index - 1].body.size
    every at in start..lines[index].start {
      if text.get(at) == 12 {
        lines[index].starts_page and at > start and text.get(at - 1) is some('\r' | '\n')
      }
    }
  }
}

spec fn has_no_feed(text: [u8], start: Int, end: Int) -> Bool {
  0 <= start and end <= text.size and every at in start..end { text[at] != 12 }
}

// The characters that aren't whitespace, as code points.
pub spec fn visible(text: [u8]) -> [Int] {
  utf8_chars(text).filter(code => not is_blank_char(code))
}

pub spec fn has_no_ending(text: [u8]) -> Bool {
  every byte in text { byte is not '\r' | '\n' }
}

// This part of the text has at most one LF, CR or CR LF.
spec fn has_one_ending(text: [u8], start: Int, end: Int) -> Bool {
  0 <= start and end <= text.size and every first in start..end {
    every second in first + 1..end {
      if text[first] is '\r' | '\n' and text[second] is '\r' | '\n' {
        second == first + 1 and text[first] == '\r' and text[second] == '\n'
      }
    }
  }
}
