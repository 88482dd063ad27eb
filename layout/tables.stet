// Recognizes the rows of tables.

import unicode
import ../text/lines { Line, blocks, column_after, is_padding }
import ../text/prose
import ./lists

const narrowest_gutter = 2

// A gap this wide makes a row even if no neighbor lines up with it.
const wide_gap = 4

// A run of blank columns between two words. Prose has its usual gaps too: the one after a list
// item's marker, and a typist's two spaces after a sentence.
type Gap { start: Size, end: Size, has_tab: Bool, is_usual: Bool }

// How a line's gaps line up with those of the line above. It's faint if only usual gaps do.
type Gutter = absent | faint | clear

// Says for each line whether it's part of a table.
pub fn find_rows(lines: [Line]) -> List<Bool> {
  claim result.size == lines.size

  // This is the row "Separated rows" in README.md.
  claim every at in 1..lines.size {
    if has_two_separators(lines[at - 1]) and has_two_separators(lines[at]) {
      result[at - 1] and result[at]
    }
  }

  var rows = List<Bool>()
  for block in blocks(lines) { rows.append(rows_in_block(block)) }
  prove rows.size == lines.size
  List.filled_by(lines.size, at => rows[at] or is_among_separated(lines, at))
}

fn rows_in_block(block: [Line]) -> List<Bool> {
  claim result.size == block.size

  gaps = block.map(gaps_in)
  aligned = find_aligned(block, gaps)
  gaps_are_columns = not is_justified(block, aligned)
  var rows = List<Bool>(), last_column: Int? = none
  for at, line in block {
    is_aligned = aligned[at] or aligned.get(at + 1) == true
    has_wide_gap = gaps[at].any(gap => not gap.is_usual and gap.end - gap.start >= wide_gap)
    continues_cell = line.indent == last_column
    is_row = is_drawn(line)
      or gaps[at].any(gap => not gap.is_usual and gap.has_tab)
      or (gaps_are_columns and (is_aligned or has_wide_gap))
      or continues_cell
      or is_among_figures(block, at)

    if not continues_cell {
      last_column = if is_row { gaps[at].last_where(gap => not gap.is_usual)?.end } else { none }
    }

    rows.push(is_row)
  }

  rows
}

// Leaves out single spaces.
fn gaps_in(line: Line) -> List<Gap> {
  var gaps = List<Gap>(), rest = line.body, column = line.indent
  while not rest.is_empty() {
    decreases rest.size

    (word, after_word) = unicode.split_prefix_where(rest, c => not is_padding(c))
    (space, after_space) = unicode.split_prefix_where(after_word, is_padding)
    start = column_after(column, word)
    column = column_after(start, space)
    has_tab = space.has('\t')
    if has_tab or column - start > 1 {
      follows_marker = rest.size == line.body.size and lists.starts_item(line)
      follows_sentence = column - start == 2 and not has_tab and prose.ends_sentence(word)
      gaps.push(Gap { start, end: column, has_tab, is_usual: follows_marker or follows_sentence })
    }

    rest = after_space
  }

  gaps
}

// Says for each line whether it's in columns with the line above. A faint gutter counts if it leads
// up or down to a clear one, since a cell can look like a marker or the end of a sentence.
fn find_aligned(block: [Line], gaps: [List<Gap>]) -> List<Bool> {
  require gaps.size == block.size

  claim result.size == gaps.size

  // A gutter carries on past an unbroken rule.
  is_crossed = List.filled_by(gaps.size, at => gaps[at].is_empty() and is_rule(block[at]))
  var gutters = List.filled(gaps.size, Gutter.absent)
  for at in 1..gaps.size {
    above = if at > 1 and is_crossed[at - 1] { at - 2 } else { at - 1 }
    below = if at + 1 < gaps.size and is_crossed[at] { at + 1 } else { at }
    gutters[at] = gutter_between(gaps[above], gaps[below])
  }

  for at in 1..gaps.size {
    if gutters[at] is :faint and gutters[at - 1] is :clear { gutters[at] = :clear }
  }

  for at in reverse 1..gaps.size {
    if gutters[at - 1] is :faint and gutters[at] is :clear { gutters[at - 1] = :clear }
  }

  gutters.map(gutter => gutter is :clear)
}

fn gutter_between(above: [Gap], below: [Gap]) -> Gutter {
  var upper = 0, lower = 0, found = Gutter.absent
  while above.get(upper) is some(a) and below.get(lower) is some(b) {
    decreases above.size + below.size - upper - lower

    // Tabs part columns whether or not they line up.
    if (a.has_tab and b.has_tab) or min(a.end, b.end) - max(a.start, b.start) >= narrowest_gutter {
      if not (a.is_usual and b.is_usual) { return :clear }
      found = :faint
    }

    if a.end < b.end { upper += 1 } else { lower += 1 }
  }

  found
}

// Justified prose is padded out to one width, and its gaps line up only here and there.
fn is_justified(block: [Line], aligned: [Bool]) -> Bool {
  require aligned.size == block.size

  block.size > 2
    and block[..block.size - 1].all(line => line.width == block[0].width and is_evenly_spaced(line))
    and not any at in 1..block.size { is_padded_too_far(block[at - 1], block[at]) }
    and not aligned[block.size - 1]
    and aligned[1..block.size - 1].has(false)
}

// Padding makes spaces differ by one, and the end of a sentence by one more.
fn is_evenly_spaced(line: Line) -> Bool {
  spaces = unicode.split_where(line.body, c => not is_padding(c)).filter(run => not run.is_empty())
  sizes = spaces.map(unicode.display_width)
  narrowest = sizes.min() else return not is_rule(line)
  sizes.all(size => size <= narrowest + 2)
}

// Whether the line's extra spaces take up so much room that the next word would clearly have fit.
fn is_padded_too_far(line: Line, next: Line) -> Bool {
  words = unicode.words(line.body) + [next.first_word()]
  (line.width - line.indent - unicode.display_width(words.join(" "))) * 6 >= line.width
}

// Such as an underline, the "--" above a signature, or "-----Original Message-----".
pub fn is_rule(line: Line) -> Bool {
  words = unicode.trim_where(line.body, c => not unicode.is_letter(c) and not unicode.is_digit(c))
  words.is_empty() or ["---", "===", "```"].any(rule => line.body.starts_with(rule))
}

// Whether the line has bars, box-drawing characters or the dots of a table of contents.
fn is_drawn(line: Line) -> Bool {
  for c in line.body.chars {
    if c is '|' | '｜' | '\u{2500}'..='\u{257f}' { return true }
  }

  line.body.contains(".....") or line.body.contains(". . . . .")
}

// A scan often loses a table's spacing, and leaves only lines that end in figures.
fn is_among_figures(block: [Line], at: Size) -> Bool {
  require at < block.size

  ends_in_figures(block[at])
    and [at - 1, at + 1].any(near => block.get(near) is some(line) and ends_in_figures(line))
}

fn ends_in_figures(line: Line) -> Bool {
  if not is_figure(line.last_word()) { return false }
  unicode.words(line.body) is [.., before_last, _] and is_figure(before_last)
}

// Punctuation after a number, as in "May 5, 1890", makes it part of a sentence.
fn is_figure(word: Str) -> Bool {
  prose.last_char(word) is some('0'..='9' | '%') and not word.char_list().any(unicode.is_letter)
}

// The rows of CSV have commas or semicolons between their cells, and no gaps.
pub fn is_among_separated(lines: [Line], at: Size) -> Bool {
  require at < lines.size

  has_two_separators(lines[at])
    and [at - 1, at + 1].any(near => lines.get(near) is some(line) and has_two_separators(line))
}

fn has_two_separators(line: Line) -> Bool {
  var separators = 0
  for at, byte in line.body.bytes {
    if byte is ',' | ';' and parts_cells(line.body[..at], line.body[at + 1..]) {
      separators += 1
      if separators == 2 { return true }
    }
  }

  false
}

// Whether a comma or a semicolon between these is a separator. In prose it has a space after it,
// except in a number, or in Chinese or Japanese.
fn parts_cells(before: Str, after: Str) -> Bool {
  first = prose.first_char(after.trim_prefix("\"")) else return false
  sides = [prose.last_char(before), prose.first_char(after)]
  prose.is_letter_or_digit(first)
    and not sides.all(side => side is some(c) and unicode.is_digit(c))
    and not sides.any(side => side is some(c) and is_chinese_or_japanese_letter(c))
}

fn is_chinese_or_japanese_letter(c: Char) -> Bool {
  prose.is_unspaced(c) and unicode.is_letter(c) and unicode.script(c) is not :latin
}
