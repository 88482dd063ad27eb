// Recognizes the page numbers and running heads that a scan leaves around its form feeds.

import unicode
import ./lines { Line, form_feed, is_padding }
import ./prose

// The fewest spaces between a running head's number and its title.
const head_gap = 3

// The letters for one, five and ten of each place, from the thousands down.
const roman_places: List<(Text, Text, Text)> = [
  ("m", "", ""),
  ("c", "d", "m"),
  ("x", "l", "c"),
  ("i", "v", "x"),
]

// Whether a line has a form feed with only whitespace before it, or with only whitespace after it.
type Feeds { is_at_start: Bool, is_at_end: Bool }

// Says for each line whether it's a page number, or a running head that starts with one.
pub fn find_marks(lines: [Line]) -> List<Bool> {
  claim result.size == lines.size
  claim every at, is_mark in result {
    if is_plain_page_number(lines, at) { is_mark }
  }

  feeds = lines.map(feeds_of)
  var marks = List.filled(lines.size, false), is_after_feed = false, is_before_feed = false
  for at, line in lines {
    invariant marks.size == lines.size
    invariant if follows_page_break(lines, at) { is_after_feed }
    invariant every done in 0..at {
      if is_all_digits(lines[done].body)
          and (lines[done].starts_page or follows_page_break(lines, done)) {
        marks[done]
      }
    }

    if is_after_feed or feeds[at].is_at_start {
      marks[at] = is_number(line.body) or is_running_head(line)
    }

    is_after_feed = feeds[at].is_at_end or (is_after_feed and line.is_blank())
  }

  for at, line in reverse lines {
    invariant marks.size == lines.size
    invariant if precedes_page_break(lines, at - 1) { is_before_feed }
    invariant every done in 0..lines.size {
      if is_all_digits(lines[done].body)
          and (lines[done].starts_page or follows_page_break(lines, done)) {
        marks[done]
      }
    }

    invariant every done in at..lines.size {
      if is_plain_page_number(lines, done) { marks[done] }
    }

    if (is_before_feed or feeds[at].is_at_end) and is_number(line.body) { marks[at] = true }
    is_before_feed = feeds[at].is_at_start or (is_before_feed and line.is_blank())
  }

  marks
}

fn feeds_of(line: Line) -> Feeds {
  if not line.body.has(form_feed) {
    return Feeds { is_at_start: line.starts_page, is_at_end: false }
  }

  Feeds {
    is_at_start: line.starts_page or line.body.cut(form_feed).0.is_blank(),
    is_at_end: line.body.cut_last(form_feed).1 is some(after) and after.is_blank(),
  }
}

fn is_number(text: Str) -> Bool {
  claim if is_all_digits(text) { result }

  word = unicode.trim(text)
  not word.is_empty() and (unicode.trim_where(word, is_page_digit).is_empty() or is_roman(word))
}

// A digit of any script, or a Roman numeral that's one character.
fn is_page_digit(c: Char) -> Bool { unicode.is_digit(c) or c is 'Ⅰ'..='ⅿ' }

// The letters have to be in order and of one case, since "did", "civil" and "Li" are words. Older
// books write "iiii" for "iv".
fn is_roman(word: Str) -> Bool {
  lower = word.lower_ascii()
  var rest: Str = lower
  for (one, five, ten) in roman_places {
    if not five.is_empty()
        and (rest.strip_prefix(one + five) else rest.strip_prefix(one + ten)) is some(after) {
      rest = after
    } else {
      rest = rest.trim_prefix(five)
      for _ in 0..4 { rest = rest.trim_prefix(one) }
    }
  }

  rest.is_empty() and (word == lower or word == word.upper_ascii())
}

// Justified prose can start a page with "I   went" or "1820   was". No sentence is carried into
// that anyway, and it has to be joined to its next line.
fn is_running_head(line: Line) -> Bool {
  (number, rest) = line.split_first_word()
  (gap, title) = unicode.split_prefix_where(rest, is_padding)
  gap.char_count() >= head_gap
    and is_number(number)
    and (prose.starts_lower(number) or not prose.starts_lower(title))
}

// The commonest page numbers, in terms that share nothing with the code.
pub spec fn is_plain_page_number(lines: [Line], at: Int) -> Bool {
  0 <= at < lines.size
    and is_all_digits(lines[at].body)
    and (lines[at].starts_page or follows_page_break(lines, at) or precedes_page_break(lines, at))
}

spec fn is_all_digits(body: [u8]) -> Bool {
  body.size > 0 and every byte in body { byte is '0'..='9' }
}

// Only blank lines are between this line and a form feed on a line by itself above.
spec fn follows_page_break(lines: [Line], at: Int) -> Bool {
  at <= lines.size and any feed in 0..at {
    lines[feed].body == "\u{c}" and are_blank(lines, feed + 1, at)
  }
}

// Only blank lines are between this line and a form feed below, which starts a page or is by
// itself.
spec fn precedes_page_break(lines: [Line], at: Int) -> Bool {
  at >= -1 and any feed in at + 1..lines.size {
    (lines[feed].starts_page or lines[feed].body == "\u{c}") and are_blank(lines, at + 1, feed)
  }
}

spec fn are_blank(lines: [Line], start: Int, end: Int) -> Bool {
  0 <= start and end <= lines.size and every at in start..end { lines[at].body.is_blank() }
}
