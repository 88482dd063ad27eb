// A passage is a run of lines that were wrapped at one width. A list of them divides up a text.

import ../text/lines { Line }
import ./margins { Width }

// It lasts until the next passage starts.
pub data Passage {
  first_line: Int,  // This is a line of the original, counting from 1.
  width: Width,
}

// The passage at this index, counting from 0, is the first that starts where it can't.
pub data BadPassage { index: Int }

BadPassage is Shown {
  fn text(self) -> Text {
    if @index == 0 { return "the passage at index 0 has to start at line 1" }
    "the passage at index {@index} has to start after the one before it, and within the text"
  }
}

// The passages start at line 1, their lines rise, and none is past the last line.
pub spec fn are_valid(passages: [Passage], last_line: Int) -> Bool {
  every index, passage in passages {
    1 <= passage.first_line <= last_line
      and if index == 0 {
        passage.first_line == 1
      } else {
        passages[index - 1].first_line < passage.first_line
      }
  }
}

pub spec fn is_first_bad(passages: [Passage], index: Int, last_line: Int) -> Bool {
  0 <= index < passages.size
    and are_valid(passages[..index], last_line)
    and not are_valid(passages[..index + 1], last_line)
}

// The passage at this index has both this line and the next, counting from 1.
pub spec fn has_break(passages: [Passage], index: Int, line: Int) -> Bool {
  0 <= index < passages.size
    and passages[index].first_line <= line
    and (index + 1 == passages.size or line + 1 < passages[index + 1].first_line)
}

// The number of the last line. An ending that has nothing after it doesn't start another.
pub fn last_line(lines: [Line]) -> Size {
  if lines is [_, .., last] and last.body.is_empty() and last.indent == 0 {
    lines.size - 1
  } else {
    lines.size
  }
}

pub fn check(passages: [Passage], last_line: Size) fails BadPassage {
  require last_line >= 1

  claim succeeds == are_valid(passages, last_line)
  claim if fails BadPassage { index } { is_first_bad(passages, index, last_line) }

  var previous = 0
  for index, passage in passages {
    latest = if index == 0 { 1 } else { last_line }
    if not previous < passage.first_line <= latest { fail BadPassage { index } }
    previous = passage.first_line
  }
}

// The index just past the last line of the passage at this index.
pub fn end_of(passages: [Passage], index: Size, line_count: Size) -> Size {
  proved require are_valid(passages, line_count)

  if passages.get(index + 1) is some(next) { next.first_line - 1 } else { line_count }
}

// The width that covers the most lines, or the wider on a tie.
pub fn main_width(passages: [Passage], line_count: Size) -> Width? {
  proved require are_valid(passages, line_count)

  claim if result is some(width) {
    any passage in passages { passage.width == width }
  } else {
    passages.is_empty()
  }

  var covered = Map<Int, Int>()
  for index, passage in passages {
    invariant every _, count in covered {
      0 <= count <= if index == 0 { 0 } else { end_of(passages, index - 1, line_count) }
    }

    size = end_of(passages, index, line_count) - (passage.first_line - 1)
    covered.get_or_insert(passage.width, 0) += size
  }

  passages.max_by(passage => (covered.get(passage.width) else 0, passage.width))?.width
}
