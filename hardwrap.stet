// Rejoins text that was broken at a fixed width into paragraphs, and keeps a record that undoes it.

pub module

// Callers pass in text from anywhere, so every index and sum has to be proved safe.
must only panic explicitly

import json { Json }
import ./layout/breaks
import ./layout/division
import ./layout/fences
import ./layout/lists
import ./layout/margins
import ./layout/passages { are_valid, has_break, last_line, main_width }
import ./layout/roles { Role }
import ./layout/survey { Survey }
import ./layout/tables
import ./text/joins
import ./text/lines { Line, split_lines, too_wide }
import ./text/pages
import ./text/prose
import ./words/clues { Clues }
import ./words/seams
import ./words/spellings { Spellings }

pub type Evidence = joins.Evidence

pub type Join = joins.Join
pub type JoinKind = joins.JoinKind
pub type BadJoin = joins.BadJoin

// A number of columns, which is at least 1.
pub type Width = margins.Width

pub type Passage = passages.Passage
pub type BadPassage = passages.BadPassage

// Correct spellings, for the split words that a document doesn't spell out anywhere else. One list
// can serve any number of texts.
pub type WordList { spellings: Spellings }

// Case doesn't matter, and a word may have hyphens, as "co-op" does.
pub fn WordList.new(words: [Str]) -> WordList {
  claim terminates
  claim never panics

  WordList { spellings: Spellings.of_words(words) }
}

pub data Unwrapped {
  text: Text,
  joins: List<Join>,  // These are in the order of the text.
  width: Width?,  // This is the one that covers the most lines. It's none if there's no passage.
  passages: List<Passage> = [],  // An earlier version saved none.
}

Unwrapped is Json

// Takes out the line breaks that wrapping put in, at one width. That's estimated unless it's given.
pub fn unwrap(text: Str, words: WordList = WordList([]), width: Width? = none) -> Unwrapped {
  claim terminates
  claim never panics except [too_wide]

  // So all that's claimed of `unwrap_with_passages` holds here too.
  claim unwrap_with_passages(text, result.passages, words) == result

  claim width is none or result.width == width
  claim if result.width is some(columns) {
    result.passages is [only] and only.first_line == 1 and only.width == columns
  } else {
    result.passages.is_empty()
  }

  lines = split_lines(text)
  roles = survey.find_roles(lines)
  rejoin(text, lines, roles, one_passage(width else margins.estimate(lines, roles)), words)
}

// Finds the passages that were wrapped at different widths, and unwraps each at its own. If it
// finds fewer than two, the answer is that of `unwrap`.
pub fn unwrap_finding_passages(text: Str, words: WordList = WordList([])) -> Unwrapped {
  claim terminates
  claim never panics except [too_wide]

  // So all that's claimed of `unwrap_with_passages` holds here too.
  claim unwrap_with_passages(text, result.passages, words) == result

  claim if split_lines(text) returns lines { division.start_at_edges(result.passages, lines) }
  claim if result.passages.size < 2 { unwrap(text, words) == result }

  lines = split_lines(text)
  roles = survey.find_roles(lines)
  var found = division.find_passages(lines, roles)
  if found.is_empty() { found = one_passage(margins.estimate(lines, roles)) }
  rejoin(text, lines, roles, found, words)
}

// Unwraps each of the given passages at its own width. The first has to start at line 1, and each
// other one at a later line of the text. With no passages, the text is unchanged.
pub fn unwrap_with_passages(
  text: Str,
  given: [Passage],
  words: WordList = WordList([]),
) -> Unwrapped fails BadPassage {
  claim terminates
  claim never panics except [too_wide]

  claim if split_lines(text) returns lines { succeeds == are_valid(given, last_line(lines)) }
  claim if fails BadPassage { index } and split_lines(text) returns lines {
    passages.is_first_bad(given, index, last_line(lines))
  }

  claim if succeeds { result.passages == given }

  claim if succeeds {
    every join in result.joins { join.removes_only_a_break() }
  }

  // So the joins are the only differences between the two texts.
  claim if succeeds { joins.restored(result.text, result.joins) == text }

  // The claims below go by each join's `line`, so that has to be where the text was changed.
  claim if succeeds and split_lines(text) returns lines {
    joins.are_where_they_say(result.joins, lines)
  }

  // Each join is inside one passage, and isn't a break that has to stay at that passage's width.
  claim if succeeds and split_lines(text) returns lines {
    every join in result.joins {
      1 <= join.line < lines.size and any index, passage in given {
        has_break(given, index, join.line)
          and not must_keep(lines[join.line - 1], lines[join.line], passage.width)
      }
    }
  }

  // A form feed is only taken out at a page break, and only if a sentence runs on over that.
  claim if succeeds and split_lines(text) returns lines {
    every join in result.joins {
      joins.removes_feed_only_before(join, lines[join.line])
        and if lines[join.line].starts_page {
          prose.runs_on(lines[join.line - 1].body, lines[join.line].body)
        }
    }
  }

  // A line that was found to be a row or verse is joined on neither side, so it's left as it was.
  claim if succeeds and split_lines(text) returns lines and tables.find_rows(lines) returns rows {
    every join in result.joins { not rows[join.line - 1] and not rows[join.line] }
  }

  claim if succeeds
      and split_lines(text) returns lines
      and survey.find_roles(lines) returns roles
      and Survey.of(lines, roles, given) returns found {
    every join in result.joins {
      found.roles[join.line - 1] is not :fixed and found.roles[join.line] is not :fixed
    }
  }

  // A page number or a running head is joined on neither side.
  claim if succeeds and split_lines(text) returns lines and pages.find_marks(lines) returns marks {
    every join in result.joins {
      not marks[join.line - 1]
        and not marks[join.line]
        and not pages.is_plain_page_number(lines, join.line - 1)
        and not pages.is_plain_page_number(lines, join.line)
    }
  }

  // Nor is a pair of fences, or any line between them.
  claim if succeeds and split_lines(text) returns lines {
    every join in result.joins {
      not fences.is_in_pair(lines, join.line - 1) and not fences.is_in_pair(lines, join.line)
    }
  }

  // Words are only run together at a hyphen or a dash, or in Chinese or Japanese. An address
  // loses no hyphen but a soft one.
  claim if succeeds
      and split_lines(text) returns lines
      and Clues.of(lines, words.spellings) returns clues {
    every join in result.joins {
      seams.is_allowed(
        join.kind,
        lines[join.line - 1],
        lines[join.line],
        clues.after(join.line - 1),
      )
    }
  }

  // A split word is spelled as the rest of the document spells that whole word.
  claim if succeeds
      and split_lines(text) returns lines
      and Clues.of(lines, words.spellings) returns clues {
    every join in result.joins {
      seams.follows_spelling(
        join.kind,
        lines[join.line - 1],
        lines[join.line],
        clues.after(join.line - 1),
      )
    }
  }

  lines = split_lines(text)
  passages.check(given, last_line(lines))
  rejoin(text, lines, survey.find_roles(lines), given, words)
}

fn one_passage(width: Width?) -> List<Passage> {
  if width is some(columns) { [Passage { first_line: 1, width: columns }] } else { [] }
}

fn rejoin(
  text: Str,
  lines: [Line],
  roles: [Role],
  passages: [Passage],
  words: WordList,
) -> Unwrapped {
  require roles.size == lines.size, lines.size >= 1
  proved require split_lines(text) == lines and survey.find_roles(lines) == roles
  proved require are_valid(passages, last_line(lines))

  // This is quicker to prove here than among all the claims of `unwrap_with_passages`.
  claim every join in result.joins {
    1 <= join.line < lines.size and any index, passage in passages {
      has_break(passages, index, join.line)
        and not must_keep(lines[join.line - 1], lines[join.line], passage.width)
    }
  }

  if passages.is_empty() { return Unwrapped { text, joins: [], width: none } }
  found = Survey.of(lines, roles, passages)
  wraps = breaks.find_joins(lines, found.roles, found.margins)
  plan = seams.plan(lines, wraps, words.spellings)
  (joined, record) = joins.apply(text, lines, plan)
  Unwrapped { text: joined, joins: record, width: main_width(passages, last_line(lines)), passages }
}

// A break stays if a blank line or a list item follows, or if the next word would clearly have fit.
spec fn must_keep(line: Line, next: Line, width: Int) -> Bool {
  line.body.is_blank()
    or next.body.is_blank()
    or lists.plainly_starts_item(next.body)
    or lists.starts_item(next)
    or margins.leaves_a_sixth(line, next, width)
}

// The lines of the unwrapped text that aren't blank, with their indents. So each list item, table
// row and line of verse is a paragraph of its own.
pub fn Unwrapped.paragraphs(self) -> List<Str> {
  claim terminates
  claim never panics

  // No text is lost, repeated or moved.
  claim result.flat_map(paragraph => lines.visible(paragraph)) == lines.visible(@text)
  claim every paragraph in result { not paragraph.is_blank() and lines.has_no_ending(paragraph) }

  lines.non_blank(@text)
}

// Gives back the original of an unwrapped text. The joins hold offsets, so the text has to be just
// as `unwrap` returned it.
pub fn restore(text: Str, record: [Join]) -> Text fails BadJoin {
  claim terminates
  claim never panics

  joins.undo(text, record)
}
