// Rejoins text that was broken at a fixed width into paragraphs, and keeps a record that undoes it.
// The name above a claim is that of its row in README.md's table of what's proved.

pub module

// Callers pass in text from anywhere, so every index and sum has to be proved safe.
must only panic explicitly

import json { Json }
import ./layout/breaks
import ./layout/division
import ./layout/fences
import ./layout/margins
import ./layout/passages { are_valid, last_line, main_width }
import ./layout/roles { Role }
import ./layout/survey { Survey }
import ./layout/tables
import ./promises {
  follow_spellings, have_allowed_kinds, leave_alone, remove_only_breaks, spare_form_feeds,
  spare_kept_breaks,
}
import ./text/joins
import ./text/lines { Line, split_lines, too_wide }
import ./text/pages
import ./words/clues { Clues }
import ./words/seams
import ./words/spellings { Spellings }

pub type Evidence = joins.Evidence

pub type Join = joins.Join
pub type JoinKind = joins.JoinKind
pub type BadJoin = joins.BadJoin

// A number of columns, which is at least 1.
pub type Width = margins.Width

pub type Passage = passages.Passage
pub type BadPassage = passages.BadPassage

// Correct spellings, for the split words that a document doesn't spell out anywhere else. One list
// can serve any number of texts.
pub type WordList { spellings: Spellings }

// Case doesn't matter, and a word may have hyphens, as "co-op" does.
pub fn WordList.new(words: [Str]) -> WordList {
  // Always ends
  claim terminates
  claim never panics

  WordList { spellings: Spellings.of_words(words) }
}

pub data Unwrapped {
  text: Text,
  joins: List<Join>,  // These are in the order of the text.
  width: Width?,  // This is the one that covers the most lines. It's none if there's no passage.
  passages: List<Passage> = [],  // An earlier version saved none.
}

Unwrapped is Json

// Takes out the line breaks that wrapping put in, at one width. That's estimated unless it's given.
pub fn unwrap(text: Str, words: WordList = WordList([]), width: Width? = none) -> Unwrapped {
  // Always ends
  claim terminates
  claim never panics except [too_wide]

  // Passing back, by which all that's claimed of `unwrap_with_passages` holds here too
  claim unwrap_with_passages(text, result.passages, words) == result

  // One width
  claim width is none or result.width == width
  claim if result.width is some(columns) {
    result.passages is [only] and only.first_line == 1 and only.width == columns
  } else {
    result.passages.is_empty()
  }

  lines = split_lines(text)
  roles = survey.find_roles(lines)
  rejoin(text, lines, roles, one_passage(width else margins.estimate(lines, roles)), words)
}

// Finds the passages that were wrapped at different widths, and unwraps each at its own. If it
// finds fewer than two, the answer is that of `unwrap`.
pub fn unwrap_finding_passages(text: Str, words: WordList = WordList([])) -> Unwrapped {
  // Always ends
  claim terminates
  claim never panics except [too_wide]

  // Passing back, by which all that's claimed of `unwrap_with_passages` holds here too
  claim unwrap_with_passages(text, result.passages, words) == result

  // Found passages
  claim if split_lines(text) returns lines { division.start_at_edges(result.passages, lines) }
  claim if result.passages.size < 2 { unwrap(text, words) == result }

  lines = split_lines(text)
  roles = survey.find_roles(lines)
  var found = division.find_passages(lines, roles)
  if found.is_empty() { found = one_passage(margins.estimate(lines, roles)) }
  rejoin(text, lines, roles, found, words)
}

// Unwraps each of the given passages at its own width. The first has to start at line 1, and each
// other one at a later line of the text. With no passages, the text is unchanged.
pub fn unwrap_with_passages(
  text: Str,
  given: [Passage],
  words: WordList = WordList([]),
) -> Unwrapped fails BadPassage {
  spec lines = split_lines(text)

  // Always ends
  claim terminates
  claim never panics except [too_wide]

  // Restores
  claim if succeeds { joins.restored(result.text, result.joins) == text }

  // No other changes
  claim if succeeds { joins.are_where_they_say(result.joins, lines) }

  // Only breaks go
  claim if succeeds { remove_only_breaks(result.joins) }

  // Form feeds
  claim if succeeds { spare_form_feeds(result.joins, lines) }

  // Kept breaks
  claim if succeeds { spare_kept_breaks(result.joins, lines, given) }

  // Tables and verse
  claim if succeeds and tables.find_rows(lines) returns rows {
    leave_alone(result.joins, at => rows[at])
  }

  claim if succeeds and Survey.of(lines, survey.find_roles(lines), given) returns found {
    leave_alone(result.joins, at => found.roles[at] is :fixed)
  }

  // Page numbers
  claim if succeeds and pages.find_marks(lines) returns marks {
    leave_alone(result.joins, at => marks[at] or pages.is_plain_page_number(lines, at))
  }

  // Fences
  claim if succeeds {
    leave_alone(result.joins, at => fences.is_in_pair(lines, at))
  }

  // Spaces and hyphens
  claim if succeeds and Clues.of(lines, words.spellings) returns clues {
    have_allowed_kinds(result.joins, lines, clues)
  }

  // Spellings
  claim if succeeds and Clues.of(lines, words.spellings) returns clues {
    follow_spellings(result.joins, lines, clues)
  }

  // Given passages
  claim succeeds == are_valid(given, last_line(lines))
  claim if succeeds { result.passages == given }
  claim if fails BadPassage { index } { passages.is_first_bad(given, index, last_line(lines)) }

  lines = split_lines(text)
  passages.check(given, last_line(lines))
  rejoin(text, lines, survey.find_roles(lines), given, words)
}

fn one_passage(width: Width?) -> List<Passage> {
  if width is some(columns) { [Passage { first_line: 1, width: columns }] } else { [] }
}

fn rejoin(
  text: Str,
  lines: [Line],
  roles: [Role],
  passages: [Passage],
  words: WordList,
) -> Unwrapped {
  require roles.size == lines.size, lines.size >= 1
  proved require split_lines(text) == lines and survey.find_roles(lines) == roles
  proved require are_valid(passages, last_line(lines))

  // These are quicker to prove here than among all the claims of its callers.
  claim result.passages == passages
  claim spare_kept_breaks(result.joins, lines, passages)

  if passages.is_empty() { return Unwrapped { text, joins: [], width: none } }
  found = Survey.of(lines, roles, passages)
  wraps = breaks.find_joins(lines, found.roles, found.margins)
  plan = seams.plan(lines, wraps, words.spellings)
  (joined, record) = joins.apply(text, lines, plan)
  Unwrapped { text: joined, joins: record, width: main_width(passages, last_line(lines)), passages }
}

// The lines of the unwrapped text that aren't blank, with their indents. So each list item, table
// row and line of verse is a paragraph of its own.
pub fn Unwrapped.paragraphs(self) -> List<Str> {
  // Always ends
  claim terminates
  claim never panics

  // Paragraphs
  claim result.flat_map(paragraph => lines.visible(paragraph)) == lines.visible(@text)
  claim every paragraph in result { not paragraph.is_blank() and lines.has_no_ending(paragraph) }

  lines.non_blank(@text)
}

// Gives back the original of an unwrapped text. The joins hold offsets, so the text has to be just
// as `unwrap` returned it.
pub fn restore(text: Str, record: [Join]) -> Text fails BadJoin {
  // Always ends
  claim terminates
  claim never panics

  joins.undo(text, record)
}
