// Lets a test ask the same of all three ways to unwrap.

import hardwrap { JoinKind, Unwrapped, Width, WordList }

// Unwraps the text in each way, and expects that they agree and that the result restores. A ^
// stands for a form feed.
pub fn unwrap_each_way(marked: Str, listed: [Str] = []) -> Unwrapped {
  found = unwrap_at(marked, none, listed)
  expect hardwrap.unwrap_finding_passages(fed(marked), WordList(listed)) == found
  found
}

// The same, for the two ways that can be given a width.
pub fn unwrap_at(marked: Str, width: Width?, listed: [Str] = []) -> Unwrapped {
  (text, words) = (fed(marked), WordList(listed))
  found = hardwrap.unwrap(text, words, width)
  given = hardwrap.unwrap_with_passages(text, found.passages, words) catch _ {
    panic("they were reported")
  }

  expect given == found and hardwrap.restore(found.text, found.joins) == text
  found
}

pub fn fed(marked: Str) -> Text { marked.replace("^", "\u{c}") }

pub fn joined_lines(found: Unwrapped) -> List<Int> { found.joins.map(join => join.line) }

pub fn kinds(found: Unwrapped) -> List<JoinKind> { found.joins.map(join => join.kind) }
