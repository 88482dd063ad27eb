// The ways for a test to unwrap. Each also expects that its result restores, and that the reported
// passages give the same result again. In the text that they're given, ^ stands for a form feed.

import hardwrap { JoinKind, Passage, Unwrapped, Width, WordList }

// Estimates the width if there's none.
pub fn unwrap_at(marked: Str, width: Width?, listed: [Str] = []) -> Unwrapped {
  (text, words) = (fed(marked), WordList(listed))
  checked(hardwrap.unwrap(text, words, width), text, words)
}

pub fn unwrap_estimated(marked: Str) -> Unwrapped { unwrap_at(marked, none) }

pub fn unwrap_found(marked: Str, listed: [Str] = []) -> Unwrapped {
  (text, words) = (fed(marked), WordList(listed))
  checked(hardwrap.unwrap_finding_passages(text, words), text, words)
}

// Each pair is a passage's first line and its width.
pub fn unwrap_given(marked: Str, pairs: [(Int, Width)], listed: [Str] = []) -> Unwrapped {
  (text, words) = (fed(marked), WordList(listed))
  given = pairs.map(((first_line, width)) => Passage { first_line, width })
  found = hardwrap.unwrap_with_passages(text, given, words)
  expect found.passages == given
  checked(found, text, words)
}

// Expects that all three ways agree.
pub fn unwrap_each_way(marked: Str, listed: [Str] = []) -> Unwrapped {
  found = unwrap_at(marked, none, listed)
  expect unwrap_found(marked, listed) == found
  found
}

// Expects that two lines become one by this kind of join.
pub fn expect_join(text: Str, joined: Str, kind: JoinKind, listed: [Str] = [], width: Width = 40) {
  found = unwrap_at(text, width, listed)
  expect found.text == joined and kinds(found) == [kind]
}

fn checked(found: Unwrapped, text: Str, words: WordList) -> Unwrapped {
  again = hardwrap.unwrap_with_passages(text, found.passages, words) catch _ {
    panic("they were reported")
  }

  expect again == found and hardwrap.restore(found.text, found.joins) == text
  found
}

pub fn fed(marked: Str) -> Text { marked.replace("^", "\u{c}") }

pub fn joined_lines(found: Unwrapped) -> List<Int> { found.joins.map(join => join.line) }

pub fn kinds(found: Unwrapped) -> List<JoinKind> { found.joins.map(join => join.kind) }
