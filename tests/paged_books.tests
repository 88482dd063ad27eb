// Draws books, with and without page breaks, and works out for itself which of those should stay.

import hardwrap { Passage, Unwrapped, WordList }
import random
import ../samples { harbor, wrap }

type Way = one_width | found_passages | given_passages

// The given passages are those that are found without the form feeds.
fn Way.unwrap(self, text: Str) -> Unwrapped {
  words = WordList(["harbor"])
  match self {
    :one_width => hardwrap.unwrap(text, words)
    :found_passages => hardwrap.unwrap_finding_passages(text, words)
    :given_passages => {
      passages = hardwrap.unwrap_finding_passages(text.replace("\u{c}", "")).passages
      hardwrap.unwrap_with_passages(text, passages, words) catch _ { panic("they were found") }
    }
  }
}

// A run of words from the sample. Its few capitals are too far apart to pass for verse.
fn paragraph(edit rng: random.Rng) -> Text {
  words = "{harbor} {harbor}".words().list()
  start = rng.below(60)
  "So {words[start..start + 5 + rng.below(80)].join(" ")} ashore."
}

// Paragraphs at two widths and indents, with split words, and perhaps lines that stop short.
fn book(edit rng: random.Rng, width: Int, has_short_lines: Bool) -> List<Text> {
  var text = ""
  for _ in 0..8 {
    is_quoted = rng.below(3) == 0
    lines = wrap(paragraph(edit rng), if is_quoted { width / 2 } else { width })
      .replace("\nharbor", " har-\nbor")
      .replace(
        " because ",
        if rng.below(4) == 0 and has_short_lines { "\nbecause " } else { " because " },
      )

    for line in lines.lines() { text.add("{if is_quoted { "    " } else { "" }}{line}\n") }
    if rng.below(3) > 0 { text.add("\n") }
  }

  text.lines().map(line => copy line)
}

fn runs_on(line: Str, next: Str) -> Bool {
  not line.ends_with(".") and next.trim().get(0) is some('a'..='z')
}

// A page break that stays sets off ragged verse, so this says whether the break before the line at
// this index is in some. Blank lines and passages bound it too.
fn is_in_ragged_verse(lines: [Text], stays: [Bool], passages: [Passage], inside: Int) -> Bool {
  is_bound = List.filled_by(lines.size, at => {
    at == 0
      or stays[at]
      or lines[at].is_empty()
      or lines[at - 1].is_empty()
      or passages.any(passage => passage.first_line == at + 1)
  })

  start = is_bound[..inside].find_last_where(bound => bound) else panic("the top is a bound")
  end = inside + (is_bound[inside..].find(true) else lines.size - inside)
  width =
    passages.last_where(passage => passage.first_line <= inside)?.width else panic("it has a join")
  var short = 0, full = 0
  for at in start + 1..end {
    spare = width - lines[at - 1].size - 1 - lines[at].trim().cut(' ').0.size
    is_greeting = at == start + 1 and lines[start].ends_with(",")
    if spare * 6 < width {
      full += 1
    } else if runs_on(lines[at - 1], lines[at]) and not is_greeting {
      short += 1
    }
  }

  short >= 2 and short * 2 > full
}

type Measure = Int where 50 <= it <= 100

test "a book gets the same joins with page breaks, but for those that stay" (
  way: Way,
  width: Measure,
  has_short_lines: Bool,
  seed: u64,
) {
  var rng = random.new(seed)
  lines = book(edit rng, width, has_short_lines)
  feeds = lines.map(line => if not line.is_empty() and rng.below(4) == 0 { "\u{c}" } else { "" })
  ending = each("\n", "\r\n", "\r")
  text = List.filled_by(lines.size, at => "{feeds[at]}{lines[at]}").join(ending)
  found = way.unwrap(text)
  plain = hardwrap.unwrap_with_passages(lines.join(ending), found.passages, WordList(["harbor"]))

  // Short lines can make ragged verse of a page's top or foot, and verse is no evidence.
  if not (has_short_lines and way is :found_passages) {
    expect way.unwrap(lines.join(ending)) == plain
  }

  stays = List.filled_by(lines.size, at => {
    at > 0 and not feeds[at].is_empty() and not runs_on(lines[at - 1], lines[at])
  })

  expected = plain.joins.filter(join => {
    not stays[join.line] and not is_in_ragged_verse(lines, stays, plain.passages, join.line)
  })

  expect found.joins.map(join => (join.line, join.kind, join.removed)) == expected.map(join => {
    (join.line, join.kind, join.removed.replace(ending, "{ending}{feeds[join.line]}"))
  })

  expect hardwrap.restore(found.text, found.joins) == text
}
