// Recognizes verse. Its short lines would keep their breaks anyway, so this is for the long ones,
// and for a poem by itself, whose longest line could pass for a margin.

import unicode
import ../text/lines { Line, is_padding }
import ../text/prose
import ./breaks
import ./margins { Margin }
import ./roles { Role }
import ./runs { is_run }
import ./tables

// Fewer capitalized lines than this often come together in prose by chance.
const quatrain = 4

const brackets = ascii_set("()[]")

// Fixes each byline or credit that touches four or more capitalized lines. It then sets them off,
// as a blank line would.
pub fn fix_notes(lines: [Line], edit roles: [Role]) {
  require roles.size == lines.size

  claim only_fixes(old roles, roles)
  claim every at, line in lines {
    if is_capitalized(line) { roles[at] == (old roles)[at] }
  }

  for (start, end) in runs.find(lines.map(is_capitalized)) {
    if not could_be_stanza(roles[start..end]) { continue }
    if roles.get(start - 1) == :prose and is_note(lines, start - 1) { roles[start - 1] = :fixed }
    if roles.get(end) == :prose and is_note(lines, end) { roles[end] = :fixed }
  }
}

// Fixes the verse whose lines all start with capitals. This needs no width, so it can be done
// first, to keep such lines out of the estimate.
pub fn fix_capitalized(lines: [Line], edit roles: [Role], fewest_lines: Int = 2) {
  require roles.size == lines.size, 2 <= fewest_lines <= quatrain

  claim only_fixes(old roles, roles)
  claim fixes_stanzas(lines, old roles, roles)

  spec before = roles
  candidates = List.filled_by(lines.size, at => roles[at] is :prose and is_capitalized(lines[at]))
  found = runs.find(candidates)
  prove every first in 0..lines.size {
    every past in first + 4..=lines.size {
      if is_capitalized_block(lines, before, first, past) { is_run(candidates, first, past) }
    }
  }

  for index, (start, stop) in found {
    invariant only_fixes(before, roles)
    invariant every run in found[..index] {
      if run.1 - run.0 >= 4 and is_capitalized_block(lines, before, run.0, run.1) {
        are_fixed_in(roles, run.0, run.1)
      }
    }

    end = if leads_on(lines, roles, stop - 1) { stop - 1 } else { stop }
    if end - start < fewest_lines { continue }
    if is_stanza(lines[start..end], stands_apart(lines, roles, start, end)) {
      roles[start..end].fill(:fixed)
    }
  }
}

// Fixes the stanzas in which a line looks like a list item, since it starts with the verse's number
// or a speaker's dash, or in which some lines look like comma-separated rows.
pub fn fix_marked(lines: [Line], edit roles: [Role]) {
  require roles.size == lines.size

  claim only_fixes(old roles, roles)

  candidates = List.filled_by(lines.size, at => is_capitalized(lines[at]))
  for (start, end) in runs.find(candidates) {
    items = roles[start..end].count(role => role is :item)
    has_rows = any at in start..end { tables.is_among_separated(lines, at) }
    if (items > 0 or has_rows)
        and end - start - items >= quatrain - 1
        and stands_apart(lines, roles, start, end) {
      roles[start..end].fill(:fixed)
    }
  }
}

// Fixes the stanzas in which a line looks like a table's row, since it has its number in the
// margin.
pub fn fix_numbered(lines: [Line], edit roles: [Role]) {
  require roles.size == lines.size

  claim only_fixes(old roles, roles)

  for (start, stop) in runs.find(lines.map(is_capitalized)) {
    end = if leads_on(lines, roles, stop - 1) { stop - 1 } else { stop }
    if not could_be_stanza(roles[start..end]) or not has_line_numbers(lines[start..end]) {
      continue
    }

    stanza = lines[start..end].map(line => Line { ..line, body: split_off_number(line).0 })
    if is_stanza(stanza, stands_apart(lines, roles, start, end)) { roles[start..end].fill(:fixed) }
  }
}

// A scan has no blank line at the top or the foot of a page, so a stanza there seems to touch the
// prose on the other page. This looks for the kinds above again, a page at a time.
pub fn fix_at_page_breaks(lines: [Line], edit roles: [Role]) {
  require roles.size == lines.size

  claim only_fixes(old roles, roles)

  for (start, end) in parted_pages(lines) {
    fix_capitalized(lines[start..end], edit roles[start..end], quatrain)
    fix_marked(lines[start..end], edit roles[start..end])
    fix_numbered(lines[start..end], edit roles[start..end])
  }
}

// Fixes the verse that shows only by how many of its lines stop short in mid-sentence.
pub fn fix_ragged(lines: [Line], edit roles: [Role], margin: Margin) {
  require roles.size == lines.size

  claim only_fixes(old roles, roles)

  // A line that ends with a colon leads into a poem or a list, and parts it from the prose above.
  candidates =
    List.filled_by(lines.size, at => roles[at] is :prose and not lines[at].body.ends_with(":"))
  for (start, end) in runs.find(candidates) {
    run = lines[start..end]
    if is_ragged(run, margin) { roles[start..end].fill(:fixed) }

    // One short line on a page is more likely a running head, or a stray break in its prose.
    for (first, past) in parted_pages(run) {
      if is_ragged(run[first..past], margin, fewest_short: 2) {
        roles[start + first..start + past].fill(:fixed)
      }
    }
  }
}

// Cuts the lines at each page break that no sentence runs on over, and returns the start and end of
// each piece. Without such a break, there are no pieces.
fn parted_pages(lines: [Line]) -> List<(Size, Size)> {
  claim result.all(piece => piece.0 < piece.1 <= lines.size)

  var pieces = List<(Size, Size)>(), start = 0
  for at in 1..lines.size {
    if breaks.parts_pages(lines[at - 1], lines[at]) {
      pieces.push((start, at))
      start = at
    }
  }

  if start > 0 { pieces.push((start, lines.size)) }
  pieces
}

pub spec fn only_fixes(before: [Role], after: [Role]) -> Bool {
  after.size == before.size and every at, role in after { role is :fixed or role == before[at] }
}

// Four or more capitalized lines that stand by themselves are always taken for verse.
pub spec fn fixes_stanzas(lines: [Line], before: [Role], after: [Role]) -> Bool {
  every start in 0..lines.size {
    every end in start + 4..=lines.size {
      if is_capitalized_block(lines, before, start, end) { are_fixed_in(after, start, end) }
    }
  }
}

// These lines all start with capitals and have no other role yet, and no prose touches them.
spec fn is_capitalized_block(lines: [Line], roles: [Role], start: Int, end: Int) -> Bool {
  0 <= start < end <= lines.size
    and roles.size == lines.size
    and (start == 0 or roles[start - 1] is not :prose)
    and (end == roles.size or roles[end] is not :prose)
    and every at in start..end { roles[at] is :prose and is_capitalized(lines[at]) }
}

spec fn are_fixed_in(roles: [Role], start: Int, end: Int) -> Bool {
  0 <= start and end <= roles.size and every at in start..end { roles[at] is :fixed }
}

// Whether the first letter is a capital. In text that is all capitals, that means nothing.
fn is_capitalized(line: Line) -> Bool {
  from_first_letter = unicode.split_prefix_where(line.body, c => not unicode.is_letter(c)).1
  prose.starts_upper(from_first_letter) and prose.has_lower_case(line.body)
}

// A list's items and a table's rows can be capitalized too. A quatrain may have one line like an
// item.
fn could_be_stanza(roles: [Role]) -> Bool {
  roles.size >= quatrain
    and roles.has(:prose)
    and roles.count(role => role is :item) <= roles.size / quatrain
}

// Whether this capitalized line is the start of the paragraph that follows.
fn leads_on(lines: [Line], roles: [Role], at: Size) -> Bool {
  require roles.size == lines.size, at < lines.size

  roles[at] is :prose
    and roles.get(at + 1) == :prose
    and prose.runs_on(lines[at].body, lines[at + 1].body)
}

fn is_note(lines: [Line], at: Size) -> Bool {
  require at < lines.size

  is_credit(lines[at]) or is_byline(lines, at)
}

fn is_credit(line: Line) -> Bool {
  text = line.body.trim_suffix(".")
  (text.starts_with("(") and text.ends_with(")")) or (text.starts_with("[") and text.ends_with("]"))
}

// A line of prose can start with "by" too, and a novel's speeches are capitalized lines. But such a
// line is wrapped from the one above, and finishes its sentence or carries it on.
fn is_byline(lines: [Line], at: Size) -> Bool {
  require at < lines.size

  line = lines[at]
  if line.first_word() != "by" { return false }
  is_wrapped_onto = lines.get(at - 1) is some(above) and margins.seems_wrapped(above, line)
  runs_on = lines.get(at + 1) is some(below) and prose.runs_on(line.body, below.body)
  not (is_wrapped_onto and (prose.ends_sentence(line.body) or runs_on))
}

// Numbers on neighboring lines are a table's column, unless they count the lines.
fn has_line_numbers(stanza: [Line]) -> Bool {
  numbers = stanza.map(line => split_off_number(line).1)
  numbers.any(number => number is not none) and not any at in 1..numbers.size {
    numbers[at - 1] is some(above) and numbers[at] is some(below) and below - 1 != above
  }
}

// A line's text, and the number that a gap parts from its end or its start.
fn split_off_number(line: Line) -> (Str, Size?) {
  (before_last, last) = unicode.split_suffix_where(line.body, c => not is_padding(c))
  (text, right_gap) = unicode.split_suffix_where(before_last, is_padding)
  if is_gap(right_gap) and line_number(last) is some(number) { return (text, number) }
  (first, after_first) = line.split_first_word()
  (left_gap, rest) = unicode.split_prefix_where(after_first, is_padding)
  if is_gap(left_gap) and line_number(first) is some(number) { return (rest, number) }
  (line.body, none)
}

fn is_gap(space: Str) -> Bool { space.has('\t') or unicode.display_width(space) > 1 }

fn line_number(word: Str) -> Size? { Size.of(try word.trim_chars(brackets).to_int()) }

// Whether these lines are no part of a paragraph above or below them.
fn stands_apart(lines: [Line], roles: [Role], start: Int, end: Int) -> Bool {
  require roles.size == lines.size, 0 <= start < end <= lines.size

  has_lead_in = lines.get(start - 1) is some(above) and above.body.ends_with(":")
  (has_lead_in or is_edge(lines, roles, start, start - 1)) and is_edge(lines, roles, end - 1, end)
}

// A line with no lower case is a label, such as a speaker's name, a number or a year.
fn is_edge(lines: [Line], roles: [Role], inside: Int, outside: Int) -> Bool {
  require roles.size == lines.size, 0 <= inside < lines.size

  roles.get(outside) is not some(:prose)
    or not prose.has_lower_case(lines[outside].body)
    or lines[outside].indent + 2 <= lines[inside].indent
}

fn is_stanza(stanza: [Line], is_apart: Bool) -> Bool {
  require stanza.size > 0

  last = stanza[stanza.size - 1]
  others = stanza[..stanza.size - 1]
  pauses = others.count(line => prose.ends_clause(line.body))
  if stanza.size >= quatrain { return is_apart or pauses * 2 > others.size }

  // A paragraph's last line is usually short, and a stanza's isn't. A couplet needs a pause too.
  is_even = others.all(line => last.width * 3 >= line.width * 2)
  is_apart and is_even and (stanza.size > 2 or pauses > 0)
}

fn is_ragged(stanza: [Line], margin: Margin, fewest_short: Int = 1) -> Bool {
  var short = 0, full = 0
  for at in 1..stanza.size {
    line = stanza[at - 1]
    next = stanza[at]
    is_greeting = at == 1 and line.body.ends_with(",")
    if not margin.clearly_fits(line, next) {
      full += 1
    } else if prose.runs_on(line.body, next.body) and not is_greeting {
      short += 1
    }
  }

  short >= fewest_short and short * 2 > full
}
