// Judges whether a run of capitalized lines is a stanza, and whether a line beside one is its note.

import unicode
import ../text/lines { Line, is_padding }
import ../text/prose
import ./margins
import ./roles { Role }
import ./tables

pub const couplet = 2

// Fewer capitalized lines than this often come together in prose by chance.
pub const quatrain = 4

const brackets = ascii_set("()[]")

pub type Kind =
  | plain  // Every line passes for prose.
  | marked  // Some pass for items, by a verse's number or a speaker's dash, or for separated rows.
  | numbered  // Some pass for a table's rows, by a line number in the margin.

// Whether the capitalized lines from start to end are a stanza of this kind.
pub fn is_stanza(kind: Kind, lines: [Line], roles: [Role], start: Size, end: Size) -> Bool {
  require roles.size == lines.size, start < end <= lines.size

  run = lines[start..end]
  is_apart = stands_apart(lines, roles, start, end)
  match kind {
    :plain => reads_as_verse(run, is_apart)
    :marked => {
      items = roles[start..end].count(role => role is :item)
      is_apart
        and run.size - items >= quatrain - 1
        and (items > 0 or any at in start..end { tables.is_among_separated(lines, at) })
    }
    :numbered => may_be_annotated(roles[start..end])
      and has_line_numbers(run)
      and reads_as_verse(run.map(line => Line { ..line, body: split_off_number(line).0 }), is_apart)
  }
}

fn reads_as_verse(run: [Line], is_apart: Bool) -> Bool {
  require run.size > 0

  last = run[run.size - 1]
  others = run[..run.size - 1]
  pauses = others.count(line => prose.ends_clause(line.body))
  if run.size >= quatrain { return is_apart or pauses * 2 > others.size }

  // A paragraph's last line is usually short, and a stanza's isn't. A couplet needs a pause too.
  is_even = others.all(line => last.width * 3 >= line.width * 2)
  is_apart and is_even and (run.size > couplet or pauses > 0)
}

// Whether the first letter is a capital. In text that is all capitals, that means nothing.
pub fn is_capitalized(line: Line) -> Bool {
  from_first_letter = unicode.split_prefix_where(line.body, c => not unicode.is_letter(c)).1
  prose.starts_upper(from_first_letter) and prose.has_lower_case(line.body)
}

// Whether lines in these roles are enough like a stanza to have notes or line numbers. A list's
// items and a table's rows can be capitalized too, but a quatrain may have one line like an item.
pub fn may_be_annotated(roles: [Role]) -> Bool {
  roles.size >= quatrain
    and roles.has(:prose)
    and roles.count(role => role is :item) <= roles.size / quatrain
}

// Whether this capitalized line is the start of the paragraph that follows.
pub fn leads_on(lines: [Line], roles: [Role], at: Size) -> Bool {
  require roles.size == lines.size, at < lines.size

  roles[at] is :prose
    and roles.get(at + 1) == :prose
    and prose.runs_on(lines[at].body, lines[at + 1].body)
}

// Whether these lines are no part of a paragraph above or below them.
fn stands_apart(lines: [Line], roles: [Role], start: Int, end: Int) -> Bool {
  require roles.size == lines.size, 0 <= start < end <= lines.size

  has_lead_in = lines.get(start - 1) is some(above) and above.body.ends_with(":")
  (has_lead_in or sets_off(lines, roles, start, start - 1)) and sets_off(lines, roles, end - 1, end)
}

// Whether the line outside a stanza sets it off. One with no lower case is a label, such as a
// speaker's name, a number or a year.
fn sets_off(lines: [Line], roles: [Role], inside: Int, outside: Int) -> Bool {
  require roles.size == lines.size, 0 <= inside < lines.size

  roles.get(outside) is not some(:prose)
    or not prose.has_lower_case(lines[outside].body)
    or lines[outside].indent + 2 <= lines[inside].indent
}

// Numbers on neighboring lines are a table's column, unless they count the lines.
fn has_line_numbers(stanza: [Line]) -> Bool {
  numbers = stanza.map(line => split_off_number(line).1)
  numbers.any(number => number is not none) and not any at in 1..numbers.size {
    numbers[at - 1] is some(above) and numbers[at] is some(below) and below - 1 != above
  }
}

// A line's text, and the number that a gap parts from its end or its start.
fn split_off_number(line: Line) -> (Str, Size?) {
  (before_last, last) = unicode.split_suffix_where(line.body, c => not is_padding(c))
  (text, right_gap) = unicode.split_suffix_where(before_last, is_padding)
  if is_gap(right_gap) and line_number(last) is some(number) { return (text, number) }
  (first, after_first) = line.split_first_word()
  (left_gap, rest) = unicode.split_prefix_where(after_first, is_padding)
  if is_gap(left_gap) and line_number(first) is some(number) { return (rest, number) }
  (line.body, none)
}

fn is_gap(space: Str) -> Bool { space.has('\t') or unicode.display_width(space) > 1 }

fn line_number(word: Str) -> Size? { Size.of(try word.trim_chars(brackets).to_int()) }

// A note is a credit or a byline.
pub fn is_note(lines: [Line], at: Size) -> Bool {
  require at < lines.size

  is_credit(lines[at]) or is_byline(lines, at)
}

fn is_credit(line: Line) -> Bool {
  text = line.body.trim_suffix(".")
  (text.starts_with("(") and text.ends_with(")")) or (text.starts_with("[") and text.ends_with("]"))
}

// A line of prose can start with "by" too, and a novel's speeches are capitalized lines. But such a
// line is wrapped from the one above, and finishes its sentence or carries it on.
fn is_byline(lines: [Line], at: Size) -> Bool {
  require at < lines.size

  line = lines[at]
  if line.first_word() != "by" { return false }
  is_wrapped_onto = lines.get(at - 1) is some(above) and margins.seems_wrapped(above, line)
  runs_on = lines.get(at + 1) is some(below) and prose.runs_on(line.body, below.body)
  not (is_wrapped_onto and (prose.ends_sentence(line.body) or runs_on))
}
