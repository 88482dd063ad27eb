// Decides which line breaks were made by wrapping, and which by the author.

import ../text/hyphens
import ../text/lines { Line }
import ../text/prose
import ./headings
import ./indents
import ./margins { Margin, explains, leaves_a_sixth }
import ./roles { Role, can_flow }

// Where a line stands in its paragraph.
type Place =
  | first_line
  | later_line
  | top_of_page  // It's a later line, but the page break above it stays.
  | first_item   // The first item since a blank line may only start a numbered paragraph,
  | later_item   // but a later one is surely in a list.

// Says for each break whether it was made by wrapping. One that has no margin wasn't.
pub fn find_wraps(lines: [Line], roles: [Role], margins: [Margin?]) -> List<Bool> {
  require roles.size == lines.size, margins.size == lines.size - 1

  claim result.size == lines.size - 1 and are_possible(result, lines, roles, margins)

  forced = List.filled_by(margins.size, at => {
    can_flow(roles[at], roles[at + 1])
      and (margins[at] is some(margin) and was_forced(lines[at], lines[at + 1], margin))
  })

  partings = indents.find_partings(lines, roles, forced)
  var wraps = List<Bool>(), items = 0
  for index in 0..lines.size - 1 {
    line = lines[index]
    next = lines[index + 1]
    if line.is_blank() { items = 0 }
    if roles[index] is :item { items += 1 }
    is_new_page = index > 0 and parts_pages(lines[index - 1], line)
    place = place_of(roles[index], items > 1, wraps.last() == true, is_new_page)
    wraps.push(
      forced[index]
        and not partings[index]
        and not is_heading(line, next, place)
        and indent_continues(line, next, place)
    )
  }

  wraps
}

// Says for each break whether to take it out. A page break may stay even if it's a wrap, but it
// still counts as one for its passage's width, and for the place of the line after it.
pub fn find_joins(lines: [Line], roles: [Role], margins: [Margin?]) -> List<Bool> {
  require roles.size == lines.size, margins.size == lines.size - 1

  claim result.size == lines.size - 1 and are_possible(result, lines, roles, margins)
  claim every at, is_joined in result {
    if is_joined and lines[at + 1].starts_page { prose.runs_on(lines[at].body, lines[at + 1].body) }
  }

  wraps = find_wraps(lines, roles, margins)
  List.filled_by(wraps.size, at => wraps[at] and not parts_pages(lines[at], lines[at + 1]))
}

// Whether there's a page break between these lines that no sentence runs on over.
pub fn parts_pages(line: Line, next: Line) -> Bool {
  next.starts_page and not prose.runs_on(line.body, next.body)
}

// Each wrap is between lines that can flow together, where the next word wouldn't clearly have fit.
pub spec fn are_possible(wraps: [Bool], lines: [Line], roles: [Role], margins: [Margin?]) -> Bool {
  wraps.size <= margins.size < lines.size
    and roles.size == lines.size
    and every at, is_wrap in wraps {
      if is_wrap {
        can_flow(roles[at], roles[at + 1])
          and margins[at] is some(margin)
          and not leaves_a_sixth(lines[at], lines[at + 1], margin.width)
      }
    }
}

table place_of(role: Role, is_in_list: Bool, follows_wrap: Bool, is_new_page: Bool) -> Place {
  :item | true  | _     | _     => :later_item
  :item | false | _     | _     => :first_item
  _     | _     | false | _     => :first_line
  _     | _     | true  | true  => :top_of_page
  _     | _     | true  | false => :later_line
}

// In every other place, a line starts a paragraph of the unwrapped text.
fn is_heading(line: Line, next: Line, place: Place) -> Bool {
  place is not :later_line and headings.could_head(line, next)
}

fn was_forced(line: Line, next: Line, margin: Margin) -> Bool {
  if not explains(margin.width, line, next) { return false }

  // Long words by themselves, one under another, are a list of links or an encoded attachment.
  if is_one_long_word(line, margin) and is_one_long_word(next, margin) { return false }

  // Between two sentences, it takes less room to suggest that the author ended a paragraph.
  not (is_between_sentences(line, next) and margin.probably_fits(line, next))
}

fn is_one_long_word(line: Line, margin: Margin) -> Bool {
  line.is_one_word()
    and hyphens.removable_size(line.body) == 0
    and line.width - line.indent > margin.width / 2
}

fn is_between_sentences(line: Line, next: Line) -> Bool {
  prose.ends_sentence(line.body) and not prose.starts_lower(next.body)
}

// Whether the next line's indent would suit a paragraph or an item that started with this line.
pub fn could_open(line: Line, role: Role, next: Line) -> Bool {
  indent_continues(line, next, place_of(role, false, false, false))
}

// Whether the next line is indented as the rest of this line's paragraph would be.
fn indent_continues(line: Line, next: Line, place: Place) -> Bool {
  // A scan's margin wanders, so a sentence that plainly runs on outweighs any indent.
  if prose.runs_on(line.body, next.body) { return true }

  match place {
    :first_line => next.indent <= line.indent
    :later_line | :top_of_page => next.indent == line.indent
    :first_item => true
    :later_item => next.indent > line.indent
  }
}
