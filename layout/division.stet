// Divides a page into passages. It cuts the page into sections wherever a passage could start, and
// gathers the sections that show a width into groups, each of which becomes a passage.

import ../text/lines { Line }
import ./breaks
import ./margins { Fit }
import ./passages { Passage }
import ./roles { Role }
import ./survey { Survey }

// Fewer full lines than this often come together by chance.
const full_lines_in_evidence = 3

// The indexes of some lines of the page.
type Section { start: Size, end: Size } where start < end

// The sections from the first to the last were wrapped at one width, and those two show it.
type Group { first: Size, last: Size, fit: Fit } where first <= last

// Returns no passages if nothing on the page is evidence of a width.
pub fn find_passages(page: [Line], roles: [Role]) -> List<Passage> {
  require roles.size == page.size

  sections = sections_of(page)
  groups = gather(page, roles, sections)
  List.filled_by(groups.size, index => {
    group = groups[index]
    first_line = if index == 0 { 1 } else { sections[boundary(groups[index - 1], group)].start + 1 }
    Passage { first_line, width: group.fit.width }
  })
}

// Blank lines go with the section before them.
fn sections_of(page: [Line]) -> List<Section> {
  var sections = List<Section>(), start = 0
  for end in 1..page.size + 1 {
    if end == page.size or may_start_passage(page[end - 1], page[end]) {
      sections.push(Section { start, end })
      start = end
    }
  }

  sections
}

fn may_start_passage(above: Line, line: Line) -> Bool { above.is_blank() and not line.is_blank() }

fn gather(page: [Line], roles: [Role], sections: [Section]) -> List<Group> {
  var groups = List<Group>()
  for index, Section { start, end } in sections {
    fit = evidence(page[start..end], roles[start..end]) else continue
    var group = Group { first: index, last: index, fit }

    // Growing can move a group's width, so that it then suits the group before it too.
    while groups.last() is some(previous) and previous.fit.shared_with(group.fit) is some(shared) {
      decreases groups.size

      group = Group { first: previous.first, last: index, fit: shared }
      _ = groups.pop()
    }

    groups.push(group)
  }

  groups
}

// What these lines say about their width. It's none unless unwrapping them by themselves would take
// out enough breaks in a row, which rules out tables, verse and quoted mail.
fn evidence(lines: [Line], roles: [Role]) -> Fit? {
  require roles.size == lines.size

  if lines.size <= full_lines_in_evidence { return none }
  width = try margins.estimate(lines, roles)
  alone = Survey.of(lines, roles, [Passage { first_line: 1, width }])
  wraps = breaks.find_wraps(lines, alone.roles, alone.margins)
  if not wraps.split_where(is_wrap => not is_wrap).any(run => run.size >= full_lines_in_evidence) {
    return none
  }

  Fit.of(lines, roles, wraps, width)
}

// The section that starts the later group's passage. The ones between the groups go with the wider.
fn boundary(earlier: Group, later: Group) -> Size {
  if earlier.fit.width >= later.fit.width { later.first } else { earlier.last + 1 }
}
