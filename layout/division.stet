// Divides a text into passages. It cuts the text into sections wherever a passage could start, and
// gathers the sections that show a width into groups, each of which becomes a passage.

import ../text/lines { Line }
import ../text/prose
import ./breaks
import ./margins { Fit, Width, explains }
import ./passages { Passage, are_valid, last_line }
import ./roles { Role, can_flow }
import ./survey { Survey }

// Fewer full lines than this often come together by chance.
const full_lines_in_evidence = 3

// The indexes of some lines of the text.
type Section { start: Size, end: Size } where start < end

// The sections from the first to the last were wrapped at one width, and those two show it.
type Group { first: Size, last: Size, fit: Fit } where first <= last

// Returns no passages unless there are at least two.
pub fn find_passages(lines: [Line], roles: [Role]) -> List<Passage> {
  require roles.size == lines.size

  claim result.size != 1
  claim are_valid(result, last_line(lines)) and start_at_edges(result, lines)

  sections = sections_of(lines, roles)
  groups = gather(lines, roles, sections)
  if groups.size < 2 { return [] }

  // A few of a scan's lines can give a poor estimate, which the whole text then corrects.
  if margins.estimate(lines, roles) is some(width)
      and groups.all(group => group.fit.is_explained_by(width)) {
    return []
  }

  List.filled_by(groups.size, index => {
    group = groups[index]
    start = if index == 0 { 0 } else { boundary(lines, roles, sections, groups[index - 1], group) }
    Passage { first_line: sections[start].start + 1, width: group.fit.width }
  })
}

// Each passage but the first starts at an edge.
pub spec fn start_at_edges(passages: [Passage], lines: [Line]) -> Bool {
  every passage in passages {
    passage.first_line == 1 or is_passage_edge(lines, passage.first_line - 1)
  }
}

// The line at this index isn't blank, and follows a blank line or one with another indent.
spec fn is_passage_edge(lines: [Line], at: Int) -> Bool {
  0 < at < lines.size
    and not lines[at].body.is_blank()
    and (lines[at - 1].body.is_blank() or lines[at - 1].indent != lines[at].indent)
}

// The sections follow each other from the top of the text, and meet at edges.
spec fn divide(sections: [Section], lines: [Line]) -> Bool {
  every index, section in sections {
    section.start == (if index == 0 { 0 } else { sections[index - 1].end })
      and (section.end == lines.size or is_passage_edge(lines, section.end))
      and every above in 0..index { sections[above].end <= section.start }
  }
}

// A paragraph is one section, even if its indent changes on the way.
fn sections_of(lines: [Line], roles: [Role]) -> List<Section> {
  require roles.size == lines.size

  claim divide(result, lines)

  stretches = stretches_of(lines)
  var sections = List<Section>(), start = 0
  for index, stretch in stretches {
    invariant divide(sections, lines) and start == (sections.last()?.end else 0)

    if stretches.get(index + 1) is some(next) and is_one_paragraph(lines, roles, stretch, next) {
      continue
    }

    sections.push(Section { start, end: stretch.end })
    start = stretch.end
  }

  sections
}

// Cuts the text at every line where a passage may start.
fn stretches_of(lines: [Line]) -> List<Section> {
  claim divide(result, lines)

  var stretches = List<Section>(), start = 0
  for end in 1..lines.size + 1 {
    invariant divide(stretches, lines) and start == (stretches.last()?.end else 0) and start < end

    if end == lines.size or may_start_passage(lines[end - 1], lines[end]) {
      stretches.push(Section { start, end })
      start = end
    }
  }

  stretches
}

// Blank lines go with the passage before them.
fn may_start_passage(above: Line, line: Line) -> Bool {
  not line.is_blank() and (above.is_blank() or line.indent != above.indent)
}

// Whether the break between two stretches looks like a wrap, as it does after a first-line indent,
// before a hanging one, or where a scan's left margin wanders. A stretch that shows a width by
// itself has to agree, since a sentence can also run on into a quotation or out of one.
fn is_one_paragraph(lines: [Line], roles: [Role], upper: Section, lower: Section) -> Bool {
  require roles.size == lines.size, upper.end == lower.start, lower.end <= lines.size

  (line, next) = (lines[upper.end - 1], lines[lower.start])
  can_flow(roles[upper.end - 1], roles[lower.start])
    and breaks.could_open(line, roles[upper.end - 1], next)
    and (Width.of(max(line.width, next.width)) is some(width) and explains(width, line, next))
    and not [upper, lower].any(stretch => {
      evidence(lines[stretch.start..stretch.end], roles[stretch.start..stretch.end]) is some(fit)
        and not explains(fit.width, line, next)
    })
}

// The groups are in order, and none has counted more breaks than its sections have lines.
spec fn are_in_order(groups: [Group], sections: [Section]) -> Bool {
  every index, group in groups {
    fits_in(group, sections) and (index == 0 or groups[index - 1].last < group.first)
  }
}

spec fn fits_in(group: Group, sections: [Section]) -> Bool {
  group.last < sections.size
    and group.fit.breaks <= sections[group.last].end - sections[group.first].start
}

fn gather(lines: [Line], roles: [Role], sections: [Section]) -> List<Group> {
  require roles.size == lines.size
  proved require divide(sections, lines)

  claim are_in_order(result, sections)

  var groups = List<Group>()
  for index, Section { start, end } in sections {
    fit = evidence(lines[start..end], roles[start..end]) else continue
    var group = Group { first: index, last: index, fit }

    // Growing can move a group's width, so that it then suits the group before it too.
    while groups.last() is some(previous) and previous.fit.shared_with(group.fit) is some(shared) {
      invariant are_in_order(groups, sections) and fits_in(group, sections) and group.last == index
      invariant if groups.last() is some(top) { top.last < group.first }
      decreases groups.size

      group = Group { first: previous.first, last: index, fit: shared }
      _ = groups.pop()
    }

    groups.push(group)
  }

  groups
}

// What these lines say about their width. It's none unless unwrapping them by themselves would take
// out enough breaks in a row, which rules out tables, verse and quoted mail.
fn evidence(lines: [Line], roles: [Role]) -> Fit? {
  require roles.size == lines.size

  claim if result is some(fit) { fit.breaks < lines.size }

  if lines.size <= full_lines_in_evidence { return none }
  width = try margins.estimate(lines, roles)
  alone = Survey.of(lines, roles, [Passage { first_line: 1, width }])
  wraps = breaks.find_wraps(lines, alone.roles, alone.margins)
  if not wraps.split_where(is_wrap => not is_wrap).any(run => run.size >= full_lines_in_evidence) {
    return none
  }

  Fit.of(lines, roles, wraps, width)
}

// The section that starts the later group's passage. Each section between the groups goes with the
// one whose width explains it, or else with the wider. If that would interleave the two passages,
// the boundary suits as many of the explained sections as it can.
fn boundary(
  lines: [Line],
  roles: [Role],
  sections: [Section],
  earlier: Group,
  later: Group,
) -> Size {
  require roles.size == lines.size, earlier.last < later.first < sections.size
  proved require divide(sections, lines)

  claim earlier.last < result <= later.first

  var best = earlier.last + 1, lead = 0
  for index in earlier.last + 1..later.first {
    // The lead is how many more sections would be suited by a boundary here than by the best one.
    Section { start, end } = sections[index]
    if is_explained(lines[start..end], roles[start..end], earlier.fit.width) { lead += 1 }
    if is_explained(lines[start..end], roles[start..end], later.fit.width) { lead -= 1 }
    if lead > 0 or (lead == 0 and earlier.fit.width >= later.fit.width) {
      best = index + 1
      lead = 0
    }
  }

  best
}

// Whether the width explains each of these lines' breaks that's in mid-sentence.
fn is_explained(lines: [Line], roles: [Role], width: Width) -> Bool {
  require roles.size == lines.size

  not any at in 1..lines.size {
    can_flow(roles[at - 1], roles[at])
      and needs_explaining(lines[at - 1], lines[at])
      and not explains(width, lines[at - 1], lines[at])
  }
}

// Whether the break is in mid-sentence, and so says something about the width. A greeting or a
// signature doesn't end with a stop either, but it's short, and a capital follows.
fn needs_explaining(line: Line, next: Line) -> Bool {
  prose.runs_on(line.body, next.body) or margins.seems_wrapped(line, next)
}
