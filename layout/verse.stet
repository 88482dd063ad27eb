// Recognizes verse. Its short lines would keep their breaks anyway, so this is for the long ones,
// and for a poem by itself, whose longest line could pass for a margin.

import ../text/lines { Line }
import ../text/prose
import ./breaks
import ./margins { Margin }
import ./roles { Role }
import ./runs { is_run }
import ./stanzas { Kind, couplet, is_capitalized, quatrain }

// Fixes the verse whose lines all start with capitals. This needs no width, so it's done before the
// estimate, to keep such lines out of that.
pub fn fix_capitalized(lines: [Line], edit roles: [Role]) {
  require roles.size == lines.size

  claim only_fixes(old roles, roles)
  claim fixes_stanzas(lines, old roles, roles)

  // The notes come first, since a fixed one sets its stanza off, as a blank line would.
  capitalized = lines.map(is_capitalized)
  fix_notes(lines, capitalized, edit roles)
  fix_stanzas(lines, capitalized, edit roles, couplet)

  // A scan has no blank line at the top or the foot of a page, so a stanza there seems to touch the
  // prose on the other page. So look again, a page at a time, though not for a plain stanza that's
  // short. A note doesn't need its stanza to stand apart, so no page break has hidden one.
  for (start, end) in parted_pages(lines) {
    fix_stanzas(lines[start..end], capitalized[start..end], edit roles[start..end], quatrain)
  }
}

// Fixes each byline or credit that touches four or more capitalized lines.
fn fix_notes(lines: [Line], capitalized: [Bool], edit roles: [Role]) {
  require roles.size == lines.size, capitalized.size == lines.size

  claim only_fixes(old roles, roles)
  claim every at in 0..lines.size {
    if capitalized[at] { roles[at] == (old roles)[at] }
  }

  for (start, end) in runs.find(capitalized) {
    if not stanzas.may_be_annotated(roles[start..end]) { continue }
    if roles.get(start - 1) == :prose and stanzas.is_note(lines, start - 1) {
      roles[start - 1] = :fixed
    }

    if roles.get(end) == :prose and stanzas.is_note(lines, end) { roles[end] = :fixed }
  }
}

// Looks for plain stanzas among the capitalized lines that are prose. The other kinds have lines in
// other roles too, so they're then looked for among all the capitalized lines.
fn fix_stanzas(lines: [Line], capitalized: [Bool], edit roles: [Role], fewest_plain: Int) {
  require roles.size == lines.size, capitalized.size == lines.size
  require couplet <= fewest_plain <= quatrain
  proved require every at, line in lines { capitalized[at] == is_capitalized(line) }

  claim only_fixes(old roles, roles)
  claim fixes_stanzas(lines, old roles, roles)

  spec before = roles
  is_plain = List.filled_by(lines.size, at => roles[at] is :prose and capitalized[at])
  found = runs.find(is_plain)
  prove every first in 0..lines.size {
    every past in first + 4..=lines.size {
      if is_capitalized_block(lines, before, first, past) { is_run(is_plain, first, past) }
    }
  }

  for index, (start, end) in found {
    invariant only_fixes(before, roles)
    invariant every run in found[..index] {
      if run.1 - run.0 >= 4 and is_capitalized_block(lines, before, run.0, run.1) {
        are_fixed_in(roles, run.0, run.1)
      }
    }

    fix_if_stanza(:plain, lines, edit roles, start, end, fewest_plain)
  }

  for (start, end) in runs.find(capitalized) {
    fix_if_stanza(:marked, lines, edit roles, start, end)
    fix_if_stanza(:numbered, lines, edit roles, start, end)
  }
}

fn fix_if_stanza(
  kind: Kind,
  lines: [Line],
  edit roles: [Role],
  start: Size,
  stop: Size,
  fewest_lines: Int = couplet,
) {
  require roles.size == lines.size, start < stop <= lines.size, fewest_lines >= couplet

  // The run's last line may start the next paragraph, but a marked stanza is only taken whole.
  end = if kind is not :marked and stanzas.leads_on(lines, roles, stop - 1) {
    stop - 1
  } else {
    stop
  }

  if end - start >= fewest_lines and stanzas.is_stanza(kind, lines, roles, start, end) {
    roles[start..end].fill(:fixed)
  }
}

// Fixes the verse that shows only by how many of its lines stop short in mid-sentence.
pub fn fix_ragged(lines: [Line], edit roles: [Role], margin: Margin) {
  require roles.size == lines.size

  claim only_fixes(old roles, roles)

  // A line that ends with a colon leads into a poem or a list, and parts it from the prose above.
  candidates =
    List.filled_by(lines.size, at => roles[at] is :prose and not lines[at].body.ends_with(":"))
  for (start, end) in runs.find(candidates) {
    run = lines[start..end]
    if is_ragged(run, margin) { roles[start..end].fill(:fixed) }

    // One short line on a page is more likely a running head, or a stray break in its prose.
    for (first, past) in parted_pages(run) {
      if is_ragged(run[first..past], margin, fewest_short: 2) {
        roles[start + first..start + past].fill(:fixed)
      }
    }
  }
}

fn is_ragged(stanza: [Line], margin: Margin, fewest_short: Int = 1) -> Bool {
  var short = 0, full = 0
  for at in 1..stanza.size {
    line = stanza[at - 1]
    next = stanza[at]
    is_greeting = at == 1 and line.body.ends_with(",")
    if not margin.clearly_fits(line, next) {
      full += 1
    } else if prose.runs_on(line.body, next.body) and not is_greeting {
      short += 1
    }
  }

  short >= fewest_short and short * 2 > full
}

// Cuts the lines at each page break that no sentence runs on over, and returns the start and end of
// each page. Without such a break, there are no pages.
fn parted_pages(lines: [Line]) -> List<(Size, Size)> {
  claim result.all(page => page.0 < page.1 <= lines.size)

  var pages = List<(Size, Size)>(), start = 0
  for at in 1..lines.size {
    if breaks.parts_pages(lines[at - 1], lines[at]) {
      pages.push((start, at))
      start = at
    }
  }

  if start > 0 { pages.push((start, lines.size)) }
  pages
}

pub spec fn only_fixes(before: [Role], after: [Role]) -> Bool {
  after.size == before.size and every at, role in after { role is :fixed or role == before[at] }
}

// Four or more capitalized lines that stand by themselves are always taken for verse.
pub spec fn fixes_stanzas(lines: [Line], before: [Role], after: [Role]) -> Bool {
  every start in 0..lines.size {
    every end in start + 4..=lines.size {
      if is_capitalized_block(lines, before, start, end) { are_fixed_in(after, start, end) }
    }
  }
}

// These lines all start with capitals and have no other role yet, and no prose touches them.
spec fn is_capitalized_block(lines: [Line], roles: [Role], start: Int, end: Int) -> Bool {
  0 <= start < end <= lines.size
    and roles.size == lines.size
    and (start == 0 or roles[start - 1] is not :prose)
    and (end == roles.size or roles[end] is not :prose)
    and every at in start..end { roles[at] is :prose and is_capitalized(lines[at]) }
}

spec fn are_fixed_in(roles: [Role], start: Int, end: Int) -> Bool {
  0 <= start and end <= roles.size and every at in start..end { roles[at] is :fixed }
}
