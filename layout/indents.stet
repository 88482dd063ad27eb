// Finds the paragraphs that only a first-line indent parts from a full line above. Throughout,
// `forced` says for each break whether wrapping could have made it, indents aside.

import ../text/hyphens
import ../text/lines { Line }
import ../text/prose
import ./headings
import ./roles { Role }

// Says for each break whether it's before a first-line indent that starts a new paragraph.
pub fn find_partings(lines: [Line], roles: [Role], forced: [Bool]) -> List<Bool> {
  require roles.size == lines.size, forced.size == lines.size - 1

  claim result.size == forced.size

  indents = first_line_indents(lines, forced)
  var partings = List.filled(forced.size, false), first = 0
  for last, line in lines {
    // Each run of full lines at one indent is judged together.
    if forced.get(last) == true and lines[last + 1].indent == line.indent { continue }
    if indents.has(line.indent) and not is_led_into(lines, forced, first) {
      stays_together = is_quotation(lines[first..last + 1]) or hangs_from_item(lines, roles, first)
      for at in max(first, 1)..last + 1 {
        partings[at - 1] = prose.ends_sentence(lines[at - 1].body)
          and (not stays_together or wraps_outward(lines, forced, at))
      }
    }

    first = last + 1
  }

  partings
}

// The indents that part the text's paragraphs. Between the same two blank lines, such an indent
// both starts a wrapped paragraph and follows a finished sentence.
fn first_line_indents(lines: [Line], forced: [Bool]) -> Set<Int> {
  require forced.size == lines.size - 1

  var found = Set<Int>(), opening = Set<Int>(), following = Set<Int>()
  for at, line in lines {
    if line.is_blank() {
      opening = Set()
      following = Set()
    } else if line.indent > 0 {
      if wraps_outward(lines, forced, at) and not continues_sentence(lines, forced, at) {
        opening.add(line.indent)
      }

      if at > 0 and prose.ends_sentence(lines[at - 1].body) { following.add(line.indent) }
      if opening.has(line.indent) and following.has(line.indent) { found.add(line.indent) }
    }
  }

  found
}

// Whether this line's sentence goes on at less of an indent, as a paragraph's first does.
fn wraps_outward(lines: [Line], forced: [Bool], at: Size) -> Bool {
  require forced.size == lines.size - 1

  forced.get(at) == true
    and lines[at + 1].indent < lines[at].indent
    and not prose.ends_sentence(lines[at].body)
}

fn continues_sentence(lines: [Line], forced: [Bool], at: Size) -> Bool {
  require forced.size == lines.size - 1

  forced.get(at - 1) == true and leaves_sentence_open(lines[at - 1], lines[at])
}

// Whether this line has its indent in the middle of a paragraph, as where a scan's margin wanders.
// A capital that's further in than the line above is more likely a speech, as after "he said,".
fn is_led_into(lines: [Line], forced: [Bool], at: Size) -> Bool {
  require forced.size == lines.size - 1

  continues_sentence(lines, forced, at)
    and (prose.starts_lower(lines[at].body) or lines[at - 1].indent > lines[at].indent)
}

// Paragraphs of one line each would have no break in mid-sentence.
fn is_quotation(run: [Line]) -> Bool {
  any at in 1..run.size { leaves_sentence_open(run[at - 1], run[at]) }
}

fn hangs_from_item(lines: [Line], roles: [Role], at: Size) -> Bool {
  require roles.size == lines.size, at < lines.size

  roles.get(at - 1) == :item and lines[at - 1].indent < lines[at].indent and roles[at] is :prose
}

// A speech that breaks off at a dash doesn't count, though it's no finished sentence either.
fn leaves_sentence_open(line: Line, next: Line) -> Bool {
  if headings.could_head(line, next) { return false }
  stem = hyphens.strip_final_removable(line.body) else line.body
  prose.runs_on(line.body, next.body)
    or (prose.last_base_char(stem) is some(c) and (prose.is_letter_or_digit(c) or c == ','))
}
