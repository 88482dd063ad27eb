// The terms in which hardwrap.stet makes its claims about a record of joins. Only proofs use them.
// A join's `line` counts from 1, so it's between `lines[join.line - 1]` and `lines[join.line]`.

import ./layout/lists
import ./layout/margins
import ./layout/passages { Passage, has_break }
import ./text/joins { Join, removes_feed_only_before }
import ./text/lines { Line }
import ./text/prose
import ./words/clues { Clues }
import ./words/seams

pub spec fn remove_only_breaks(joins: [Join]) -> Bool {
  every join in joins { join.removes_only_a_break() }
}

// A form feed is only taken out at a page break, and only if a sentence runs on over that.
pub spec fn spare_form_feeds(joins: [Join], lines: [Line]) -> Bool {
  every join in joins {
    is_between(join, lines.size)
      and removes_feed_only_before(join, lines[join.line])
      and if lines[join.line].starts_page {
        prose.runs_on(lines[join.line - 1].body, lines[join.line].body)
      }
  }
}

// Each join is inside one passage, and isn't a break that has to stay at that passage's width.
pub spec fn spare_kept_breaks(joins: [Join], lines: [Line], passages: [Passage]) -> Bool {
  every join in joins {
    is_between(join, lines.size) and any index, passage in passages {
      has_break(passages, index, join.line)
        and not must_keep(lines[join.line - 1], lines[join.line], passage.width)
    }
  }
}

// A break stays if a blank line or a list item follows, or if the next word would clearly have fit.
spec fn must_keep(line: Line, next: Line, width: Int) -> Bool {
  line.body.is_blank()
    or next.body.is_blank()
    or lists.plainly_starts_item(next.body)
    or lists.starts_item(next)
    or margins.leaves_a_sixth(line, next, width)
}

// Each line whose index passes the test is joined on neither side.
pub spec fn leave_alone(joins: [Join], is_apart: fn(Int) -> Bool) -> Bool {
  every join in joins { not is_apart(join.line - 1) and not is_apart(join.line) }
}

// Words are only run together at a hyphen or a dash, or in Chinese or Japanese. An address loses no
// hyphen but a soft one.
pub spec fn have_allowed_kinds(joins: [Join], lines: [Line], clues: Clues) -> Bool {
  every join in joins {
    is_between(join, lines.size)
      and seams.is_allowed(
        join.kind,
        lines[join.line - 1],
        lines[join.line],
        clues.after(join.line - 1),
      )
  }
}

// A split word is spelled as the rest of the document spells that whole word.
pub spec fn follow_spellings(joins: [Join], lines: [Line], clues: Clues) -> Bool {
  every join in joins {
    is_between(join, lines.size)
      and seams.follows_spelling(
        join.kind,
        lines[join.line - 1],
        lines[join.line],
        clues.after(join.line - 1),
      )
  }
}

spec fn is_between(join: Join, line_count: Int) -> Bool { 1 <= join.line < line_count }
