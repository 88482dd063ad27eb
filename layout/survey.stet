// Works out all that has to be known about a page before any break is judged.

import ../text/lines { Line }
import ../text/pages
import ./fences
import ./margins { Margin }
import ./passages { Passage, are_valid, end_of, has_break }
import ./roles { Role }
import ./tables
import ./verse

// Each break has the margin of its passage, or none if it's inside no passage.
pub data Survey { roles: List<Role>, margins: List<Margin?> }

// The roles that need no width. They come from the whole page, so that a table or a stanza is still
// one if a passage starts in the middle of it.
pub fn first_roles(page: [Line]) -> List<Role> {
  claim roles.suit(result, page)
  claim if tables.find_rows(page) returns rows { roles.are_fixed(result, rows) }
  claim if pages.find_marks(page) returns marks { roles.are_fixed(result, marks) }
  claim if fences.find_code(page) returns code { roles.are_fixed(result, code) }
  claim if roles.assign(page) returns assigned { verse.fixes_stanzas(page, assigned, result) }

  var parts = roles.assign(page)
  verse.fix_capitalized(page, edit parts)
  parts
}

pub fn Survey.of(page: [Line], first: [Role], passages: [Passage]) -> Survey {
  require first.size == page.size, page.size >= 1
  proved require are_valid(passages, page.size)

  claim verse.only_fixes(first, result.roles)
  claim result.margins.size == page.size - 1 and follow(result.margins, passages)

  var parts = copy first, found = List<Margin?>.filled(page.size - 1, none)
  for index, passage in passages {
    start = passage.first_line - 1
    end = end_of(passages, index, page.size)
    margin = margins.measure(page[start..end], first[start..end], passage.width)
    verse.fix_ragged(page[start..end], edit parts[start..end], margin)
    found[start..end - 1].fill(margin)
  }

  Survey { roles: parts, margins: found }
}

// A break only has a margin if it's inside a passage of that width.
spec fn follow(found: [Margin?], passages: [Passage]) -> Bool {
  every at, choice in found {
    if choice is some(margin) {
      any index, passage in passages {
        has_break(passages, index, at + 1) and passage.width == margin.width
      }
    }
  }
}
