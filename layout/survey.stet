// Works out all that has to be known about a text before any break is judged.

import ../text/lines { Line }
import ../text/pages
import ./fences
import ./margins { Margin }
import ./passages { Passage, are_valid, end_of, has_break }
import ./roles { Role, are_fixed, assign, suit }
import ./tables
import ./verse

// Each break has the margin of its passage, or none if it's inside no passage.
pub data Survey { roles: List<Role>, margins: List<Margin?> }

// The roles that need no width. They come from the whole text, so that a table or a stanza is still
// one if a passage starts in the middle of it.
pub fn find_roles(lines: [Line]) -> List<Role> {
  claim suit(result, lines)
  claim if tables.find_rows(lines) returns rows { are_fixed(result, rows) }
  claim if pages.find_marks(lines) returns marks { are_fixed(result, marks) }
  claim if fences.find_code(lines) returns code { are_fixed(result, code) }

  // This is the row "Stanzas" in README.md.
  claim if assign(lines) returns assigned { verse.fixes_stanzas(lines, assigned, result) }

  var roles = assign(lines)
  verse.fix_capitalized(lines, edit roles)
  roles
}

// Adds what needs a width to the roles that `find_roles` gave.
pub fn Survey.of(lines: [Line], roles: [Role], passages: [Passage]) -> Survey {
  require roles.size == lines.size, lines.size >= 1
  proved require are_valid(passages, lines.size)

  claim verse.only_fixes(roles, result.roles)
  claim result.margins.size == lines.size - 1 and follow(result.margins, passages)

  var survey = Survey { roles: copy roles, margins: List.filled(lines.size - 1, none) }
  for index, passage in passages {
    start = passage.first_line - 1
    end = end_of(passages, index, lines.size)
    margin = margins.measure(lines[start..end], roles[start..end], passage.width)
    verse.fix_ragged(lines[start..end], edit survey.roles[start..end], margin)
    survey.margins[start..end - 1].fill(margin)
  }

  survey
}

// A break only has a margin if it's inside a passage of that width.
spec fn follow(found: [Margin?], passages: [Passage]) -> Bool {
  every at, choice in found {
    if choice is some(margin) {
      any index, passage in passages {
        has_break(passages, index, at + 1) and passage.width == margin.width
      }
    }
  }
}
