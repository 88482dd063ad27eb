// Works out all that has to be known about a page before any break is judged.

import ../text/lines { Line }
import ./margins { Margin, Width }
import ./roles { Role }
import ./tables
import ./verse

pub data Survey { roles: List<Role>, margin: Margin }

// Returns none if no width is given and nothing seems to have been wrapped.
pub fn Survey.of(page: [Line], width: Width?) -> Survey? {
  claim if result is some(survey) { roles.suit(survey.roles, page) }
  claim if result is some(survey) and tables.find_rows(page) returns rows {
    roles.are_fixed(survey.roles, rows)
  }

  claim if result is some(survey) and roles.assign(page) returns first_roles {
    verse.fixes_stanzas(page, first_roles, survey.roles)
  }

  claim if width is some(columns) { result is some(survey) and survey.margin.width == columns }

  var parts = roles.assign(page)
  verse.fix_capitalized(page, edit parts)
  verse.fix_marked(page, edit parts)
  margin = try margins.measure(page, parts, width)
  verse.fix_ragged(page, edit parts, margin)
  Survey { roles: parts, margin }
}
