// Says what part each line plays in its text.

import ../text/lines { Line, blocks, form_feed }
import ../text/pages
import ./fences
import ./lists
import ./tables

// A fixed line is never joined to either of its neighbors.
pub type Role = blank | prose | item | fixed

// Whether a line in the first role could have been wrapped onto a line in the second.
pub table can_flow(line: Role, next: Role) -> Bool {
  :prose or :item | :prose => true
  _               | _      => false
}

// No blank line can be joined, and no list item passes for prose.
pub spec fn suit(roles: [Role], lines: [Line]) -> Bool {
  roles.size == lines.size and every at, role in roles { suits(role, lines[at]) }
}

spec fn suits(role: Role, line: Line) -> Bool {
  match role {
    :prose => not line.is_blank() and not lists.starts_item(line)
    :item => not line.is_blank()
    :blank | :fixed => true
  }
}

// Every line that's marked has the fixed role.
pub spec fn are_fixed(roles: [Role], marks: [Bool]) -> Bool {
  roles.size == marks.size and every at, is_marked in marks {
    if is_marked { roles[at] is :fixed }
  }
}

pub fn assign(lines: [Line]) -> List<Role> {
  claim suit(result, lines)
  claim if tables.find_rows(lines) returns rows { are_fixed(result, rows) }
  claim if pages.find_marks(lines) returns marks { are_fixed(result, marks) }
  claim if fences.find_code(lines) returns code { are_fixed(result, code) }

  rows = tables.find_rows(lines)
  page_marks = pages.find_marks(lines)
  code = fences.find_code(lines)
  var has_fields = List<Bool>()
  found = blocks(lines)
  for index, block in found {
    invariant has_fields.size == found[..index].sum(done => done.size)

    // One field by itself is more likely a sentence that has a colon in it.
    has_fields.grow_by(block.size, block.count(lists.starts_field) > 1)
  }

  List.filled_by(lines.size, at => if rows[at] or page_marks[at] or code[at] {
    Role.fixed
  } else {
    role_of(lines[at], has_fields[at])
  })
}

fn role_of(line: Line, has_fields: Bool) -> Role {
  claim suits(result, line)

  if line.is_blank() { return :blank }
  if has_margin_mark(line) or tables.is_rule(line) or line.body.has(form_feed) { return :fixed }
  if lists.starts_item(line) or (has_fields and lists.starts_field(line)) { :item } else { :prose }
}

// Joining a quoted line, a heading or a comment would leave its mark in the middle of a line.
fn has_margin_mark(line: Line) -> Bool {
  mark = line.first_word()
  mark.starts_with(">") or mark == "//" or mark.bytes.all(byte => byte == '#')
}
