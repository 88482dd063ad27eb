// Recognizes a heading in capitals. A short one keeps its break anyway, so this is for a full one.

import unicode
import ../text/hyphens
import ../text/lines { Line }
import ../text/prose

// Whether this line is a heading above the next, if it's the first of its paragraph.
pub fn could_head(line: Line, next: Line) -> Bool {
  prose.starts_upper(next.body)
    and not prose.has_lower_case(line.body)
    and line.body.char_list().any(unicode.is_upper)
    and hyphens.strip_final_any(line.body) is none
    and prose.has_lower_case(next.body)
}
