// Recognizes code between fences, as Markdown has it.

import ../text/lines { Line }

// Says for each line whether it's one of a pair of fences, or between them.
pub fn find_code(page: [Line]) -> List<Bool> {
  claim result.size == page.size

  var code = List.filled(page.size, false), opening: Size? = none
  for at, line in page {
    if not line.body.starts_with("```") { continue }
    if opening is some(start) {
      code[start..at + 1].fill(true)
      opening = none
    } else {
      opening = at
    }
  }

  code
}
