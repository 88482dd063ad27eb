// Recognizes code between fences, as Markdown has it.

import ../text/lines { Line }

// Says for each line whether it's one of a pair of fences, or between them.
pub fn find_code(page: [Line]) -> List<Bool> {
  claim result.size == page.size
  claim every at, is_code in result { is_code == is_in_pair(page, at) }

  var code = List.filled(page.size, false), opening: Size? = none
  for at, line in page {
    invariant (opening is not none) == (count_fences(page[..at]) % 2 == 1)
    invariant if opening is some(start) {
      start < at
        and count_fences(page[..start]) == count_fences(page[..at]) - 1
        and count_fences(page[..start + 1]) == count_fences(page[..at])
    }

    invariant every other, is_code in code {
      is_code == (other < at and is_in_pair(page[..at], other))
    }

    if not line.body.starts_with("```") { continue }
    if opening is some(start) {
      code[start..at + 1].fill(true)
      opening = none
    } else {
      opening = at
    }
  }

  code
}

// On one side of this line or the other, an odd number of fences are above, and more are below.
pub spec fn is_in_pair(page: [Line], at: Int) -> Bool {
  0 <= at < page.size and (is_open(page, at) or is_open(page, at + 1))
}

spec fn is_open(page: [Line], above: Int) -> Bool {
  0 <= above <= page.size
    and count_fences(page[..above]) % 2 == 1
    and count_fences(page[..above]) < count_fences(page)
}

spec fn count_fences(lines: [Line]) -> Int { lines.count(line => line.body.starts_with("```")) }
