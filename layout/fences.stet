// Recognizes code between fences, as Markdown has it.

import ../text/lines { Line }

// Says for each line whether it's one of a pair of fences, or between them.
pub fn find_code(lines: [Line]) -> List<Bool> {
  claim result.size == lines.size
  claim every at, is_code in result { is_code == is_in_pair(lines, at) }

  var code = List.filled(lines.size, false), opening: Size? = none
  for at, line in lines {
    invariant (opening is not none) == (count_fences(lines[..at]) % 2 == 1)
    invariant if opening is some(start) {
      start < at
        and count_fences(lines[..start]) == count_fences(lines[..at]) - 1
        and count_fences(lines[..start + 1]) == count_fences(lines[..at])
    }

    invariant every other, is_code in code {
      is_code == (other < at and is_in_pair(lines[..at], other))
    }

    if not line.body.starts_with("```") { continue }
    if opening is some(start) {
      code[start..at + 1].fill(true)
      opening = none
    } else {
      opening = at
    }
  }

  code
}

// On one side of this line or the other, an odd number of fences are above, and more are below.
pub spec fn is_in_pair(lines: [Line], at: Int) -> Bool {
  0 <= at < lines.size and (is_open(lines, at) or is_open(lines, at + 1))
}

spec fn is_open(lines: [Line], above: Int) -> Bool {
  0 <= above <= lines.size
    and count_fences(lines[..above]) % 2 == 1
    and count_fences(lines[..above]) < count_fences(lines)
}

spec fn count_fences(lines: [Line]) -> Int { lines.count(line => line.body.starts_with("```")) }
