// Follows a word or an address from line to line, for as long as it's split at hyphens.

import ../text/lines { Line }
import ../text/pages

// Returns the indexes of the lines that each one runs over. It goes on past blank lines, page
// numbers and running heads, though no break is taken out there. The two tests are given a line's
// index, and say whether it ends in a piece, and whether that piece is all that it has.
pub fn find(
  lines: [Line],
  ends_in_piece: fn(Size) -> Bool,
  is_all_piece: fn(Size) -> Bool,
) -> List<List<Size>> {
  claim every chain in result {
    chain.size >= 2 and every at in chain { at < lines.size }
  }

  page_marks = pages.find_marks(lines)
  var chains = List<List<Size>>(), chain = List<Size>()
  for at, line in lines {
    if page_marks[at] or line.is_blank() { continue }
    goes_on = ends_in_piece(at)
    if not chain.is_empty() and not (goes_on and is_all_piece(at)) {
      chain.push(at)
      chains.push(replace(edit chain, []))
    }

    if goes_on { chain.push(at) }
  }

  if chain.size >= 2 { chains.push(chain) }
  chains
}
