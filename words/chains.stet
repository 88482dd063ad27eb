// Follows a word or an address from line to line, for as long as it's split at hyphens.

import ../text/lines { Line }
import ../text/pages

// Returns the indexes of the lines that each one runs over. It goes on past blank lines, page
// numbers and running heads, though no break is taken out there.
pub fn find(
  page: [Line],
  ends_in_piece: fn(Line) -> Bool,
  is_one_piece: fn(Line) -> Bool,
) -> List<List<Size>> {
  claim every chain in result {
    chain.size >= 2 and every at in chain { at < page.size }
  }

  page_marks = pages.find_marks(page)
  var chains = List<List<Size>>(), chain = List<Size>()
  for at, line in page {
    if page_marks[at] or line.is_blank() { continue }
    goes_on = ends_in_piece(line)
    if not chain.is_empty() and not (goes_on and is_one_piece(line)) {
      chain.push(at)
      chains.push(replace(edit chain, []))
    }

    if goes_on { chain.push(at) }
  }

  if chain.size >= 2 { chains.push(chain) }
  chains
}
