// Follows a word or an address from line to line, for as long as it's split at hyphens.

import ../text/lines { Line }
import ../text/pages

// Whether a line ends in a piece that goes on below, and if so whether that's all that it has.
pub type Ending = no_piece | piece | only_piece

// Returns the indexes of the lines that each one runs over. It goes on past blank lines, page
// numbers and running heads, though no break is taken out there.
pub fn find(lines: [Line], endings: [Ending]) -> List<List<Size>> {
  require endings.size == lines.size

  claim every chain in result {
    chain.size >= 2 and every at in chain { at < lines.size }
  }

  page_marks = pages.find_marks(lines)
  var chains = List<List<Size>>(), chain = List<Size>()
  for at, line in lines {
    if page_marks[at] or line.is_blank() { continue }
    if not chain.is_empty() and endings[at] is not :only_piece {
      chain.push(at)
      chains.push(replace(edit chain, []))
    }

    if endings[at] is not :no_piece { chain.push(at) }
  }

  if chain.size >= 2 { chains.push(chain) }
  chains
}
