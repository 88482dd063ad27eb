// Recognizes the links and mail addresses that are split at hyphens.

import ../text/hyphens
import ../text/lines { Line }
import ./chains { Ending }

// The index of each line that ends in a hyphen inside an address. What shows that it's one may be
// on any of the lines that it runs over.
pub fn find_splits(lines: [Line]) -> Set<Int> {
  var splits = Set<Int>()
  for chain in chains.find(lines, lines.map(ending_of)) {
    pieces = List.filled_by(chain.size, index => {
      if index == 0 { lines[chain[index]].last_word() } else { lines[chain[index]].first_word() }
    })

    if not is_address(pieces.join("")) { continue }
    for at in chain[..chain.size - 1] { splits.add(at) }
  }

  splits
}

fn ending_of(line: Line) -> Ending {
  if hyphens.strip_final_any(line.body) is none { return :no_piece }
  if line.last_word().size == line.body.size { :only_piece } else { :piece }
}

fn is_address(word: Str) -> Bool {
  word.contains("://") or word.contains("www.") or word.has('@') or starts_with_host(word)
}

// Such as "example.org/" or "example.org:80/". Without the slash, it may be a split name.
fn starts_with_host(word: Str) -> Bool {
  (host, path) = word.cut('/')
  last_label = host.cut_last('.').1 else return false
  domain = last_label.cut(':').0
  path is not none and domain.size >= 2 and domain.bytes.all(byte => byte is 'a'..='z')
}
