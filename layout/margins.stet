// Estimates the width that a text was wrapped at, and says what would have fit in it.

import unicode
import ../text/lines { Line }
import ../text/prose
import ../words/pieces
import ./roles { Role, can_flow }

pub type Width = Int where it >= 1

// Proportional type and edits by hand make full lines differ, by up to this fraction of the width.
const tolerance_divisor = 6

// Text is seldom wrapped outside these widths, so there it takes a clearer sign.
const narrowest_usual = 20
const widest_usual = 132

// A line of this width or more is as good a sign of wrapping as a line can be.
const convincing_width = 72

// The slack is the room that this text's wrapper tends to leave unused. It's 0 for a mail program,
// and a few columns for a scanned book.
pub data Margin { width: Width, slack: Int }

// A break that seems to have been made by wrapping. It's explained by any width from that of its
// line up to just short of its reach.
type Sample { width: Size, reach: Reach }

// A line, a space and a word.
type Reach = Int where 1 <= it <= 1 << 57

// The column where the line would have ended, had the next word been put on it.
fn reach(line: Line, next: Line) -> Reach {
  line.width + 1 + unicode.display_width(next.unbreakable_start())
}

fn tolerance(width: Int) -> Int { width.ceil_div(tolerance_divisor) }

pub fn Margin.clearly_fits(self, line: Line, next: Line) -> Bool {
  claim result == leaves_a_sixth(line, next, @width)

  @width - reach(line, next) >= tolerance(@width)
}

// A space and the next word would have fit on the line, with a sixth of the width to spare.
pub spec fn leaves_a_sixth(line: Line, next: Line, width: Int) -> Bool {
  (width - line.width - 1 - unicode.display_width(next.unbreakable_start())) * 6 >= width
}

pub fn Margin.probably_fits(self, line: Line, next: Line) -> Bool {
  @width - reach(line, next) > @slack
}

// Whether a wrapper at this width would have broken the line. It can't break one long word.
fn overruns(line: Line, width: Width) -> Bool {
  line.width - width > tolerance(width) and not line.is_one_word()
}

// Whether this break could have been made by wrapping at this width.
pub fn explains(width: Width, line: Line, next: Line) -> Bool {
  claim if result { not leaves_a_sixth(line, next, width) }

  not Margin { width, slack: 0 }.clearly_fits(line, next)
    and not overruns(line, width)
    and not overruns(next, width)
}

// Returns none if nothing seems to have been wrapped.
pub fn estimate(lines: [Line], roles: [Role]) -> Width? {
  require roles.size == lines.size

  claim if result is some(width) { width <= 1 << 56 }

  best_width(samples(lines, roles))
}

pub fn measure(lines: [Line], roles: [Role], width: Width) -> Margin {
  require roles.size == lines.size

  claim result.width == width

  Margin { width, slack: slack(samples(lines, roles), width) }
}

fn samples(lines: [Line], roles: [Role]) -> List<Sample> {
  require roles.size == lines.size

  claim result.size <= max(lines.size - 1, 0)

  var found = List<Sample>()
  for index in 1..lines.size {
    line = lines[index - 1]
    next = lines[index]
    if can_flow(roles[index - 1], roles[index]) and seems_wrapped(line, next) {
      found.push(Sample { width: line.width, reach: reach(line, next) })
    }
  }

  found
}

pub fn seems_wrapped(line: Line, next: Line) -> Bool {
  if pieces.could_split(line) and prose.starts_lower(next.body) { return true }
  if line.width < narrowest_usual or line.is_one_word() { return false }
  if prose.ends_sentence(line.body) or overruns(next, reach(line, next)) { return false }
  line.width <= widest_usual or prose.starts_lower(next.body)
}

fn best_width(found: [Sample]) -> Width? {
  widest = try found.map(sample => sample.width).max()
  winner(count_votes(found, widest + 1))
}

// Each sample votes for the widths that explain it, and against those that it overruns. Short lines
// count for less, since they're often addresses, titles or unmarked lists.
fn count_votes(found: [Sample], size: Int) -> List<Int> {
  require size >= 0

  claim are_within(result, found.size)

  var votes = List.filled(size, 0)
  for index, sample in found {
    invariant are_within(votes, index)

    weight = 1 + sample.width.clamp(narrowest_usual, convincing_width) - narrowest_usual
    for width in 0..min(sample.reach, votes.size) {
      if width >= sample.width {
        votes[width] += weight
      } else if sample.width - width > tolerance(width) {
        votes[width] -= weight
      }
    }
  }

  votes
}

// No sample's vote weighs as much as `convincing_width`.
spec fn are_within(votes: [Int], voters: Int) -> Bool {
  every vote in votes {
    -voters * convincing_width <= vote <= voters * convincing_width
  }
}

// The narrowest wins a tie.
fn winner(votes: [Int]) -> Width? { Width.of(try votes.find(try votes.max())) }

// The room left over at all but the loosest twentieth of the wrapped lines.
fn slack(found: [Sample], width: Width) -> Int {
  spares = found.map(sample => width - sample.reach).filter(spare => spare < tolerance(width))
  if spares.is_empty() { 0 } else { max(spares.sorted()[spares.size * 19 / 20], 0) }
}

// What some wrapped paragraphs say about their width. It keeps the votes, so that neighbors can be
// estimated together without going through their lines again.
pub type Fit {
  pub readonly width: Width,
  pub readonly breaks: Size,
  votes: List<Int>,
  longest: Size,  // A width doesn't explain the paragraphs if a line this long overruns it,
  shortest_reach: Reach,  // or if a word that ends here would clearly fit.
  wander: F64,  // The columns by which the lines miss their own paragraph's width, in all.
}
  claim are_within(@votes, @breaks)

// The wraps are the breaks that unwrapping these lines at their estimated width takes out.
pub fn Fit.of(lines: [Line], roles: [Role], wraps: [Bool], width: Width) -> Fit {
  require roles.size == lines.size, wraps.size == lines.size - 1, width <= 1 << 56

  claim result.breaks == wraps.size

  var longest: Int = width, shortest_reach = 1 << 57, wander = 0.0
  for at, is_wrap in wraps {
    if not is_wrap { continue }
    end = least_width(lines[at])
    next_end = reach(lines[at], lines[at + 1])
    longest = max(longest, max(end, least_width(lines[at + 1])))
    shortest_reach = min(shortest_reach, next_end)
    wander += F64(max(0, max(end - width, width - next_end + 1)))
  }

  // No one width gives these lines exactly. Going by their extremes would let one stray line cut a
  // scan in two.
  if shortest_reach <= longest {
    longest = (shortest_reach + longest) / 2
    shortest_reach = longest + 1
  }

  // The votes go on past the width, since a neighbor's lines may be longer.
  votes = count_votes(samples(lines, roles), 2 * width)
  Fit { width, breaks: wraps.size, votes, longest, shortest_reach, wander }
}

// The narrowest width at which a wrapper could have left this line whole.
fn least_width(line: Line) -> Size {
  if line.is_one_word() { 0 } else { line.width }
}

// Returns none unless the width that's estimated for both together explains both. A width midway
// between two real ones doesn't count, since that's not the one that they'd be unwrapped at.
pub fn Fit.shared_with(self, other: Fit) -> Fit? {
  require @breaks + other.breaks <= 1 << 56

  claim if result is some(shared) { shared.breaks == @breaks + other.breaks }

  longest = max(@longest, other.longest)
  shortest_reach = min(@shortest_reach, other.shortest_reach)

  // No width could explain both. Counting a very wide neighbor's votes each time would be slow.
  if longest / 2 > shortest_reach { return none }
  votes = List.filled_by(max(@votes.size, other.votes.size), at => {
    (@votes.get(at) else 0) + (other.votes.get(at) else 0)
  })

  shared = Fit {
    width: try winner(votes),
    breaks: @breaks + other.breaks,
    votes,
    longest,
    shortest_reach,
    wander: @wander + other.wander,
  }

  if shared.is_explained_by(shared.width) { shared } else { none }
}

// Where the right edge wanders, both a paragraph's width and an estimate may be off by as much as
// the average line is.
pub fn Fit.is_explained_by(self, width: Width) -> Bool {
  miss = max(@longest - width, width - @shortest_reach + 1) - tolerance(width)
  F64(miss) <= 2.0 * @wander / F64(@breaks)
}
