// Makes joins and undoes them. This is the only code that changes the text, so whatever the
// heuristics decide, the worst that they can do is to join the wrong lines.

import ./hyphens { is_removable, removable_size }
import ./lines { Line, are_lines_of, have_page_breaks_marked, is_break_at }

// A suspended hyphen, as in "pre- and post-war", is always a guess.
pub type JoinKind =
  | spaced
  | closed_up
  | hyphen_kept(Evidence)
  | hyphen_dropped(Evidence)
  | hyphen_suspended

// The other kinds put nothing in the break's place.
fn JoinKind.adds_space(self) -> Bool { self is :spaced | :hyphen_suspended }

// What decided whether a hyphen was real. Its :form decides if it's soft, non-breaking or repeated,
// or isn't between two letters of a script that's hyphenated, or is in an address, or is beside a
// part with digits that can't be a footnote's number.
pub type Evidence = form | document | word_list | guess

// One line break that was taken out.
pub data Join {
  line: Int,      // The line of the original that the break ended, counting from 1.
  at: Size,       // The byte offset of the join in the unwrapped text.
  removed: Text,  // What the original had there.
  kind: JoinKind,
}

// The join at this index doesn't match the text that it was given with.
pub data BadJoin { index: Int }

BadJoin is Shown {
  fn text(self) -> Text { "join {@index} doesn't match the text" }
}

// Joins each line to the next as the plan says. Where it says none, the break is kept.
// allow(slow-guard): this goes through the lines anyway.
pub fn apply(text: Str, lines: [Line], plan: [JoinKind?]) -> (Text, List<Join>) {
  require plan.size == lines.size - 1
  require lines.all(line => text.slice(line.start, line.end()) == line.body)
  proved require are_lines_of(text, lines)

  claim matches(result.0, result.1) and restored(result.0, result.1) == text
  claim every join in result.1 { join.removes_only_a_break() }
  claim every join in result.1 {
    plan.get(join.line - 1) is some(some(kind)) and kind == join.kind
  }

  claim are_where_they_say(result.1, lines)
  claim if have_page_breaks_marked(text, lines) {
    every join in result.1 { removes_feed_only_before(join, lines[join.line]) }
  }

  var joined = "", joins = List<Join>(), copied = 0
  for index, choice in plan {
    // What has been written so far restores to what has been read.
    invariant matches(joined, joins) and restored(joined, joins) == text.bytes[..copied]
    invariant if joins.last() is some(last) {
      joined.size == last.end() and copied == lines[last.line].start
    } else {
      joined.size == 0 and copied == 0
    }

    kind = choice else continue
    line = lines[index]
    cut = line.end() - if kind is :hyphen_dropped(_) { removable_size(line.body) } else { 0 }
    resume = lines[index + 1].start
    joined.add(text[copied..cut])
    prove matches(joined, joins) and restored(joined, joins) == text.bytes[..cut]
    join = Join { line: index + 1, at: joined.size, removed: text[cut..resume], kind }
    prove join.removes_only_a_break()
    joins.push(join)
    if kind.adds_space() { joined.push(' ') }
    copied = resume
  }

  joined.add(text[copied..])
  (joined, joins)
}

pub fn undo(joined: Str, joins: [Join]) -> Text fails BadJoin {
  claim if matches(joined, joins) { succeeds and result == restored(joined, joins) }

  var original = "", copied = 0
  for index, join in joins {
    if join.at < copied or not joined.is_boundary(join.at) { fail BadJoin { index } }
    if join.kind.adds_space() and joined.get(join.at) != ' ' { fail BadJoin { index } }
    original.add(joined[copied..join.at])
    original.add(join.removed)
    copied = if join.kind.adds_space() { join.at + 1 } else { join.at }
  }

  original.add(joined[copied..])
  original
}

// The offset in the unwrapped text just past what the join put there.
spec fn Join.end(self) -> Int {
  if @kind.adds_space() { @at + 1 } else { @at }
}

// A join takes out whitespace that has a line ending in it, and before that at most one hyphen,
// which it reports. The longest hyphen has three bytes.
pub spec fn Join.removes_only_a_break(self) -> Bool {
  is_break_at(@removed, 0, @removed.size)
    or (@kind is :hyphen_dropped(_) and any size in 1..=3 {
      is_break_at(@removed, size, @removed.size) and is_removable(@removed.bytes[..size])
    })
}

// A join takes out a form feed only if it's right after the line ending, and starts a page.
pub spec fn removes_feed_only_before(join: Join, next: Line) -> Bool {
  every at, byte in join.removed.bytes {
    if byte == 12 {
      next.starts_page and join.removed.get(at - 1) is some('\r' | '\n')
    }
  }
}

// Each join replaced the break after the line that it names, and that line's hyphen just if it says
// so. Without this, a claim about a join's `line` would say nothing about the text.
pub spec fn are_where_they_say(joins: [Join], lines: [Line]) -> Bool {
  (every join in joins { 1 <= join.line < lines.size }) and every index, join in joins {
    line = lines[join.line - 1]
    dropped = if join.kind is :hyphen_dropped(_) { removable_size(line.body) } else { 0 }
    cut = line.start + line.body.size - dropped

    // This is how far the joins before this one have moved the text.
    shift = if index == 0 { 0 } else { lines[joins[index - 1].line].start - joins[index - 1].end() }
    join.at == cut - shift and join.removed.size == lines[join.line].start - cut
  }
}

// The joins are in order and between characters, and their spaces are there.
pub spec fn matches(joined: [u8], joins: [Join]) -> Bool {
  every index, join in joins {
    join.end() <= joined.size
      and joined.is_boundary(join.at)
      and (not join.kind.adds_space() or joined[join.at] == ' ')
      and (index == 0 or joins[index - 1].end() <= join.at)
  }
}

// The text with each join replaced by what it removed.
pub spec fn restored(joined: [u8], joins: [Join]) -> [u8] {
  last = joins.last() else return joined
  if last.end() > joined.size { return joined }
  restored(joined[..last.at], joins[..joins.size - 1]) + last.removed.bytes + joined[last.end()..]
}
