// Makes joins and undoes them. This is the only code that changes the text, so whatever the
// heuristics decide, the worst that they can do is to join the wrong lines.

import ./lines { Line }

// Only :spaced puts anything in the break's place, which is one space.
pub type JoinKind = spaced | closed_up | hyphen_kept(Evidence) | hyphen_dropped(Evidence)

// What decided whether a hyphen was real. Its :form decides if it's a soft hyphen, or isn't between
// two letters, or is in an address.
pub type Evidence = form | document | word_list | guess

// One line break that was taken out.
pub data Join {
  line: Int,      // The line of the original that the break ended, counting from 1.
  at: Size,       // The byte offset of the join in the unwrapped text.
  removed: Text,  // What the original had there.
  kind: JoinKind,
}

// The join at this index doesn't match the text that it was given with.
pub data BadJoin { index: Int }

BadJoin is Shown {
  fn text(self) -> Text { "join {@index} doesn't match the text" }
}

// Joins each line to the next as the plan says. Where it says none, the break is kept.
pub fn apply(text: Str, lines: [Line], plan: [JoinKind?]) -> (Text, List<Join>) {
  require plan.size == lines.size - 1

  var joined = "", joins = List<Join>(), copied = 0
  for index, choice in plan {
    kind = choice else continue
    line = lines[index]
    cut = if kind is :hyphen_dropped(_) { line.end() - line.hyphen_size() } else { line.end() }
    resume = lines[index + 1].start
    joined.add(text[copied..cut])
    joins.push(Join { line: index + 1, at: joined.size, removed: text[cut..resume], kind })
    if kind is :spaced { joined.push(' ') }
    copied = resume
  }

  joined.add(text[copied..])
  (joined, joins)
}

pub fn undo(joined: Str, joins: [Join]) -> Text fails BadJoin {
  var original = "", copied = 0
  for index, join in joins {
    if join.at < copied or not joined.is_boundary(join.at) { fail BadJoin { index } }
    if join.kind is :spaced and joined.get(join.at) != ' ' { fail BadJoin { index } }
    original.add(joined[copied..join.at])
    original.add(join.removed)
    copied = if join.kind is :spaced { join.at + 1 } else { join.at }
  }

  original.add(joined[copied..])
  original
}
