// Prints a text file unwrapped, and lists the hyphens that were only guessed at.

import hardwrap { WordList }
import io

fn main() -> u8 {
  args = Env.args()
  if args.size is not 1 | 2 {
    Log.line("usage: unwrap TEXT_FILE [WORD_LIST_FILE]")
    return 2
  }

  text = io.read_text("{args[0]}")
  listed = if args.get(1) is some(file) { io.read_text("{file}") } else { "" }
  unwrapped = hardwrap.unwrap(text, WordList(listed.lines()))
  for line in unwrapped.text.lines() { Console.print(line) }

  for join in unwrapped.joins {
    if join.kind is :hyphen_kept(:guess) | :hyphen_dropped(:guess) | :hyphen_suspended {
      Log.line("line {join.line}: guessed at a hyphen")
    }
  }

  0
}
