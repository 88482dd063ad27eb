// Prints a text file unwrapped, and lists the hyphens that were only guessed at. With
// --passages, it finds the passages, unwraps each at its own width, and lists those too.

import hardwrap { WordList }
import io

fn main() -> u8 {
  finds_passages = Env.args().any(arg => "{arg}" == "--passages")
  args = Env.args().filter(arg => "{arg}" != "--passages")
  if args.size is not 1 | 2 {
    Log.line("usage: unwrap [--passages] TEXT_FILE [WORD_LIST_FILE]")
    return 2
  }

  text = io.read_text("{args[0]}")
  listed = if args.get(1) is some(file) { io.read_text("{file}") } else { "" }
  words = WordList(listed.lines())
  unwrapped = if finds_passages {
    hardwrap.unwrap_finding_passages(text, words)
  } else {
    hardwrap.unwrap(text, words)
  }

  for line in unwrapped.text.lines() { Console.print(line) }

  if finds_passages {
    for passage in unwrapped.passages {
      Log.line("line {passage.first_line}: a passage of width {passage.width}")
    }
  }

  for join in unwrapped.joins {
    if join.kind is :hyphen_kept(:guess) | :hyphen_dropped(:guess) | :hyphen_suspended {
      Log.line("line {join.line}: guessed at a hyphen")
    }
  }

  0
}
