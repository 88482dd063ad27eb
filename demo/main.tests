import hardwrap
import server/scenarios { CommandResult, run_command, write_file }

const letter: [u8] = embed "letter.txt"

test "the sample letter is unwrapped, and can be restored" {
  text = letter.utf8_lossy()
  found = hardwrap.unwrap(text)
  expect found.width == 50
  expect found.joins.map(join => join.line) == [2, 3, 4, 5, 7, 15]
  expect found.joins.map(join => join.kind).filter(kind => kind is not :spaced)
    == [:hyphen_dropped(:document), :hyphen_kept(:document), :hyphen_dropped(:guess)]

  expect hardwrap.restore(found.text, found.joins) == text
}

test "a guess is listed, unless a word list settles it" with scenarios {
  scenarios.run(main, autostart: false, () => {
    write_file("text.txt", "They all bought shares in the co-\nop last spring.")
    write_file("words.txt", "co-op")
    expect run_command("text.txt") == CommandResult {
      stdout: "They all bought shares in the coop last spring.\n",
      stderr: "line 1: guessed at a hyphen\n",
    }

    expect run_command("text.txt words.txt")
      == CommandResult { stdout: "They all bought shares in the co-op last spring.\n" }
  })
}

test "with no arguments, the usage is printed" with scenarios {
  scenarios.run(main, autostart: false, () => {
    expect run_command("") == CommandResult {
      exit_code: 2,
      stderr: "usage: unwrap [--passages] TEXT_FILE [WORD_LIST_FILE]\n",
    }
  })
}
