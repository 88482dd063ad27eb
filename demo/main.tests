import hardwrap

const letter: [u8] = embed "letter.txt"

test "the sample letter is unwrapped, and can be restored" {
  text = letter.utf8_lossy()
  found = hardwrap.unwrap(text)
  expect found.width == 50
  expect found.joins.map(join => join.line) == [2, 3, 4, 5, 7, 15]
  expect found.joins.map(join => join.kind).filter(kind => kind is not :spaced)
    == [:hyphen_dropped(:document), :hyphen_kept(:document), :hyphen_dropped(:guess)]

  expect hardwrap.restore(found.text, found.joins) == text
}
