import ../text/lines { split_lines }

fn rows(text: Str) -> List<Bool> { find_rows(split_lines(text)) }

test "lines that share a gutter are rows, however their cells are aligned" {
  expect rows("The catch:\nherring  1200\ncod         7\nThat was all.")
    == [false, true, true, false]
  expect rows("boat  owner\nGull  Reed\n日本  Sato") == [true, true, true]
}

test "bars, boxes, tabs, leaders and wide gaps make a row by themselves" {
  expect rows(each("| a | b |", "a │ b", "a\tb", "Preface ...... 9", "Total    12")) == [true]
}

test "a cell that runs over several lines is part of its table" {
  expect rows("Gull    a small boat\n        with a red\n        sail\nThe end")
    == [true, true, true, false]
  expect rows("Gull    A boat.  It has\n        a red sail") == [true, true]
}

test "lines that end in figures are rows, even with single spaces" {
  expect rows("Salt herring 12 $4.50\nDried cod 7 15%") == [true, true]
  expect rows("from May 5, 1890\nuntil June 6, 1891") == [false, false]
}

test "spaces after sentences and list markers aren't gutters" {
  expect rows(each("It sank.  We swam\nto land.  It was", "1.    one\n2.    two", "-\ta\n-\tb"))
    == [false, false]
}

test "a cell may look like a list marker or the end of a sentence" {
  expect rows("日本語  Lost.\n-       café") == [true, true]
  expect rows("   gull\thar-\n   -\tnothing but old rope") == [true, true]
  expect rows("Jan.  ice\nFeb.  fog\nMay   sun\nOct.  rain\nNov.  gales") == List.filled(5, true)
}

test "justified prose isn't a table, even where its gaps line up" {
  text = """
    The  boats were all tied up
    for  the winter, and nobody
    went out again  before  the
    thaw.
    """

  expect not rows(text).has(true)
}

test "a table with even rows and a caption isn't justified prose" {
  expect rows("herring  12\ncod       7\nplaice    3\nTable 1") == [true, true, true, false]
}
