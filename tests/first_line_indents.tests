// Texts whose paragraphs are parted only by the indent of their first lines, as in a novel.

import ./ways { joined_lines, unwrap_each_way }

const opening = """
    The clerk came down to the quay at dawn, and he found
  the harbor master there, counting the boats.
  """

const question = `  "Did you leave the north gate open last night, Ann?"`

test "a nearly full paragraph of one line doesn't run into the next" {
  found = unwrap_each_way("{opening}\n{question}\n  \"No.\"")
  expect joined_lines(found) == [1] and found.paragraphs().size == 3
}
