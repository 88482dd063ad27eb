// A split word is settled only by a spelling of that whole word.

import ./ways { unwrap_each_way }

const split_compound =
  "The clerk told us today that he will look after the day-to-\nday running of the harbor."

test "a compound isn't settled by a word that two of its parts make" {
  found = unwrap_each_way("{split_compound} Day-to-day costs are low today.")
  expect found.text.contains("day-to-day running")
    and found.joins[0].kind == :hyphen_kept(:document)
  expect unwrap_each_way(split_compound).joins[0].kind is :hyphen_kept(:guess)
    | :hyphen_dropped(:guess)
}

test "a part of a longer word is no spelling" {
  text = "The clerk looks after our day-to-day costs, and he wrote to-\nday to say so."
  found = unwrap_each_way(text, ["today"])
  expect found.text.contains("wrote today") and found.joins[0].kind == :hyphen_dropped(:word_list)
}

test "a guess may go by the parts" {
  found =
    unwrap_each_way("The town was established in 1820, and it has a long-estab-\nlished fleet.")
  expect found.text.contains("long-established") and found.joins[0].kind == :hyphen_dropped(:guess)
}
