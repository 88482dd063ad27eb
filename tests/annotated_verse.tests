// Stanzas that have a byline, a credit or line numbers.

import ./ways { unwrap_each_way }

const sonnet = """
  Let me not to the marriage of true minds
  Admit impediments. Love is not love
  Which alters when it alteration finds,
  Or bends with the remover to remove.
  """

test "a stanza is left as it was with a byline, a credit or a line number" {
  poem = each(
    "by William Shakespeare\n{sonnet}",
    "{sonnet}\n(from Sonnet 116)",
    sonnet.replace("finds,", "finds,        5"),
  )

  expect unwrap_each_way(poem).text == poem
}
