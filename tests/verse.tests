// The proofs say that a line of verse is left alone once it's recognized, and these see that it is.
// Bylines, credits and line numbers are in annotated_verse.tests.

import hardwrap
import ../samples { harbor, wrap }
import ./frames { among_prose, expect_untouched }

const sonnet = """
  When to the sessions of sweet silent thought
  I summon up remembrance of things past,
  I sigh the lack of many a thing I sought,
  And with old woes new wail my dear time's waste:
  """

const couplet = """
  So long as men can breathe or eyes can see,
  So long lives this, and this gives life to thee.
  """

const blank_verse = """
  Of Man's first disobedience, and the fruit
  Of that forbidden tree whose mortal taste
  Brought death into the World, and all our woe,
  """

const free_verse = """
  the fog comes in
  over the harbor wall and the boats and the nets
  and stays
  like a guest who has forgotten where he lives
  or why
  """

test "verse is left as it was, by itself or among prose of about its width" {
  poem = each(sonnet, couplet, blank_verse, free_verse)
  expect hardwrap.unwrap(poem).text == poem
  expect among_prose(poem, each(40..60)) == poem
}

test "verse needs no blank line to set it off" {
  text = "{wrap(harbor, 50)}\n{sonnet}\n{wrap(harbor, 50)}"
  expect hardwrap.unwrap(text).text == "{harbor}\n{sonnet}\n{harbor}"
}

test "prose in capitals isn't verse" {
  expect hardwrap.unwrap(wrap(harbor.upper_ascii(), 50)).text == harbor.upper_ascii()
}

test "a greeting or an unmarked list doesn't make verse of the prose beside it" {
  sentence = "thanks for the ledger, which came this morning\nalong with these:"
  passage = each("hi ann,\n{sentence}", "{sentence}\neggs\nmilk\nbread")
  expect among_prose(passage) == passage.replace("morning\n", "morning ")
}

test "verse is left as it was under a speaker's name, or above its author's" {
  poem = "{blank_verse}\nWith loss of Eden, till one greater Man"
  passage = each("ADAM\n{poem}", "as the poet says:\n{poem}", "{poem}\nMILTON")
  expect hardwrap.unwrap(passage).text == passage
}

test "verse is left as it was if a line starts with a number or punctuation" {
  poem = each(
    "¿Qué es la vida? Un frenesí.\n¿Qué es la vida? Una ilusión,\nUna sombra, una ficción,\nY el mayor bien es pequeño;",
    "1. O God, our help in ages past,\nOur hope for years to come,\nOur shelter from the stormy blast,\nAnd our eternal home.",
    sonnet.replace("I sigh", "—I sigh"),
  )

  expect hardwrap.unwrap(poem).text == poem
  expect among_prose(poem, 36) == poem
}

test "a stanza is still verse if two of its lines look like comma-separated rows" {
  poem = """
    Red,white,and blue the flags along the quay,
    Gull,tern,and skua crying over all
    The boats that wait upon the turning tide
    To take them out beyond the harbor wall.
    """

  expect hardwrap.unwrap(poem).text == poem
}

test "verse that is indented with no-break spaces is left as it was" {
  poem = sonnet.replace("\nI s", "\n\u{a0}\u{a0}I s")
  expect hardwrap.unwrap(poem).text == poem
}

test "verse that follows a byte order mark is left as it was" {
  expect hardwrap.unwrap("\u{feff}{sonnet}").text == "\u{feff}{sonnet}"
}

table Opening | text: Str {
  plain       | "When to the"
  pronoun     | "I summon"
  quoted      | "“Then can"
  elided      | "'Tis all"
  accented    | "Éowyn sang"
  cyrillic    | "Я помню"
}

table Ending | text: Str {
  run_on     | ""
  comma      | ","
  stop       | "."
  colon      | ":"
  dash       | "—"
  hyphen     | "-"
}

type Feet = Int where 0 <= it <= 5
type Verse { mark: Mark, opening: Opening, feet: Feet, ending: Ending, is_indented: Bool }
type Stanza = List<Verse> where 4 <= it.size <= 8

// Any line may start with punctuation.
table Mark     | text: Str {
  bare         | ""
  question     | "¿"
  cry          | "¡"
  trailing_off | "…"
  dots         | "..."
  aside        | "—"
  single_angle | "‹"
}

// One line may start as a list item does.
table Marker   | text: Str {
  verse_number | "1. "
  speech       | "— "
  typed_speech | "--"
}

table Label | text: Str {
  title     | "Sonnet 30"
  speaker   | "HAMLET"
  numeral   | "XXX"
  year      | "(1667)"
  credit    | "--Milton"
}

test "a stanza of capitalized lines comes out as it went in" (
  stanza: Stanza,
  marker: (Size, Marker)?,
  has_lead_in: Bool,
  above: Label?,
  below: Label?,
) {
  var poem = List<Text>()
  for at, line in stanza {
    indent = if line.is_indented { "  " } else { "" }
    start = if marker is some((marked, kind)) and marked % stanza.size == at {
      kind.text
    } else {
      line.mark.text
    }

    poem.push("{indent}{start}{line.opening.text}{" the sea".repeat(line.feet)}{line.ending.text}")
  }

  lead_in = if has_lead_in { "as the poet says:\n" } else { "" }
  heading = above.map(label => "{label.text}\n") else ""
  credit = below.map(label => "\n{label.text}") else ""
  expect_untouched(poem.join("\n"), "\n\n", lead_in + heading, credit)
}

type Couplets = List<Feet> where 2 <= it.size <= 6

test "uncapitalized verse whose lines keep stopping short comes out as it went in" (
  couplets: Couplets,
) {
  long = "over the harbor wall and the boats and the nets"
  poem = couplets.map(feet => "the fog{" so".repeat(feet)}\n{long}").join("\n")
  expect_untouched(poem, "\n\n")
}
