// Stanzas that have a byline, a credit or line numbers.

import ../samples { harbor, wrap }
import ./ways { fed, joined_lines, unwrap_at, unwrap_each_way }

const sonnet = """
  Let me not to the marriage of true minds
  Admit impediments. Love is not love
  Which alters when it alteration finds,
  Or bends with the remover to remove.
  """

test "a stanza is left as it was with a byline, a credit or a line number" {
  poem = each(
    "by William Shakespeare\n{sonnet}",
    "{sonnet}\n(from Sonnet 116)",
    sonnet.replace("finds,", "finds,        5"),
  )

  expect unwrap_each_way(poem).text == poem
}

test "a line number may be in brackets" {
  poem = sonnet.replace("finds,", "finds,    {each("[5]", "(5)")}")
  expect unwrap_each_way(poem).text == poem
}

test "a byline isn't joined to a title or to prose above it" {
  above = each(
    "Sonnet 116",
    "On the Marriage of True Minds, and Love",
    "So it was that he wrote this for them all.",
  )
  text = "{above}\nby William Shakespeare\n{sonnet}"
  expect unwrap_at(text, 42).text == text
}

test "a numbered stanza whose lines pause needs no blank line to set it off" {
  poem = sonnet.replace("not love", "not love,").replace("finds,", "finds,      115")
  prose = wrap(harbor, 48)
  expect unwrap_each_way("{prose}\n{poem}\n{prose}").text == "{harbor}\n{poem}\n{harbor}"
}

test "a line of prose that starts with by is no byline, though speeches touch it" {
  speeches = "  \"Is it open?\"\n  \"No.\"\n  \"Why not?\"\n  \"It froze.\""
  rest = each("by the north gate.", "by the north gate for the whole of the long\nday.")
  paragraph = "  The clerk came down to the quay and stood\n{rest}"
  text = "{paragraph}\n{speeches}\n{paragraph}"
  expect unwrap_at(text, 44).text == text.replace(paragraph, paragraph.replace("\n", " "))
}

test "a stanza that starts like an item may have a credit, but a list of capitalized items may not" {
  hymn = "1. {sonnet}\n(from Sonnet 116)"
  expect unwrap_each_way(hymn).text == hymn
  list = "- Send the bill for the new north gate to\n  Ann Reed\n".repeat(3)
  last = "- Mend the wall before the winter storms\n  (see the plans)"
  expect joined_lines(unwrap_at(list + last, 42)).has(7)
}

test "a column of figures doesn't make verse of the prose above it" {
  text = "This is all that was brought to market by\nAnn Reed:\nHerring      12\nCod           7"
  expect joined_lines(unwrap_at(text, 42)) == [1]
}

// None of these ends in a pause, so only its standing apart shows that a stanza is one.
table Verse | text: Str {
  first     | "Of Man's first disobedience, and the fruit"
  second    | "Of that forbidden tree whose mortal taste"
  third     | "With loss of Eden, till one greater Man"
  quoted    | "“Restore us, and regain the blissful seat"
}

type Stanza = List<Verse> where 4 <= it.size <= 12

table Note | text: Str {
  byline   | "by John Milton"
  nameless | "by an unknown hand"
  long     | "by John Milton, Latin Secretary, in 1667"
  credit   | "(from Paradise Lost)"
  full     | "(from the first book of his Paradise Lost)."
  square   | "[lines 1 to 12]"
}

type Side = left | right
type Gap = Int where 1 <= it <= 10
type Step = Int where 1 <= it <= 5

// Every so many lines have their number, from the first of them on.
type Numbering { side: Side, gap: Gap, is_tab: Bool, first: Size, step: Step }

fn Numbering.apply(self, stanza: [Verse]) -> List<Text> {
  List.filled_by(stanza.size, at => {
    since_first = at - @first % stanza.size
    number = if since_first >= 0 and since_first % @step == 0 { "{at + 1}" } else { "" }
    gap = if @is_tab { "\t" } else { " ".repeat(@gap) }
    match @side {
      :left => "{number.pad_start(2)}{gap}{stanza[at].text}"
      :right => "{stanza[at].text}{gap}{number}".trim_end()
    }
  })
}

// What's around the poem. The @ is a paragraph of prose.
table Frame | text: Str {
  alone     | "#"
  set_apart | "@\n\n#\n\n@"
  own_page  | "@\n^#\n^@"
}

test "a capitalized stanza comes out as it went in, with its notes and its numbers" (
  stanza: Stanza,
  above: Note?,
  below: Note?,
  numbering: Numbering?,
  frame: Frame,
) {
  var lines =
    numbering.map(numbers => numbers.apply(stanza)) else stanza.map(line => copy line.text)
  if above is some(note) { lines.insert(0, note.text) }
  if below is some(note) { lines.push(note.text) }
  framed = frame.text.replace("#", lines.join("\n"))
  text = framed.replace("@", wrap(harbor, 48))
  expect unwrap_at(text, 48).text == fed(framed.replace("@", harbor))
  expect unwrap_each_way(text).text == fed(framed.replace("@", harbor))
}
