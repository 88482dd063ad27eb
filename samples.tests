// Text and a plain wrapper that the tests share.

pub const harbor = "The harbor master kept a ledger of every boat that came in before dawn, and "
  + "he wrote in it with a pencil because ink would not dry in the fog. Nobody else could read his "
  + "hand, so when he fell ill in the spring the whole town had to guess who owed what, and it "
  + "turned out that most of them guessed a good deal higher than he would ever have asked."

// Fills each line with as many words as fit, as a mail program does.
pub fn wrap(paragraph: Str, width: Int) -> Text {
  var wrapped = "", column = 0
  for word in paragraph.words() {
    if column > 0 and column + 1 + word.char_count() > width {
      wrapped.add("\n")
      column = 0
    } else if column > 0 {
      wrapped.add(" ")
      column += 1
    }

    wrapped.add(word)
    column += word.char_count()
  }

  wrapped
}

// Three paragraphs of a letter. The first is wrapped at 60, and the other two at 30.
pub const wide = """
  The harbor master wrote to the council in May about the wall
  and asked for money to mend it before the winter storms came
  in from the west, since the boats had no other shelter along
  that coast.
  """

pub const narrow = """
  We have read your letter twice
  and we agree that the old wall
  must be mended before the har-
  bor freezes.
  """

pub const short = "Send the bill to our clerk and\nhe will pay it."

// A paragraph of these samples as it should come back.
pub fn rejoined(paragraph: Str) -> Text { paragraph.replace("-\n", "").replace("\n", " ") }

// A line that stops in mid-sentence.
pub const full_line = "the boats were all tied up along the quay by"

// The kinds of space that a line can be indented with.
pub table Indent | text: Str {
  space          | " "
  tab            | "\t"
  no_break       | "\u{a0}"
  wide           | "\u{3000}"
}

pub type Indents = List<Indent> where it.size <= 3

pub fn spell(indents: [Indent]) -> Text { indents.map(indent => indent.text).join("") }

pub type SmallWidth = Int where 1 <= it <= 40
