// Texts whose paragraphs are parted only by the indent of their first lines, as in a novel.

import random
import ../samples { harbor, wrap }
import ./frames { among_prose }
import ./ways { joined_lines, unwrap_at, unwrap_each_way }

test "an indent starts a paragraph, even after a full line" {
  passage =
    "  The boats were all tied up along the quay by\nSunday, and nobody went out again until "
      + "the thaw.\n  Spring came late."
  expect among_prose(passage) == passage.replace("by\n", "by ")
}

const opening = """
    The clerk came down to the quay at dawn, and he found
  the harbor master there, counting the boats.
  """

const question = `  "Did you leave the north gate open last night, Ann?"`

test "a nearly full paragraph of one line doesn't run into the next" {
  found = unwrap_each_way("{opening}\n{question}\n  \"No.\"")
  expect joined_lines(found) == [1] and found.paragraphs().size == 3
}

test "speeches are parted after a lead-in, a speech that breaks off, or a blank line" {
  above = each(
    "{opening.replace("boats.", "boats, and he said,")}\n",
    "{opening}\n  \"I only came down to the quay this morning to ask—\"\n{question}\n",
    "{opening}\n{opening}\n\n",
  )

  expect unwrap_at("{above}{question}\n  \"No.\"", 55).text.ends_with("\n{question}\n  \"No.\"")
}

test "a speech that starts with a dash doesn't take in the paragraph after it" {
  speech = "  — Did you leave the north gate open last night, Ann?"
  expect joined_lines(unwrap_each_way("{opening}\n{speech}\n  She said no.")) == [1]
}

test "a paragraph that's parted from a speech may go on with a capital" {
  answer = "  \"No, I shut it at dusk, and I gave the key back to\nBob Reed.\""
  expect joined_lines(unwrap_each_way("{question}\n{answer}")) == [2]
}

test "indented lines are rejoined if no first-line indents part the paragraphs" {
  above = each("", "{opening}\n\n", "{opening.trim()}\n")
  found =
    unwrap_at("{above}  We have read your letter twice, and we agree with it.\n  So be it.", 55)
  expect found.text.ends_with("with it. So be it.")
}

test "an item's hanging lines are rejoined, but a paragraph under it isn't taken in" {
  item = "- Bring the stones by cart from the quarry on the hill."
  (below, is_joined) = each(("  Lay them by hand.", true), (opening, false))
  expect joined_lines(unwrap_at("{opening}\n{opening}\n{item}\n{below}", 55)).has(5) == is_joined
}

test "a scan whose left margin wanders has no paragraphs of one line" {
  rest = """
    and they went over the wall together, stone by stone,
      until the tide came in and covered the lowest steps.
      Then they went up to the office and wrote a letter to
    the council.
    """

  text = "{opening}\n  The harbor master put down his pencil and his ledger,\n{rest}"
  expect joined_lines(unwrap_each_way(text)) == [1, 3, 4, 5, 6]
}

type Measure = Int where 40 <= it <= 80
type Indent = Int where 1 <= it <= 8

// Lower-case words from the sample that take up just this many columns.
fn filler(edit rng: random.Rng, columns: Int) -> Text {
  words = harbor.lower_ascii().replace(".", "").replace(",", "").words().list()
  var text = ""
  while columns - text.size > 8 { text.add("{words[rng.below(words.size)]} ") }
  text + "o".repeat(columns - text.size)
}

// A paragraph of one sentence, which would take up this many columns on one line.
fn sentence(edit rng: random.Rng, indent: Int, columns: Int, dash: Str = "") -> Text {
  forms = [("So ", "s."), ("\"So ", "s?\""), ("(So ", "s!)"), ("\"so ", "s.\"")]
  (opener, end) = forms[rng.below(forms.size)]
  start = dash + opener
  words = filler(edit rng, columns - indent - start.char_count() - end.size)
  "{" ".repeat(indent)}{start}{words}{end}"
}

fn wrap_indented(paragraph: Str, width: Int) -> Text {
  indent = paragraph.size - paragraph.trim_start().size
  wrap("~".repeat(indent) + paragraph.trim_start(), width).replace("~", " ")
}

table Length  | lines: Int | spare: Int {
  brief       | 1          | 20
  nearly_full | 1          | 3
  full        | 1          | 0
  two_lines   | 2          | 8
  long        | 4          | 20
}

type Lengths = List<Length> where it.size <= 10

test "paragraphs that only their indents part come back whole, however full their last lines" (
  before: Lengths,
  after: Lengths,
  width: Measure,
  indent: Indent,
  has_dashes: Bool,
  seed: u64,
) {
  var rng = random.new(seed)
  paragraphs = (before + [Length.long, :long] + after).map(length => {
    sentence(
      edit rng,
      indent,
      length.lines * width - length.spare,
      if has_dashes { "— " } else { "" },
    )
  })

  text = paragraphs.map(paragraph => wrap_indented(paragraph, width)).join("\n")
  expect unwrap_at(text, width).text == paragraphs.join("\n")
}

// Says for each line of a quotation but the last whether it ends a sentence.
type Stops = List<Bool> where 1 <= it.size <= 5

test "a quotation among them is rejoined, wherever its sentences end" (
  stops: Stops,
  width: Measure,
  indent: Indent,
  is_deeper: Bool,
  is_set_apart: Bool,
  seed: u64,
) {
  var rng = random.new(seed)
  left = if is_deeper { indent + 2 } else { indent }

  // Every line is full, and in lower case so that none passes for verse.
  quoted = (stops + [true]).map(is_stop => {
    "{filler(edit rng, width - left - 2)}{if is_stop { "s." } else { "es" }}"
  })

  margin = " ".repeat(left)
  prose = sentence(edit rng, indent, 3 * width - 20)
  wrapped = wrap_indented(prose, width)
  parting = if is_set_apart { "\n\n" } else { "\n" }
  text = "{wrapped}\n{wrapped}{parting}{margin}{quoted.join("\n{margin}")}{parting}{wrapped}"

  // At the paragraphs' own indent, lines that all end sentences are just like speeches.
  is_like_speeches = not is_deeper and not stops.has(false)
  expected = margin + quoted.join(if is_like_speeches { "\n{margin}" } else { " " })
  expect unwrap_at(text, width).text == "{prose}\n{prose}{parting}{expected}{parting}{prose}"
}
