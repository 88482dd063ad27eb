// Texts whose paragraphs are parted only by the indent of their first lines, as in a novel.

import random
import ../samples { harbor, wrap }
import ./ways { joined_lines, unwrap_at, unwrap_each_way }

const opening = """
    The clerk came down to the quay at dawn, and he found
  the harbor master there, counting the boats.
  """

const question = `  "Did you leave the north gate open last night, Ann?"`

test "a nearly full paragraph of one line doesn't run into the next" {
  found = unwrap_each_way("{opening}\n{question}\n  \"No.\"")
  expect joined_lines(found) == [1] and found.paragraphs().size == 3
}

type Measure = Int where 40 <= it <= 80
type Indent = Int where 1 <= it <= 8

// Lower-case words from the sample that take up just this many columns.
fn filler(edit rng: random.Rng, columns: Int) -> Text {
  words = harbor.lower_ascii().replace(".", "").replace(",", "").words().list()
  var text = ""
  while columns - text.size > 8 { text.add("{words[rng.below(words.size)]} ") }
  text + "o".repeat(columns - text.size)
}

// A paragraph of one sentence, which would take up this many columns on one line.
fn sentence(edit rng: random.Rng, indent: Int, columns: Int) -> Text {
  forms = [("So ", "s."), ("\"So ", "s?\""), ("(So ", "s!)"), ("\"so ", "s.\""), ("— So ", "s.")]
  (start, end) = forms[rng.below(forms.size)]
  words = filler(edit rng, columns - indent - start.char_count() - end.size)
  "{" ".repeat(indent)}{start}{words}{end}"
}

fn wrap_indented(paragraph: Str, width: Int) -> Text {
  indent = paragraph.size - paragraph.trim_start().size
  wrap("~".repeat(indent) + paragraph.trim_start(), width).replace("~", " ")
}

table Length  | lines: Int | spare: Int {
  brief       | 1          | 20
  nearly_full | 1          | 3
  full        | 1          | 0
  two_lines   | 2          | 8
  long        | 4          | 20
}

type Lengths = List<Length> where it.size <= 10

test "paragraphs that only their indents part come back whole, however full their last lines" (
  before: Lengths,
  after: Lengths,
  width: Measure,
  indent: Indent,
  seed: u64,
) {
  var rng = random.new(seed)
  paragraphs = (before + [Length.long, :long] + after).map(length => {
    sentence(edit rng, indent, length.lines * width - length.spare)
  })

  text = paragraphs.map(paragraph => wrap_indented(paragraph, width)).join("\n")
  expect unwrap_at(text, width).text == paragraphs.join("\n")
}

// Says for each line of a quotation but the last whether it ends a sentence.
type Stops = List<Bool> where 1 <= it.size <= 5

test "a quotation among them is rejoined, wherever its sentences end" (
  stops: Stops,
  width: Measure,
  indent: Indent,
  is_deeper: Bool,
  is_set_apart: Bool,
  seed: u64,
) {
  var rng = random.new(seed)
  left = if is_deeper { indent + 2 } else { indent }

  // Every line is full, and in lower case so that none passes for verse.
  quoted = (stops + [true]).map(is_stop => {
    "{filler(edit rng, width - left - 2)}{if is_stop { "s." } else { "es" }}"
  })

  margin = " ".repeat(left)
  prose = sentence(edit rng, indent, 3 * width - 20)
  wrapped = wrap_indented(prose, width)
  parting = if is_set_apart { "\n\n" } else { "\n" }
  text = "{wrapped}\n{wrapped}{parting}{margin}{quoted.join("\n{margin}")}{parting}{wrapped}"

  // At the paragraphs' own indent, lines that all end sentences are just like speeches.
  is_like_speeches = not is_deeper and not stops.has(false)
  expected = margin + quoted.join(if is_like_speeches { "\n{margin}" } else { " " })
  expect unwrap_at(text, width).text == "{prose}\n{prose}{parting}{expected}{parting}{prose}"
}
