// The claim on kept breaks recognizes most list items with the package's own code. These tests
// write their markers for themselves.

import hardwrap
import unicode
import ../samples { Indent, Indents, full_line, spell }
import ./frames { among_prose }

test "each list item keeps its line, and gets its own wrapped lines back" {
  list = """
    Before the boats go out, somebody has to do these:
    1. Check the nets for holes, and mend any that are
       larger than a hand.
    2. Fill the water casks from the pump on the quay
    - and see that the lamps all have oil enough too
    Then they may go.
    """

  expect among_prose(list) == list.replace("are\n   larger", "are larger")
}

test "a list keeps its lines with a word processor's bullets, or in another script" {
  marker = each("o ", "\u{f0b7} ", "➢ ", "[ ] ", "б) ", "1.) ", "1.")
  list = "{marker}Check the nets for holes and mend them all\n{marker}Fill the water casks"
  expect hardwrap.unwrap(list, width: 46).text == list
}

test "a Japanese list keeps its lines" {
  marker = each("・", "１．", "（１）", "①", "一、")
  list = "{marker}網に穴がないか調べて繕うこと\n{marker}樽に港の井戸の水を満たすこと"
  expect hardwrap.unwrap(list).text == list
}

// Whether the break after a full line is kept. Without a reason to keep it, it's taken out.
fn is_kept_before(next: Str, ending: Str = "\n") -> Bool {
  found = hardwrap.unwrap("{full_line}{ending}{next}", width: full_line.size + 2)
  not found.joins.any(join => join.line == 1)
}

test "a full line is joined to prose, even if that starts a little like an item" {
  next = each("noon", "1984. Then", "-5 degrees", "2.1 million", "e.g. this", "Note: it rained")
  expect not is_kept_before(next, each("\n", "\r\n", "\r"))
}

test "a word or a figure isn't a marker, in any script" {
  expect not is_kept_before(
    each(
      "o barco",
      "-- and so",
      "1.5km off",
      "U.S. ships",
      "да. Потом",
      "一人で",
      "3.5倍に",
      "船、網",
    )
  )
}

test "a break is kept before each field of a header" {
  expect is_kept_before("From: Ann\nReply-To: Bob")
}

type Number = Int where 0 <= it <= 999
type Letter = Int where 0 <= it < 17

// Each of these is followed in Unicode by the rest of its digits or letters.
table Digits | zero: Char {
  ascii      | '0'
  arabic     | '٠'
  devanagari | '०'
  fullwidth  | '０'
}

table Alphabet | first: Char {
  latin        | 'a'
  late_latin   | 'j'
  greek        | 'α'
  cyrillic     | 'а'
  hebrew       | 'א'
  kana         | 'ア'
}

fn char_after(first: Char, steps: Int) -> Char {
  Char.of(u32(Int(first) + steps)) else panic("no surrogate is drawn")
}

fn Digits.spell(self, number: Number) -> Text {
  "{number}".char_list().map(digit => "{char_after(@zero, Int(digit) - Int('0'))}").join("")
}

table Roman {
  ii
  iv
  ix
  xiv
  xxxviii
}

type Label =
  | number(Digits, Number)
  | outline(Number, Number)
  | inserted(Number, Letter)
  | letter(Alphabet, Letter)
  | roman(Roman)

type Marker = bullet(Bullet) | labeled(Label, Brackets, Bool) | section(Number, Number)

table Bullet  | text: Str {
  hyphen      | "-"
  star        | "*"
  plus        | "+"
  en_dash     | "–"
  em_dash     | "—"
  disc        | "•"
  ring        | "◦"
  triangle    | "‣"
  bar         | "⁃"
  square      | "▪"
  big_disc    | "●"
  big_ring    | "○"
  block       | "■"
  dot         | "·"
  minus       | "−"
  typeset     | "\u{2010}"
  operator    | "∙"
  letter_o    | "o"
  two_hyphens | "--"
  typed_arrow | "->"
  typed_box   | "[ ]"
}

table Brackets | open: Str | close: Str {
  stop         | ""        | "."
  half         | ""        | ")"
  round        | "("       | ")"
  square       | "["       | "]"
  both         | ""        | ".)"
  wide_stop    | ""        | "．"
  wide_round   | "（"      | "）"
}

fn Label.text(self) -> Text {
  match self {
    :number(digits, number) => digits.spell(number)
    :inserted(number, letter) => "{number}{char_after('a', letter)}"
    :outline(major, minor) => "{major}.{minor}"
    :letter(alphabet, letter) => "{char_after(alphabet.first, letter)}"
    :roman(numeral) => numeral.name
  }
}

fn Marker.text(self) -> Text {
  match self {
    :bullet(bullet) => bullet.text
    :labeled(label, brackets, is_upper) => {
      text = "{brackets.open}{label.text()}{brackets.close}"
      if is_upper { unicode.upper(text) } else { text }
    }
    :section(major, minor) => "{major}.{minor}"
  }
}

// An indent by itself would keep the break, so the line above is an item that this could hang from.
fn is_taken_for_item(line: Str) -> Bool {
  hardwrap.unwrap("- {full_line}\n{line}", width: full_line.size + 2).joins.is_empty()
}

test "a break is kept before any list item" (indents: Indents, marker: Marker, gap: Indent) {
  expect is_taken_for_item("{spell(indents)}{marker.text()}{gap.text}Nets")
}

// These are Unicode's arrows, circled numbers, shapes, symbols and dingbats, and the private codes
// that a word processor gives to the bullets in its symbol fonts.
test "any picture can be a bullet" {
  (first, last) =
    each((0x2190, 0x21ff), (0x2460, 0x24ff), (0x25a0, 0x27bf), (0x2b00, 0x2bff), (0xf020, 0xf0ff))
  for code in first..=last { expect is_taken_for_item("{char_after('\u{0}', code)} nets") }
}

test "a number needs no space before a capital, or before Chinese or Japanese" (
  digits: Digits,
  number: Number,
  brackets: Brackets,
) {
  expect is_taken_for_item(
    "{brackets.open}{digits.spell(number)}{brackets.close}{each("Nets", "網を繕う")}"
  )
}

test "hyphens need no space before a capital" { expect is_taken_for_item(each("-Nets", "--Nets")) }

test "the markers of Chinese and Japanese need no space" {
  marker = each("・", "※", "●", "②", "1、", "一、", "十二、", "（三）", "(四)")
  expect is_taken_for_item("{marker}網を繕う")
}

test "a break is kept before an item that has no-break spaces around its marker" {
  expect is_kept_before(each("\u{a0}\u{a0}- nets", "-\u{a0}nets", "1.\u{a0}nets", "\u{3000}• nets"))
}
