// Chinese and Japanese are wrapped between any two characters, so any space at a join is a new one.

import hardwrap
import unicode

test "Japanese is joined without spaces, and Korean with them" {
  japanese = "吾輩は猫である。名前はまだ無い。どこ\nで生れたかとんと見当がつかぬ。何でも\n薄暗い所で泣いていた。"
  expect hardwrap.unwrap("{japanese}\n次の段落。").paragraphs()
    == [japanese.replace("\n", ""), "次の段落。"]
  korean = "모든 인간은 태어날 때부터\n자유로우며 동등하다."
  expect hardwrap.unwrap(korean).text == korean.replace("\n", " ")
}

test "Chinese is joined without spaces at its quotes, ellipses and stops" {
  text = "他站在港口看着远处的渔船然后说：\n“今天的风浪太大我们不能出海了”\n于是大家都回到了村子里等待天晴，\n1945年的春天就这样过去了。"
  expect hardwrap.unwrap(text).text == text.replace("\n", "")
}

table Phrase    | text: Str {
  chinese       | "今天的风浪太大"
  japanese      | "吾輩は猫である"
  rare          | "𠮷田と山﨑"
  halfwidth     | "ﾆｼﾝ漁"
  stop          | "了。"
  corner_quotes | "「船」"
  curly_quotes  | "说“船”的"
  nested_quotes | "说：“‘船’。”他"
  ellipsis      | "等……他"
  dash          | "等——他"
  bar           | "等――他"
  figure        | "，5。"
  foreign       | "，A。"
}

type Phrases = List<Phrase> where 1 <= it.size <= 4

test "a paragraph comes back as it was, wherever it was broken" (phrases: Phrases) {
  middle = phrases.map(phrase => phrase.text).join("")
  opening = "港口的人".repeat(20)
  for cut in 0..=middle.char_count() {
    before = middle.first_chars(cut)
    after = middle[before.size..]
    width = unicode.display_width(opening + before)
    found = hardwrap.unwrap("{opening}{before}\n{after}都回家了", width: width)
    expect found.text == "{opening}{middle}都回家了"
  }
}

test "quoted words that have spaces between them keep them" {
  text = "the word for boat is “船”\n“boat” being the English"
  expect hardwrap.unwrap(text, width: 26).text == text.replace("\n", " ")
}
