// The claim on closing up takes `is_unspaced` as given, so this sets it beside Unicode's own table.
test "the letters of scripts that have spaces are never taken for Chinese or Japanese" {
  for code in 0..=0x10ffff {
    c = Char.of(u32(code)) else continue
    is_fullwidth = c is 'Ａ'..='ｚ'
    if is_unspaced(c) and unicode.is_letter(c) and not is_fullwidth {
      expect unicode.script(c) is :han | :hiragana | :katakana | :common
    }
  }
}
