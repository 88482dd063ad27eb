import ../text/lines { split_lines }

// How the first break of the text is joined.
fn seam(text: Str, listed: [Str] = []) -> JoinKind {
  lines = split_lines(text)
  plan(lines, List.filled(lines.size - 1, true), Spellings.of_words(listed))[0]
    else panic("every break is a wrap")
}

test "the document's own spelling decides" {
  expect seam("to co-\noperate\nWe cooperate.") == :hyphen_dropped(:document)
  expect seam("to co-\noperate\n(Co-Operate!)") == :hyphen_kept(:document)
  expect seam("old Mc-\nDonald\nMcDonald's farm") == :hyphen_dropped(:document)
  expect seam("her mother-in-\nlaw\na mother-in-law") == :hyphen_kept(:document)
  expect seam("her mother-in-\nlaw\na son-in-law") == :hyphen_kept(:guess)
}

test "the commoner spelling wins, and a tie decides nothing" {
  solid = each(0..4)
  hyphenated = each(0..4)
  found = seam("to-\nday\n" + "today ".repeat(solid) + "to-day ".repeat(hyphenated))
  expect (found == :hyphen_dropped(:document)) == (solid > hyphenated)
  expect (found == :hyphen_kept(:document)) == (solid < hyphenated)
}

test "spellings match whatever their case, accents' encoding, ligatures or kind of hyphen" {
  expect seam("ré-\nsumé\nRE\u{301}SUME\u{301}") == :hyphen_dropped(:document)
  expect seam("of-\nfice\no\u{fb03}ce") == :hyphen_dropped(:document)
  expect seam("re\u{2010}\nform\nre{each("-", "\u{2010}")}form") == :hyphen_kept(:document)
}

test "a non-breaking hyphen is a hyphen, and an unused soft hyphen is nothing" {
  expect seam("co-\nop\nco\u{2011}op") == :hyphen_kept(:document)
  expect seam("har\u{ad}bor-\nmas\u{ad}ter\nharbor-master") == :hyphen_kept(:document)
  expect seam("a-\n\u{ad}(b)") == :hyphen_kept(:form)
}

test "split words aren't evidence for themselves or each other" {
  expect seam("car-\npet and car-\npet") == :hyphen_dropped(:guess)
}

test "no part of a split word is a spelling, whatever kind of hyphen splits it" {
  other = each(
    "today-ish-\nly",
    "ever-\nso-today",
    "today\u{2011}\nish",
    "so-\n-today",
    "so\u{ad}\ntoday",
  )
  expect seam("to-\nday\n{other}") == :hyphen_dropped(:guess)
}

test "a dash ends a word, and a footnote's number is no part of it" {
  split = each("so--day-to-\nday--so", "day-to-\nday12", "day\u{2011}to\u{2010}\nday")
  expect seam("{split}\ntoday so--day-to-day--so") == :hyphen_kept(:document)
  expect seam("anti-\nCOVID-19\nanti-COVID-19") == :hyphen_kept(:document)
}

test "a soft hyphen always goes" {
  expect seam("co\u{ad}\noperate\nco-operate") == :hyphen_dropped(:form)
}

test "a hyphen in a number or an address always stays" {
  split =
    each("10-\n20", "a 3-\nway", "http://my-\nsite.example", "my-\nsite@example.org", "(a)-\n(c)")
  expect seam("{split}\n1020 3way mysite") == :hyphen_kept(:form)
}

test "with no spelling to go by, a hyphen stays only in what looks like a compound" {
  expect seam(each("inter-\nnational", "INTER-\nNATIONAL", "in-\nto\nin to"))
    == :hyphen_dropped(:guess)
  split = each("anti-\nAmerican", "out-of-\ndate", "out-\nof-date", "x-\nray", "NATO-\nled")
  expect seam(split) == :hyphen_kept(:guess)
  expect seam("well-\nknown\nIt is known as well.") == :hyphen_kept(:guess)
}

test "dashes stay, and are spaced alike on both sides" {
  expect seam(each("wait—\nno", "wait--\nno", "1914–\n1918", "wait\n—no")) == :closed_up
  expect seam(each("wait —\nno", "wait --\nno", "wait -\nno", "pass\n--help")) == :spaced
}

test "a dash after a no-break space stands apart too" {
  expect seam("wait\u{a0}{each("—", "–", "--", "-")}\nno") == :spaced
}

test "a suspended hyphen keeps its space" {
  expect seam(each("pre-\nand post-war", "5-\nto 10-year")) == :hyphen_suspended
  expect seam("thous-\nand men") == :hyphen_dropped(:guess)
}

test "the word list decides what the document doesn't" {
  expect seam("a co-\nop", ["Co-op"]) == :hyphen_kept(:word_list)
  expect seam("a car-\npet\nfor a car or a pet", ["carpet"]) == :hyphen_dropped(:word_list)
  expect seam("a co-\nop\nco-op coop", ["coop"]) == :hyphen_dropped(:word_list)
}

test "the document outranks the word list" {
  expect seam("to-\nday\nto-day", ["today"]) == :hyphen_kept(:document)
}

test "a list that has both spellings decides nothing, however often it has them" {
  expect seam("a co-\nop", ["co-op", "Co-op", "coop"]) == :hyphen_dropped(:guess)
}

test "two listed words that make no listed word are guessed to be a compound" {
  expect seam("salt-\nstained", ["salt", "stained"]) == :hyphen_kept(:guess)
}

test "in a text that only breaks at real hyphens, an unknown one is guessed to be real too" {
  text = "salt-\nstained co-\nop sea-\nwall\nco-op sea-wall"
  expect seam(text) == :hyphen_kept(:guess)
  expect seam("{text} harbor har-\nbor") == :hyphen_dropped(:guess)
  expect seam("long-estab-\nlished {text} established") == :hyphen_dropped(:guess)
}

test "a dash that follows a full stop isn't closed up to it" {
  expect seam(each("It rained.\n—Ann", "1. \n—har-\nbor")) == :spaced
}

test "a hyphen between Chinese, Japanese or Korean words is never a split word's" {
  expect seam(each("就是北京-\n上海高速\n北京-上海", "서울-\n부산")) == :hyphen_kept(:form)
}

test "a split word is found among Japanese, which has no spaces to set it off" {
  expect seam("送るにはon-\nlineで申し込む\nそのon-lineは速い") == :hyphen_kept(:document)
}
