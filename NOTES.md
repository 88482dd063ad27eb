# Notes

## Rules that must always hold
1. However I unwrap, the record of joins gives me back my original text, byte for byte, also if I saved it
   with an earlier version.
2. Nothing is taken from my text but whitespace and line-end hyphens, and nothing is added but a space in
   place of a break. A form feed is only taken out at a page break that a sentence runs on over.
3. A break stays if a blank line or a list item follows it, or if the next word would clearly have fit on
   the line, at the width of its passage.
4. My tables and verse come out as they went in, within the limits that README.md gives. Two neighboring
   lines that each have two or more separators are rows, at any width.
5. A page number is never joined to my text. That's a line of only digits or only a Roman numeral, with
   nothing but whitespace between it and a form feed.
6. Two words are never run together, except at a hyphen or a dash, or in Chinese or Japanese.
7. A split word is spelled the way the rest of my document spells that whole word, leaving aside a
   footnote's number at its end. A part of a longer word is no spelling. If neither the document nor my word
   list settles it, its join is reported as a guess. The exceptions are those that its form decides:
   - A soft hyphen always goes, and a non-breaking one never does.
   - A hyphen stays in an address, however many lines that's split over at hyphens. It also stays beside a
     part of a word that has a digit, beside punctuation, and beside a Chinese, Japanese or Korean letter.
   - But outside an address, a hyphen after a letter goes if the next line repeats it before a lower-case
     letter.
8. Every join is inside one reported passage, and passing those back, with the same original and word list,
   gives the same text and joins.
9. The paragraphs hold all of my text but whitespace, in order.

## Other rules

### Lines and widths
- Lines end at LF, CR LF or CR. An ending at the very end of a text starts no other line, so no passage can
  be given there, and it counts toward no width. An empty text has one line.
- Widths are in terminal columns, with a tab stop every 8. Any kind of space, such as a no-break or an
  ideographic one, makes an indent or a gap, and goes with the break that it's beside. A byte order mark at
  the start of the text stays, and is ignored.
- A width under 20 is only estimated from lines that end in a split word. A caller may give any width.
- A width explains a break if the next word wouldn't clearly have fit, and neither line is over a sixth too
  long. So lines that were wrapped over a sixth narrower or wider than their passage keep most of their breaks.
- A sentence runs on if the line before doesn't end in `.`, `!`, `?`, `:` or `…`, and the next starts in
  lower case. Quotes, brackets and emphasis marks around those are passed over.
- Between two sentences, a break is kept if there was any more room than its passage's wrapped lines
  usually leave.
- Rules, `#` headings, `//` comments and mail that's quoted with `>` are never joined, and nor are two long
  links, one under the other.
- Chinese and Japanese lines are joined with no space, also at quotes, ellipses and fullwidth stops.
  Between one of their letters and a digit or a foreign word, the break becomes a space.

### Passages
- Neighbors are one passage only if the width that's estimated for them together explains both. So mails at
  55 and 72 are two, though 64 would be within a sixth of both. The more a right edge wanders, the more two
  widths have to differ.
- A first-line indent doesn't start a passage in the middle of its paragraph. Nor does a hanging one in a
  list item, or where the sentence runs on.
- For placing a paragraph that has no evidence, a break is in mid-sentence if the sentence runs on, or if it
  would count toward an estimate of the width. So the one after "Dear Ann," usually isn't.
- Passages can't interleave. If the paragraphs without evidence between two of them pull both ways, the
  boundary goes where it suits the most of them, and on a tie the wider passage gets more.
- Tables, list items and capitalized verse are recognized in the whole text, so a passage that starts in
  the middle of one doesn't undo it. Ragged verse is recognized within each passage, at its width.

### Indents, lists and headings
- A change of indent keeps a break, unless it's after a first-line indent or an item's first line, or the
  sentence runs on.
- A first-line indent is one that starts a wrapped paragraph and also follows a finished sentence, between
  the same two blank lines. It then counts in the whole text. But a line at that indent starts no paragraph
  if it hangs from a list item, or if a sentence runs on to that indent from the line above its run, as in
  a scan whose left margin wanders.
- Each list item keeps its own line, marker and indent. A wrapped one is rejoined if its later lines hang,
  if it's the first since a blank line, or where its sentence runs on.
- A line that starts like an item is one, even if it's "J. Smith" or a "(2)" in mid-sentence. So are two or
  more `Name: value` lines with no blank line between them, as in a mail's header.
- An arrow, a shape or a dingbat is a marker, but a number of four digits or more isn't. "o", "--", "2.1" and
  a hyphen with no space after it are markers only before a capital. A number such as "1." needs no space
  after it before a capital, or before Chinese or Japanese.
- A list item's first line, or the first after a page break that stays, is a paragraph's first line, and so
  can be a heading in capitals. Quotes and brackets before the next line's capital are passed over.

### Tables, verse and code
- The gap after a list marker, or two spaces after a sentence, parts a table's columns only if it lines
  up with a gap that's neither, in a row next to it or further along the same gutter.
- Only the two characters that touch a comma can rule it out as a separator, so the ones in `1,"2"` and
  `"船","網"` count. Korean and fullwidth Latin letters aren't Chinese or Japanese ones.
- A line is capitalized if its first letter is a capital. A stanza of such lines needs no blank line
  after a colon, or beside a line with no lower case. Some of its lines may start like items, if three
  don't, and some may be comma-separated rows.
- A byline or a credit may be above its stanza or under it. A line number may be in brackets, and a credit
  may have a full stop after its bracket. Lines are a list, and have none of these, if over a quarter of
  them start like items.
- A fence may start a page. Any fence closes the one above it, whatever follows its backticks.

### Pages
- A full line before a page break counts toward a width and a passage's evidence, even if the break stays.
- A stanza or a table that goes on over a page break is recognized as a whole. A ragged stanza that only a
  page break sets off needs two lines that stop short.
- A page number's digits may be of any script. A Roman numeral is well formed and all of one case, so
  "mix" and "xiiii" are numerals, and "did" and "Li" aren't.
- "I" or another capital numeral, or digits, before a lower-case word are justified prose, and no running head.

### Split words
- The hyphens are U+002D, the soft hyphen U+00AD and U+2010. A dash is never removed. The non-breaking
  U+2011 counts as a hyphen in a spelling, but not in estimating the width. If it ends a line without a
  letter or a digit on both sides, the break becomes a space.
- A whole word is all the parts that single hyphens join. A dash, an apostrophe or any other mark ends it.
- A word with a footnote's number, such as "information2", is no spelling of that word. Nor is any piece of
  a word that a line-end hyphen splits, even if that break is kept. Such a word goes on past blank lines, a
  page number and a running head.
- A word that's split more than once gets its commonest spelling. A hyphen that the commonest ones
  disagree on isn't settled. Nor does a text settle any if it hyphenates those letters in over 16 ways.
- An address has "://", "www." or "@" in it, or a host and a slash, as "example.org/" has. That may be on
  any of the lines that it's split over at hyphens.
- A word with any hyphen but a soft one can suspend the hyphen before it, as in "10-/and 12‑ton". An
  address's hyphens are never taken to be suspended.
