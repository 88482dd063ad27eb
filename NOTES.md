# Notes

## Open questions
- **Is a word inside an address "a part of a longer word"?** I took it that it isn't, since the ticket
  accepts the reviews' other findings as limits, and that's one of them. So "coop.org" still spells "coop".
- **Does a digit anywhere in a compound keep its hyphen by form?** I took it that only a digit in the two
  parts beside the hyphen does, as before. So `COVID-19-re-/lated` is looked up whole, or else guessed at.

## Rules that must always hold
1. However I unwrap, the record of joins gives me back my original text, byte for byte, form feeds and
   all, also if I saved it with an earlier version.
2. Nothing is taken from my text but whitespace and line-end hyphens, and nothing is added but a space
   in place of a break.
3. A break stays if the next word would clearly have fit on the line, at the width of its passage.
4. A break stays if a blank line or a list item follows it.
5. My tables and verse come out as they went in, within the limits that README.md gives. Two neighboring
   lines that each have two or more separators are rows, at any width.
6. A split word is spelled the way the rest of my document spells that whole word, leaving aside a
   footnote's number at its end. The exceptions are those that its form decides:
   - A soft hyphen always goes, and a non-breaking one never does.
   - A hyphen stays in an address, however many lines that's split over at hyphens. It also stays beside a
     part of a word that has a digit, beside punctuation, and beside a Chinese, Japanese or Korean letter.
   - But outside an address, a hyphen after a letter goes if the next line repeats it before a lower-case
     letter.
7. Two words are never run together, except at a hyphen or a dash, or in Chinese or Japanese.
8. The paragraphs hold all of my text but whitespace, in order.
9. A split word's join is reported as a guess unless its form, or that whole word in my document or word
   list, settles it. A part of a longer word is no spelling.
10. Every join is inside one reported passage.
11. Passing the reported passages back, with the same original and word list, gives the same text and joins.
12. A form feed is only taken out at a page break that a sentence runs on over.
13. A page number is never joined to my text. That's a line of only digits or only a Roman numeral, with
    nothing but whitespace between it and a form feed.

## Other rules
- A text has one width, unless passages are found or given. Lines that were wrapped over a sixth narrower
  or wider than their passage keep most of their breaks.
- A width explains a break if the next word wouldn't clearly have fit, and neither line is over a sixth
  too long. The more a right edge wanders, the more two widths have to differ to make two passages.
- Neighbors are one passage if the width that's estimated for them together explains both. So mails at
  55 and 72 are two passages, though a given width of 64 would be within a sixth of both.
- A line ending at the very end of a text starts no other line. So no passage can be given there, and it
  counts toward no width. An empty text has one line.
- A first-line indent doesn't start a passage in the middle of its paragraph. Nor does a hanging one in a
  list item, or where the sentence runs on in lower case.
- A break is in mid-sentence if the sentence runs on in lower case, or if it would count toward an
  estimate of the width. So the one after "Dear Ann," usually isn't.
- Passages can't interleave. If the paragraphs without evidence between two of them pull both ways, the
  boundary goes where it suits the most of them, and on a tie the wider passage gets more.
- Tables, list items and capitalized verse are recognized in the whole text, so a passage that starts in
  the middle of one doesn't undo it. Ragged verse is recognized within each passage, at its width.
- A result that was saved before there were passages loads with none.
- Widths are in terminal columns, with a tab stop every 8. Lines end at LF, CR LF or CR.
- Any kind of space, such as a no-break or an ideographic one, makes an indent or a gap, and goes with
  the break that it's beside. A byte order mark at the start of the text stays, and is ignored.
- A width under 20 is only estimated from lines that end in a split word. A caller may give any width.
- Between two sentences, a break is kept if there was any more room than its passage's wrapped lines
  usually leave.
- A change of indent keeps a break, unless it's after a first-line indent or an item's first line, or the
  sentence runs on in lower case.
- A first-line indent is one that starts a wrapped paragraph and also follows a finished sentence, between
  the same two blank lines. It then counts in the whole text.
- A line at such an indent starts no paragraph if it hangs from a list item, or if a sentence runs on to
  that indent from the line above its run, as in a scan whose left margin wanders.
- A wrapped list item is rejoined if its later lines hang, if it's the first since a blank line, or where its
  sentence runs on in lower case. Each item keeps its own line, marker and indent.
- The `>` marks of quoted mail are never removed, so quoted lines aren't joined.
- A line that starts like an item is one, even if it's "J. Smith" or a "(2)" in mid-sentence. A number
  of four digits or more isn't a marker. An arrow, a shape or a dingbat is one.
- "o", "--", "2.1" and a hyphen with no space after it are markers only before a capital. A number such
  as "1." needs no space after it before a capital, or before Chinese or Japanese.
- The gap after a list marker, or two spaces after a sentence, parts a table's columns only if it lines
  up with a gap that's neither, in a row next to it or further along the same gutter.
- Only the two characters that touch a comma can rule it out as a separator, so the ones in `1,"2"` and
  `"船","網"` count. Korean and fullwidth Latin letters aren't Chinese or Japanese ones.
- A line is capitalized if its first letter is a capital. A stanza of such lines needs no blank line
  after a colon, or beside a line with no lower case. Some of its lines may start like items, if three
  don't, and some may be comma-separated rows.
- A byline or a credit may be above its stanza or under it, and a line number in either margin. The number
  may be in brackets, and a credit may have a full stop after its bracket. Lines are a list, and no such
  stanza, if over a quarter of them start like items.
- Two or more `Name: value` lines with no blank line between them, as in a mail's header, are items.
- A list item's first line, or the first after a page break that stays, is a paragraph's first line, and so
  can be a heading in capitals. Quotes and brackets before the next line's capital are passed over.
- A fence may start a page. Any fence closes the one above it, whatever follows its backticks.
- Rules, `#` headings, `//` comments and lines with a form feed that's no page break are never joined,
  and nor are two long links, one under the other.
- The rules that must always hold win over carrying a sentence across a page break, and a page break stays
  wherever a plain break would.
- A page break is a line's only form feed, at its very start, with more than whitespace after it. It
  takes no columns, and is no part of the line's indent or first word.
- A page number's digits may be of any script. A Roman numeral is well formed and all of one case, so
  "mix" and "xiiii" are numerals, and "did" and "Li" aren't.
- A running head that starts with a page number isn't joined to the line under it either. But "I" or
  another capital numeral, or digits, before a lower-case word are justified prose, and no head.
- A sentence runs on if the line before doesn't end in `.`, `!`, `?`, `:` or `…`, and the next starts in
  lower case. Quotes, brackets and emphasis marks around those are passed over.
- A full line before a page break counts toward a width and a passage's evidence, even if the break stays.
- A page break that stays sets off a stanza of four or more lines, as a blank line would. If it's
  ragged, two of its lines have to stop short. A stanza or a table that goes on over a page break is still
  recognized as a whole.
- The hyphens are U+002D, the soft hyphen U+00AD and U+2010. A dash is never removed. The
  non-breaking U+2011 counts as a hyphen in a spelling, but not in estimating the width. If it ends a
  line without a letter or a digit on both sides, the break becomes a space.
- A word with any hyphen but a soft one can suspend the hyphen before it, as in "10-/and 12‑ton".
- The words in an address count as spellings.
- A word with a footnote's number, such as "information2", doesn't count as a spelling of that word.
- A whole word is all the parts that single hyphens join. A dash, an apostrophe or any other mark ends it.
- No piece of a word that a line-end hyphen splits counts as a spelling, even if that break is kept. The
  word goes on past blank lines, a page number and a running head.
- A word that's split more than once gets its commonest spelling. A hyphen that the commonest ones
  disagree on isn't settled. Nor does a text settle any if it hyphenates those letters in over 16 ways.
- An address has "://", "www." or "@" in it, or a host and a slash, as "example.org/" has. That may be on
  any of the lines that it's split over at hyphens. Its hyphens are never taken to be suspended.
- Chinese and Japanese lines are joined with no space, also at quotes, ellipses and fullwidth stops.
  Between one of their letters and a digit or a foreign word, the break becomes a space.
