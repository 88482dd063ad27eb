# Notes

## Open questions
- **Should a word with a footnote count as a spelling?** The number is left off the split word alone. So
  "information2" elsewhere in the document doesn't settle "infor-/mation1", and nor does "information1".
- **Can a word whose only hyphen is U+2011 suspend an ordinary hyphen?** It suspends only another U+2011.
  With an ordinary hyphen before the break, "10-/and 12‑ton" becomes "10-and 12‑ton".

## Rules that must always hold
1. The record of joins gives me back my original text, byte for byte, also if I saved it with an earlier
   version.
2. Nothing is taken from my text but whitespace and line-end hyphens, and nothing is added but a space
   in place of a break.
3. A break stays if the next word would clearly have fit on the line.
4. A break stays if a blank line or a list item follows it.
5. My tables and verse come out as they went in, within the limits that README.md gives. Two neighboring
   lines that each have two or more separators are rows, at any width.
6. A split word is spelled the way the rest of my document spells it, leaving aside a footnote's number
   at its end. The exceptions are those that its form decides:
   - A soft hyphen always goes, and a non-breaking one never does.
   - A hyphen stays in an address, in any other word with a digit, and beside a Chinese, Japanese or
     Korean letter.
   - But outside an address, a hyphen after a letter goes if the next line repeats it before a lower-case
     letter.
7. Two words are never run together, except at a hyphen or a dash, or in Chinese or Japanese.
8. The paragraphs hold all of my text but whitespace, in order.
9. If neither its form, my document nor my word list settles a split word's hyphen, its join is reported
   as a guess.

## Other rules
- A text has one width. A passage that was wrapped over a sixth narrower or wider keeps most of its breaks.
- Widths are in terminal columns, with a tab stop every 8. Lines end at LF, CR LF or CR.
- Any kind of space, such as a no-break or an ideographic one, makes an indent or a gap, and goes with
  the break that it's beside. A byte order mark at the start of the text stays, and is ignored.
- A width under 20 is only estimated from lines that end in a split word. A caller may give any width.
- Between two sentences, a break is kept if there was any more room than this text's wrapped lines
  usually leave.
- A change of indent keeps a break, unless it's a first-line or hanging indent, or the sentence runs on
  in lower case.
- A wrapped list item is rejoined. Each item keeps its own line, marker and indent.
- The `>` marks of quoted mail are never removed, so quoted lines aren't joined.
- A line that starts like an item is one, even if it's "J. Smith" or a "(2)" in mid-sentence. A number
  of four digits or more isn't a marker. An arrow, a shape or a dingbat is one.
- "o", "--", "2.1" and a hyphen with no space after it are markers only before a capital. A number such
  as "1." needs no space after it before a capital, or before Chinese or Japanese.
- The gap after a list marker, or two spaces after a sentence, parts a table's columns only if it lines
  up with a gap that's neither, in a row next to it or further along the same gutter.
- Only the two characters that touch a comma can rule it out as a separator, so the ones in `1,"2"` and
  `"船","網"` count. Korean and fullwidth Latin letters aren't Chinese or Japanese ones.
- A line is capitalized if its first letter is a capital. A stanza of such lines needs no blank line
  after a colon, or beside a line with no lower case. Some of its lines may start like items, if three
  don't, and some may be comma-separated rows.
- Two or more `Name: value` lines with no blank line between them, as in a mail's header, are items.
- Rules, `#` headings, `//` comments and lines with a form feed are never joined, and nor are two long
  links, one under the other.
- The hyphens are U+002D, the soft hyphen U+00AD and U+2010. A dash is never removed. The
  non-breaking U+2011 counts as a hyphen in a spelling, but not in estimating the width. If it ends a
  line without a letter or a digit on both sides, the break becomes a space.
- The words on both sides of a line-end hyphen don't count as spellings, even if that break is kept.
- An address has "://", "www." or "@" in it, or a host and a slash, as "example.org/" has.
- Chinese and Japanese lines are joined with no space, also at quotes, ellipses and fullwidth stops.
  Between one of their letters and a digit or a foreign word, the break becomes a space.
