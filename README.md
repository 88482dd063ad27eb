# hardwrap

A Stet package that rejoins text that was broken at a fixed width, such as a scan or an old mail. It
mends split words, leaves lists, verse and tables on their own lines, and returns a record of every
join, from which the original can be restored.

Add it to your project with `stet add PATH_TO_THIS_FOLDER text/hardwrap`.

```stet
import text/hardwrap { WordList }

fn main() {
  scan = """
    When he fell ill, the town had to esti-
    mate what the members of the fishing co-
    op owed for each of the following:
    - moorings
    - ice
    """

  found = hardwrap.unwrap(scan, WordList(["co-op", "estimate"]))
  for paragraph in found.paragraphs() { Console.print(paragraph) }
  Console.print("{hardwrap.restore(found.text, found.joins) == scan}")
}
```

    When he fell ill, the town had to estimate what the members of the fishing co-op owed for each of the following:
    - moorings
    - ice
    true

To try it on a file, build the demo. It takes a word list, one word to a line, as a second argument.
With `--passages` it finds the passages too, and lists them on standard error.

    stet build demo/main.stet -o tmp/unwrap
    tmp/unwrap demo/letter.txt
    tmp/unwrap --passages demo/letter.txt

## Passages

`unwrap` uses one width for the whole text. If parts of it were wrapped at other widths, as a book's
quotations or the mails in a mailbox are, have the passages found, or give them yourself. Each is
unwrapped at its own width. Spellings still come from the whole text, and there's one record of joins.

```stet
import text/hardwrap { Passage }

fn main() {
  mails = """
    The harbor master wrote to the council in May about the wall
    and asked for money to mend it before the winter storms came
    in from the west, since the boats had no other shelter along
    that coast.

    We have read your letter twice
    and we agree that the old wall
    must be mended before the har-
    bor freezes.
    """

  found = hardwrap.unwrap_finding_passages(mails)
  for passage in found.passages { Console.print("line {passage.first_line}: {passage.width}") }

  given = [Passage { first_line: 1, width: 60 }, Passage { first_line: 6, width: 32 }]
  corrected = hardwrap.unwrap_with_passages(mails, given) catch e {
    Console.print("{e}")
    return
  }

  Console.print(corrected.paragraphs()[1])
}
```

    line 1: 60
    line 6: 30
    We have read your letter twice and we agree that the old wall must be mended before the harbor freezes.

A `Passage` has its `first_line` in the original (from 1) and its `width`, which counts the indent. It
lasts until the next one starts, and no join crosses from one to another.

**Found passages** follow these rules:

- A passage starts only after a blank line, or where the indent changes.
- It needs evidence: three full lines in a row, each followed by more of its paragraph or list item.
  Tables, verse and quoted mail are no evidence.
- Lines without evidence go with the neighbor whose width explains their mid-sentence breaks. If both or
  neither do, they go with the wider.
- Neighbors that one width explains are one passage, so widths within about a sixth aren't told apart.
- If fewer than two are found, the answer is that of `unwrap`.

Finding them has limits, and giving the passages gets around each:

- A short quotation, of three lines or fewer, is missed. So is one that's under 20 columns wide and splits
  no word, or that has neither a blank line nor an indent to set it off.
- Even, uncapitalized verse may pass for a narrow passage, and is then joined. So may a list that has no
  markers.
- A short paragraph between two narrower quotations goes into their passage, and keeps breaks that `unwrap`
  would take out.
- If a paragraph's first line is indented just like the quotation that it touches above, the passage can
  only start at its second line, so the first keeps its break.

**Given passages** are used as they are, and may start at any line. The first has to start at line 1, and
each other one at a later line of the text. Otherwise the call fails with `BadPassage`, whose `index`
(from 0) is that of the first bad one. An empty list leaves the text unchanged.

## Page breaks

A page break is a single form feed at the very start of a line that has text on it. It takes no columns,
and is no part of the line's indent or first word. Here ^ stands for it, and / for a line break.

In all three ways to unwrap, a sentence is carried over a page break if the line before doesn't end a
sentence, and the new page starts in lower case. So `har-/^bor` becomes `harbor`, and the form feed is in
what that join `removed`. Any other page break stays, with its form feed. Either way, a page's first line
is joined to its second as any other line would be.

- A sentence that goes on with a capital, such as a name, isn't carried over, so `anti-/^American` stays
  split. Nor is one that goes on with a digit, a hyphen or a script that has no case, or after a colon or an
  abbreviation's full stop.
- A page break stays wherever a plain break would: after a short line, before a list item, beside a blank
  line, a table, verse, quoted mail or a line that's far too long, and where a passage starts.
- A sentence isn't carried past a page number or a running head (see below).
- A page break that stays sets off a stanza of four or more lines, as a blank line would.
- A line with a form feed anywhere else, or with nothing but a form feed, is joined on neither side.

## What stays apart

These rules hold in all three ways to unwrap. Each is simple, and has its limits.

**Paragraphs that an indent parts.** Where first-line indents part the paragraphs, a line with that indent
after a finished sentence starts a new one. But a run of full lines at that indent is a quotation, and is
rejoined, if any of its breaks is in mid-sentence.

- The text has to show the indent, by a paragraph that touches another, and whose first line is wrapped in
  mid-sentence.
- A quotation at that same indent keeps its breaks if every line of it ends a sentence. A paragraph of one
  line is joined to such a quotation if the line between them is full.
- A nearly full speech that breaks off at a dash or a comma is no finished sentence, and still runs on.

**Page numbers.** A line of only digits, or only a Roman numeral, is joined on neither side if there's
nothing but whitespace between it and a form feed, before or after. The form feed stays. The same goes for
a running head that starts a page with such a number and three or more spaces.

- The sentence stays broken there, and so does a split word.
- A year, or a word such as "I" or "mix", passes for a page number if it's alone on such a line.
- `- 12 -`, `Page 12`, a number with no form feed beside it and any other running head aren't recognized,
  and may be joined.

**A stanza's byline, credit and numbers.** Four or more capitalized lines keep their breaks, and so does a
byline or a credit that touches them.

- A byline is one line that starts with "by". So "translated by John Dryden" isn't one. It's taken for
  prose if the line above seems wrapped onto it, and it ends in a stop or runs on in lower case.
- A credit is one line in round or square brackets. Any other line in lower case that touches a stanza can
  still get it joined.
- A line number is a number at either end of a line, two or more spaces or a tab from the text. Numbers on
  neighboring lines are taken for a table's unless they go up by one, and the other lines may then be joined.

**Code between fences.** A fence is a line that starts with three backticks, after any indent. Fences pair
off from the top, and a pair and the lines between them are joined on neither side.

- A last fence with no partner keeps only its own line.
- A stray fence, or one that's shown inside another pair, shifts every later pair, so that prose stays broken
  and code may be joined. `~~~` is no fence.

**Headings.** A paragraph's first line stays apart if it has capitals, no lower case and no hyphen at its
end, and the next line starts with a capital and has lower case.

- A full heading still runs on if it has any lower case, takes two lines, or is joined to a full line above.
- Prose keeps its first break if it starts with a whole line of capitals, and goes on with a capital.

## Calls

| Call | What it does |
|-|-|
| `unwrap(text)` | Returns an `Unwrapped`, which has the new `text`, its `joins`, the `width`, and `passages`, which lists one. If nothing seems wrapped, there's no width and no passage, and the text is unchanged. It can be saved as JSON. |
| `unwrap(text, words, width: 72)` | The same, with a word list, or a width that you know, or both. |
| `unwrap_finding_passages(text, words)` | Finds the passages, and unwraps each at its own width. The result's `width` is the one that covers the most lines, or the wider on a tie. The word list is optional. |
| `unwrap_with_passages(text, passages, words)` | The same, with the passages that you give. It fails with `BadPassage` if they're out of place. |
| `WordList(words)` | Makes a word list, which you can use for many texts. |
| `found.paragraphs()` | The lines of the new text that aren't blank. A list item, a row or a line of verse is one each. |
| `restore(text, joins)` | Returns the original. Pass it the unwrapped text unedited. It fails with `BadJoin` if a join can't be placed, but after an edit it may give a wrong text without failing. |

A `Join` has the `line` of the original that it followed (from 1), its byte offset `at` in the new
text, what it `removed`, and a `kind`:

| Kind | Example, with / for the break |
|-|-|
| `:spaced` | `the/boat` becomes `the boat` |
| `:closed_up` | `wait—/no` becomes `wait—no` |
| `:hyphen_dropped(evidence)` | `har-/bor` becomes `harbor` |
| `:hyphen_kept(evidence)` | `co-/op` becomes `co-op` |
| `:hyphen_suspended` | `pre-/and post-war` becomes `pre- and post-war` |

The evidence is the first of these that settles it: `:form`, `:document` (the commoner spelling
elsewhere), `:word_list`, or `:guess`. The guesses are the ones to proofread.

The document or the word list settles a split word only by spelling that whole word, with all its parts,
however many lines it's split over. So "today" doesn't settle `day-to-/day`, nor "day-to-day" `to-/day`.
The guess may still go by the parts, which gives `long-established` for `long-estab-/lished`.

A `:hyphen_suspended` join is always a guess to proofread too. A hyphen is taken to be suspended before
"and", "or" or "to" and a hyphenated word, if no spelling says otherwise, and that turns
`in-/to well-known` into `in- to well-known`.

Form settles these:

- A soft hyphen goes.
- A hyphen stays in a number, an address or a word with digits, and beside a Chinese, Japanese or Korean
  letter. An address may be split at hyphens over any number of lines.
- A non-breaking hyphen (U+2011) stays. Between letters or digits it gets no space, unless it's suspended.
- A hyphen after a letter goes if the next line repeats it before a lower-case letter, so Portuguese
  `guarda-/-chuva` becomes `guarda-chuva`. An address keeps both.

But if a word's only digits are at its end, after a letter of its second half, they may be a footnote's
number. So `infor-/mation1` is looked up as "information". If that settles nothing, its hyphen is kept,
as a guess.

## Comma-separated rows

Two neighboring lines that each have two or more separators are both rows, and are joined on neither
side. A separator is a comma or a semicolon that's directly followed by a letter or a digit, or by `"`
and then a letter or a digit. It doesn't count between two digits, or beside a Chinese or Japanese
letter.

## What's proved

These hold for every text, word list, width and list of passages, in all three ways to unwrap.

Two gaps apply to many of the rules below:

- The proofs limit what a join may do, but don't say that any join is made. It's only tested that wrapped
  lines do get joined, also over a page break.
- The rules look at a line without its indent and trailing spaces. Trimming those is only tested, and so is
  measuring lines, words and indents in columns.

| Proved | Where the proof stops |
|-|-|
| Unwrapping, `paragraphs`, `restore` and `WordList` always end, and never panic. | Memory may run out, and a line over 2^56 columns wide would panic. |
| Restoring an unwrapped text gives the original, byte for byte. | Saving the result as JSON and loading it is only tested, also if an earlier version saved it. |
| The joins are the only changes, and each is at the line that it names. | |
| A join removes one line ending, whitespace around it, and at most one hyphen just before that. It never removes a non-breaking hyphen, and adds at most one space. | |
| A join removes a form feed only at the very start of a line, where a sentence was found to run on. That's never after a line that ends in `.`, `!` or `?`, or before one that starts with `A` to `Z` or `0` to `9`. | The rest of telling whether a sentence runs on is only tested. So is telling a page break from another form feed. |
| A break is kept beside a blank line, and before a list item. | Recognizing an item is proved for `-`, `*`, `+`, and up to three digits with `.` or `)`, followed by a space or a tab. Other markers are only tested. |
| A break is kept where the next word would have fit with a sixth of its passage's width to spare. | Estimating the width is only tested. |
| A line that was recognized as a table's row or as verse is never joined on either side. | Recognizing them is only tested, except in the next two cases. |
| A line that was recognized as a page number or a running head is never joined on either side. | Recognizing one is proved for a line of the digits `0` to `9` that starts a page, or that only blank lines part from a page break below or from a form feed on a line by itself. Roman numerals, running heads and other form feeds are only tested. |
| A pair of fences, and every line between them, is joined on neither side. | |
| Two neighboring lines with two separators each are recognized as comma-separated rows. | Finding the separators is only tested. |
| Four or more capitalized lines are recognized as verse, if they'd otherwise be prose and no prose touches them. | Telling a capitalized line is only tested. A paragraph of prose whose lines all start with capitals counts too, and keeps its breaks. |
| A join leaves out its space only after a hyphen or a dash, before an em dash, or in Chinese or Japanese text. | Telling such text is only tested. So is keeping the space at a dash that stands apart. |
| A hyphen is dropped only if it's soft, inside a word, or repeated at the start of the next line. A soft one always goes with its break, and no other is dropped from an address that was found. | Finding addresses is only tested. So is telling a hyphen inside a word from one in a number, and which repeats to drop. |
| A split word gets the spelling that was counted more often for that whole word in the document, or else the one in the word list. If neither settles it, its join is a `:guess` or `:hyphen_suspended`. | This leaves out the hyphens that form settles. Finding the whole word and counting its spellings is only tested. |
| Every join is inside one reported passage. | |
| Passing the reported passages back, with the same original and word list, gives the same result. | A result that was saved before there were passages reports none, so it doesn't hold for that. |
| Given passages are reported as they were given. They're refused if, and only if, they don't start at line 1, are out of order, repeat a line or go past the last one. The error names the first bad one. | That a line ending at the very end of the text starts no other line is only tested. |
| Each found passage but the first starts at a line that isn't blank, after a blank line or a change of indent. If fewer than two are reported, the result is that of `unwrap`. | Which passages are found, and their widths, is only tested. |
| `paragraphs()` has every character of the unwrapped text but whitespace, in order. No paragraph is blank or holds a line ending. | That each is a whole line, with its spaces, is only tested. |

Also only tested: the rules for first-line indents, headings, and a stanza's byline, credit and numbers, which
width covers the most lines, the guesses at hyphens, that a non-breaking hyphen gets no space after it, and
that the examples above run in a project that adds the package. A script runs a 20 MB mailbox of 20,000
passages, with and without page breaks, which takes about two seconds each. Another runs a word that's split
over 300,000 lines. The tests in tests/ generate tables, comma-separated rows, poems, list items, spellings,
addresses, forms of hyphen, kinds of space, Chinese and Japanese text, novels, fences, page numbers, passages
and books with page breaks, and work out the right answers for themselves.

## Other limits

Much of what's only tested is a heuristic, and can be wrong.

Lines can be joined that belong apart:

- A paragraph whose last line is full runs into the next, unless a blank line or an indent parts them.
- Uncapitalized verse with even lines passes for prose, and so can a stanza of two or three lines.
- So can source code that has no fences, an address, and a list that has no markers or rare ones, such as
  `(aa)`.
- Mail that's quoted with `Ann>` or `:` is joined, which leaves those marks in mid-sentence.
- A table isn't recognized if its only gaps could all follow a list marker or end a sentence. Nor are
  rows whose cells are parted by single spaces, as in a file listing.
- Comma-separated rows pass for prose if they have only two columns, or a space after each comma. So
  does a row by itself, and one that's left with under two separators because its cells are numbers
  (`1,2,3`), are empty, start with a sign such as `-` or `$`, or are unquoted Chinese or Japanese.

Prose can stay broken:

- Justified prose isn't rejoined well if only indents part its paragraphs. Prose with two spaces between all
  its words is hardly rejoined at all, and nor is mail that was wrapped twice, into long and short lines.
- A paragraph with a hanging indent keeps its first break if its second line starts with a capital.
- A list item that's wrapped with no indent stays broken before a capital or a digit, unless it's the first.
- Prose passes for verse if four or more lines in a row start with capitals, and two or three can if the last
  is nearly full.
- A line with a `|` or five dots in it passes for a table's row.
- Prose passes for rows if two neighboring lines each leave out the space after two commas. Such
  lines also cut a poem in two, unless it's a capitalized stanza that stands apart, and the rest of it
  may then pass for prose.

A guess can be wrong:

- It can close up two words, as when `pre-/and postwar` becomes `preand postwar`, and in German
  `Ein-/und Ausfahrt`.
- It may go by the parts, so `day-to-/day` becomes `day-today` if the text has "today" and nothing spells
  "day-to-day".

So can these joins, with no guess reported:

- The words in an address count as spellings, so "coop.org" can turn `co-/op` into `coop`.
- A path or an option is no address, so `--no-/cache` loses a hyphen in a text that has "nocache". Without
  such a spelling it may still lose it, as a guess.
- Form keeps the hyphen of `O'-/Brien` and Catalan `col·-/lecció`, and closes up `10-/to 12 ton`.
- Scanners' `¬` and quoted-printable's `=` aren't taken for hyphens, which gives `har¬ bor`.
- A space is gained in a link that's broken after a slash, in a Thai phrase, and in a number in Japanese text.
- A space is lost in `Juan/—que`, `follows:-/That` and `Mr. B——/of`.
- A dash of two hyphens loses one if it's broken between them, as in `wait-/-no`.
