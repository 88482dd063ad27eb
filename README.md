# hardwrap

Text that's copied from a scan or an old mail has a line break at the end of every line. This Stet package
rejoins such text into paragraphs. It mends the words that were split, and leaves lists, verse and tables on
their own lines. It also returns a record of every join, from which you can restore the original.

## Unwrapping a text

Add the package to your project with `stet add PATH_TO_THIS_FOLDER text/hardwrap`, and call `unwrap`. The
word list is optional.

```stet
import text/hardwrap { WordList }

fn main() {
  scan = """
    When he fell ill, the town had to esti-
    mate what the members of the fishing co-
    op owed for each of the following:
    - moorings
    - ice
    """

  found = hardwrap.unwrap(scan, WordList(["co-op", "estimate"]))
  for paragraph in found.paragraphs() { Console.print(paragraph) }
  Console.print("{hardwrap.restore(found.text, found.joins) == scan}")
}
```

    When he fell ill, the town had to estimate what the members of the fishing co-op owed for each of the following:
    - moorings
    - ice
    true

`unwrap` estimates the width that the text was wrapped at, and takes out a break only if the next word
wouldn't clearly have fit. It decides whether a line's final hyphen is real by how the rest of the text, or
else your word list, spells that word. Where it has to guess, the record says so.

To try it on a file, build the demo. It takes a word list, one word to a line, as a second argument, and
lists its guesses on standard error. With `--passages` it finds the passages too, and lists those.

    stet build demo/main.stet -o tmp/unwrap
    tmp/unwrap demo/letter.txt
    tmp/unwrap --passages demo/letter.txt

The rest of this page gives the [calls](#calls), [what's proved and what's only tested](#whats-proved), the
[rules](#rules) in detail, their [limits](#limits), and [where things are](#where-things-are) in the code. In
its examples, / stands for a line break and ^ for a form feed.

## Calls

| Call | What it does |
|-|-|
| `unwrap(text)` | Returns an `Unwrapped`, which has the new `text`, its `joins`, the `width`, and `passages`, which lists one. If nothing seems wrapped, there's no width and no passage, and the text is unchanged. It can be saved as JSON. |
| `unwrap(text, words, width: 72)` | The same, with a word list, or a width that you know, or both. |
| `unwrap_finding_passages(text, words)` | Finds the passages, and unwraps each at its own width. The result's `width` is the one that covers the most lines, or the wider on a tie. The word list is optional. |
| `unwrap_with_passages(text, passages, words)` | The same, with the passages that you give. It fails with `BadPassage` if they're out of place. |
| `WordList(words)` | Makes a word list, which you can use for many texts. |
| `found.paragraphs()` | The lines of the new text that aren't blank. A list item, a row or a line of verse is one each. |
| `restore(text, joins)` | Returns the original. Pass it the unwrapped text unedited. It fails with `BadJoin` if a join can't be placed, but after an edit it may give a wrong text without failing. |

### The record of joins

A `Join` has the `line` of the original that it followed (from 1), its byte offset `at` in the new text, what
it `removed`, and a `kind`.

| Kind | Example |
|-|-|
| `:spaced` | `the/boat` becomes `the boat` |
| `:closed_up` | `wait—/no` becomes `wait—no` |
| `:hyphen_dropped(evidence)` | `har-/bor` becomes `harbor` |
| `:hyphen_kept(evidence)` | `co-/op` becomes `co-op` |
| `:hyphen_suspended` | `pre-/and post-war` becomes `pre- and post-war` |

The evidence is the first of these that settles the hyphen: `:form`, `:document` (the commoner spelling
elsewhere), `:word_list`, or `:guess`. The guesses are the ones to proofread, and a `:hyphen_suspended` join is
always a guess too.

### Texts with several widths

`unwrap` uses one width for the whole text. If parts of it were wrapped at other widths, as a book's quotations
or the mails in a mailbox are, have those passages found, or give them yourself. Each is unwrapped at its own
width. Spellings still come from the whole text, and there's one record of joins.

```stet
import text/hardwrap { Passage }

fn main() {
  mails = """
    The harbor master wrote to the council in May about the wall
    and asked for money to mend it before the winter storms came
    in from the west, since the boats had no other shelter along
    that coast.

    We have read your letter twice
    and we agree that the old wall
    must be mended before the har-
    bor freezes.
    """

  found = hardwrap.unwrap_finding_passages(mails)
  for passage in found.passages { Console.print("line {passage.first_line}: {passage.width}") }

  given = [Passage { first_line: 1, width: 60 }, Passage { first_line: 6, width: 32 }]
  corrected = hardwrap.unwrap_with_passages(mails, given) catch e {
    Console.print("{e}")
    return
  }

  Console.print(corrected.paragraphs()[1])
}
```

    line 1: 60
    line 6: 30
    We have read your letter twice and we agree that the old wall must be mended before the harbor freezes.

A `Passage` has its `first_line` in the original (from 1) and its `width`, which counts the indent. It lasts
until the next one starts, and no join crosses from one to another.

The passages that you give are used as they are, and may start at any line. The first has to start at line 1,
and each other one at a later line of the text. Otherwise the call fails with `BadPassage`, whose `index`
(from 0) is that of the first bad one. An empty list leaves the text unchanged.

## What's proved

In short, it's proved that only whitespace and line-end hyphens are removed, that the record restores the
original, and that certain breaks always stay. It's only tested that the right lines get joined.

The rows below hold for every text, word list, width and list of passages, in all three ways to unwrap unless
they name one. A row's name stands above its claim in the code. Two gaps apply to many of them:

- The proofs limit what a join may do, but don't say that any join is made. It's only tested that wrapped
  lines do get joined, also over a page break.
- The rules look at a line without its indent and trailing spaces. Trimming those is only tested, and so is
  measuring lines, words and indents in columns.

| Name | Proved | Where the proof stops |
|-|-|-|
| Always ends | Unwrapping, `paragraphs`, `restore` and `WordList` always end, and never panic. | Memory may run out, and a line over 2^56 columns wide would panic. |
| Restores | Restoring an unwrapped text gives the original, byte for byte. | Saving the result as JSON and loading it is only tested, also if an earlier version saved it. |
| No other changes | The joins are the only changes, and each is at the line that it names. | |
| Only breaks go | A join removes one line ending, whitespace around it, and at most one hyphen just before that. It never removes a non-breaking hyphen, and adds at most one space. | |
| Form feeds | A join removes a form feed only at the very start of a line, where a sentence was found to run on. That's never after a line that ends in `.`, `!` or `?`, or before one that starts with `A` to `Z` or `0` to `9`. | The rest of telling whether a sentence runs on is only tested. So is telling a page break from another form feed. |
| Kept breaks | A break is kept beside a blank line, and before a list item. | Recognizing an item is proved for `-`, `*`, `+`, and up to three digits with `.` or `)`, followed by a space or a tab. Other markers are only tested. |
| Kept breaks | A break is kept where the next word would have fit with a sixth of its passage's width to spare. | Estimating the width is only tested. |
| Kept breaks | Every join is inside one reported passage, so the break between two passages is kept. | |
| Tables and verse | A line that was recognized as a table's row or as verse is never joined on either side. | Recognizing them is only tested, except in the next two cases. |
| Separated rows | Two neighboring lines with two separators each are recognized as comma-separated rows. | Finding the separators is only tested. |
| Stanzas | Four or more capitalized lines are recognized as verse, if they'd otherwise be prose and no prose touches them. | Telling a capitalized line is only tested. A paragraph of prose whose lines all start with capitals counts too, and keeps its breaks. |
| Page numbers | A line that was recognized as a page number or a running head is never joined on either side. | Recognizing one is proved for a line of the digits `0` to `9` that starts a page, or that only blank lines part from a page break below or from a form feed on a line by itself. Roman numerals, running heads and other form feeds are only tested. |
| Fences | A pair of fences, and every line between them, is joined on neither side. | |
| Spaces and hyphens | A join leaves out its space only after a hyphen or a dash, before an em dash, or in Chinese or Japanese text. | Telling such text is only tested. So is keeping the space at a dash that stands apart. |
| Spaces and hyphens | A hyphen is dropped only if it's soft, inside a word, or repeated at the start of the next line. None but a soft one is dropped from an address that was found. | Finding addresses is only tested. So is telling a hyphen inside a word from one in a number, and which repeats to drop. |
| Spellings | A split word gets the spelling that was counted more often for that whole word in the document, or else the one in the word list. If neither settles it, its join is a `:guess` or `:hyphen_suspended`. A soft hyphen always goes with its break. | This leaves out the other hyphens that form settles. Finding the whole word and counting its spellings is only tested. |
| Given passages | Given passages are reported as they were given. They're refused if, and only if, they don't start at line 1, are out of order, repeat a line or go past the last one. The error names the first bad one. | That a line ending at the very end of the text starts no other line is only tested. |
| Found passages | Each found passage but the first starts at a line that isn't blank, after a blank line or a change of indent. If fewer than two are reported, the result is that of `unwrap`. | Which passages are found, and their widths, is only tested. |
| One width | If `unwrap` is given a width, it reports that one. It reports one passage, at its width and from line 1, or none if it has no width. | |
| Passing back | Passing the reported passages back, with the same original and word list, gives the same result. | A result that was saved before there were passages reports none, so it doesn't hold for that. |
| Paragraphs | `paragraphs()` has every character of the unwrapped text but whitespace, in order. No paragraph is blank or holds a line ending. | That each is a whole line, with its spaces, is only tested. |

### What's only tested

Besides the table's last column, these are only tested:

- The rules for first-line indents, for headings, and for a stanza's byline, credit and numbers are followed.
- The reported width is the one that covers the most lines.
- Hyphens are guessed at as described, and a non-breaking one gets no space after it.
- The examples above run in a project that adds the package.
- Large texts don't take long. One script runs a 20 MB mailbox of 20,000 passages, with and without page
  breaks, which takes about two seconds each. Another runs a word that's split over 300,000 lines.

The tests generate tables, comma-separated rows, poems, list items, spellings, addresses, forms of hyphen, kinds
of space, Chinese and Japanese text, novels, fences, page numbers, passages and books with page breaks, and work
out the right answers for themselves.

## Rules

Apart from those for finding passages, these hold in all three ways to unwrap. NOTES.md has the finer points.

### Hyphens

A hyphen's form settles these cases:

- A soft hyphen goes.
- A hyphen stays in a number or an address, beside a Chinese, Japanese or Korean letter, and where either of
  the two parts beside it has a digit. An address may be split at hyphens over any number of lines.
- A non-breaking hyphen (U+2011) stays. Between letters or digits it gets no space, unless it's suspended.
- A hyphen after a letter goes if the next line repeats it before a lower-case letter, so Portuguese
  `guarda-/-chuva` becomes `guarda-chuva`. An address keeps both.

But if the only digits in those two parts are at the end of the second, after a letter, they may be a footnote's
number. So `infor-/mation1` is looked up as "information". If that settles nothing, its hyphen is kept, as a
guess.

The document or the word list settles a split word only by spelling that whole word, with all its parts,
however many lines it's split over. So "today" doesn't settle `day-to-/day`, nor "day-to-day" `to-/day`.
The guess may still go by the parts, which gives `long-established` for `long-estab-/lished`.

A hyphen is taken to be suspended before "and", "or" or "to" and a hyphenated word, if no spelling says otherwise.

### What stays apart

**Paragraphs that an indent parts.** Where first-line indents part the paragraphs, a line with that indent
after a finished sentence starts a new one. The text has to show the indent, by a paragraph that touches
another, and whose first line is wrapped in mid-sentence. But a run of full lines at that indent is a
quotation, and is rejoined, if any of its breaks is in mid-sentence.

**Headings.** A paragraph's first line stays apart if it has capitals, no lower case and no hyphen at its
end, and the next line starts with a capital and has lower case.

**Comma-separated rows.** Two neighboring lines that each have two or more separators are both rows, and are
joined on neither side. A separator is a comma or a semicolon that's directly followed by a letter or a digit,
or by `"` and then a letter or a digit. It doesn't count between two digits, or beside a Chinese or Japanese
letter.

**A stanza's byline, credit and numbers.** Four or more capitalized lines keep their breaks, and so does a
byline or a credit that touches them. A byline is one line that starts with "by", and a credit is one line in
round or square brackets. A line may have a number at either end, two or more spaces or a tab from the text.

**Code between fences.** A fence is a line that starts with three backticks, after any indent. Fences pair
off from the top, and a pair and the lines between them are joined on neither side. A last fence with no
partner keeps only its own line.

**Page numbers.** A line of only digits, or only a Roman numeral, is joined on neither side if there's
nothing but whitespace between it and a form feed, before or after. The form feed stays. The same goes for
a running head that starts a page with such a number and three or more spaces.

### Page breaks

A page break is a single form feed at the very start of a line that has text on it. It takes no columns, and is
no part of the line's indent or first word. A line with a form feed anywhere else, or with nothing but a form
feed, is joined on neither side.

A sentence is carried over a page break if the line before doesn't end a sentence, and the new page starts in
lower case. So `har-/^bor` becomes `harbor`, and the form feed is in what that join `removed`. Any other page
break stays, with its form feed. Either way, a page's first line is joined to its second as any other line
would be.

A page break also stays wherever a plain break would: after a short line, before a list item, beside a blank
line, a table, verse, quoted mail or a line that's far too long, and where a passage starts. One that stays
sets off a stanza of four or more lines, as a blank line would.

### Finding passages

- A passage starts only after a blank line, or where the indent changes.
- It needs evidence: three full lines in a row, each followed by more of its paragraph or list item.
  Tables, verse and quoted mail are no evidence.
- Lines without evidence go with the neighbor whose width explains their mid-sentence breaks. If both or
  neither do, they go with the wider.
- Neighbors that one width explains are one passage, so widths within about a sixth aren't told apart.
- If fewer than two are found, the answer is that of `unwrap`.

## Limits

Much of what's only tested is a heuristic, and can be wrong.

### Lines can be joined that belong apart

- A paragraph whose last line is full runs into the next, unless a blank line or an indent parts them. Even
  with an indent, a nearly full speech that breaks off at a dash or a comma is no finished sentence, and runs on.
- A paragraph of one line is joined to a quotation at the first-line indent, if the line between them is full.
- A full heading runs on if it has any lower case, takes two lines, or is joined to a full line above.
- Uncapitalized verse with even lines passes for prose, and so can a stanza of two or three lines.
- A line in lower case that touches a stanza can get it joined, unless it's a byline or a credit. "translated by
  John Dryden" is neither. A byline is taken for prose if the line above seems wrapped onto it, and it ends in a
  stop or runs on in lower case.
- Numbers on neighboring lines of a stanza are taken for a table's unless they go up by one, and the other lines
  may then be joined.
- Source code that has no fences passes for prose, and `~~~` is no fence. A stray fence, or one that's shown
  inside another pair, shifts every later pair, so that code may be joined and prose stays broken.
- A postal address can pass for prose, and so can a list that has no markers or rare ones, such as `(aa)`.
- Mail that's quoted with `Ann>` or `:` is joined, which leaves those marks in mid-sentence.
- A table isn't recognized if its only gaps could all follow a list marker or end a sentence. Nor are
  rows whose cells are parted by single spaces, as in a file listing.
- Comma-separated rows pass for prose if they have only two columns, or a space after each comma. So
  does a row by itself, and one that's left with under two separators because its cells are numbers
  (`1,2,3`), are empty, start with a sign such as `-` or `$`, or are unquoted Chinese or Japanese.
- `- 12 -`, `Page 12` and a number with no form feed beside it aren't recognized as page numbers, nor is any
  running head but the kind above. They may be joined.

### Prose can stay broken

- Justified prose isn't rejoined well if only indents part its paragraphs. Prose with two spaces between all
  its words is hardly rejoined at all, and nor is mail that was wrapped twice, into long and short lines.
- A paragraph with a hanging indent keeps its first break if its second line starts with a capital.
- A list item that's wrapped with no indent stays broken before a capital or a digit, unless it's the first.
- Prose passes for verse if four or more lines in a row start with capitals, and two or three can if the last
  is nearly full.
- A line with a `|` or five dots in it passes for a table's row.
- Prose passes for rows if two neighboring lines each leave out the space after two commas. Such
  lines also cut a poem in two, unless it's a capitalized stanza that stands apart, and the rest of it
  may then pass for prose.
- A quotation at the first-line indent keeps its breaks if every line of it ends a sentence.
- Prose keeps its first break if it starts with a whole line of capitals, and goes on with a capital.
- A sentence isn't carried over a page break if it goes on with a capital, such as a name, so
  `anti-/^American` stays split. Nor is it if it goes on with a digit, a hyphen or a script that has no case,
  or after a colon or an abbreviation's full stop.
- A sentence stays broken at a page number or a running head, and so does a split word. A year, or a word such
  as "I" or "mix", passes for a page number if it's alone on a line beside a form feed.

### A guess at a hyphen can be wrong

- It can close up two words, as when `pre-/and postwar` becomes `preand postwar`, and in German
  `Ein-/und Ausfahrt`.
- It may go by the parts, so `day-to-/day` becomes `day-today` if the text has "today" and nothing spells
  "day-to-day".
- It can take a hyphen to be suspended when it isn't, which turns `in-/to well-known` into `in- to well-known`.

### A join can be wrong with no guess reported

- The words in an address count as spellings, so "coop.org" can turn `co-/op` into `coop`.
- A path or an option is no address, so `--no-/cache` loses a hyphen in a text that has "nocache". Without
  such a spelling it may still lose it, as a guess.
- Form keeps the hyphen of `O'-/Brien` and Catalan `col·-/lecció`, and closes up `10-/to 12 ton`.
- Scanners' `¬` and quoted-printable's `=` aren't taken for hyphens, which gives `har¬ bor`.
- A space is gained in a link that's broken after a slash, in a Thai phrase, and in a number in Japanese text.
- A space is lost in `Juan/—que`, `follows:-/That` and `Mr. B——/of`.
- A dash of two hyphens loses one if it's broken between them, as in `wait-/-no`.

### Passages can be missed or misplaced

Giving the passages yourself gets around each of these.

- A short quotation, of three lines or fewer, is missed. So is one that's under 20 columns wide and splits
  no word, or that has neither a blank line nor an indent to set it off.
- Even, uncapitalized verse may pass for a narrow passage, and is then joined. So may a list that has no
  markers.
- A short paragraph between two narrower quotations goes into their passage, and keeps breaks that `unwrap`
  would take out.
- If a paragraph's first line is indented just like the quotation that it touches above, the passage can
  only start at its second line, so the first keeps its break.

## Where things are

hardwrap.stet has the calls and their claims, whose terms are in promises.stet. A call splits the text into lines
(text/), decides which breaks are wraps (layout/), decides how each is joined (words/), and then makes the joins
(text/joins.stet).

| Rule | Code | Its tests in tests/ |
|-|-|-|
| Widths and kept breaks | layout/margins, breaks | widths, kept_breaks |
| Passages | layout/passages, division | given_passages, found_passages |
| Lists | layout/lists | lists |
| Tables | layout/tables | tables, separated_rows |
| Verse | layout/verse, stanzas | verse, annotated_verse |
| Indents, headings and fences | layout/indents, headings, fences | first_line_indents, headings, fences |
| Pages | text/pages, layout/breaks | page_breaks, page_numbers, paged_books |
| Spaces, Chinese and Japanese | text/lines, words/seams | spaces, unspaced |
| A hyphen's form | text/hyphens, words/seams, addresses | hyphen_forms, addresses |
| Spellings | words/pieces, spellings, clues | spellings, whole_words |

hardwrap.tests has what holds of every result, and some modules have tests of their own beside them. The shared
helpers are in samples.tests, tests/ways.tests and tests/frames.tests. To check everything, run
`stet prove --thorough`, and then `stet test --thorough --scripts`, which also runs the scripts in test/.
