# hardwrap

A Stet package that rejoins text that was broken at a fixed width, such as a scan or an old mail. It
mends split words, leaves lists, verse and tables on their own lines, and returns a record of every
join, from which the original can be restored.

Add it to your project with `stet add PATH_TO_THIS_FOLDER text/hardwrap`.

```stet
import text/hardwrap { WordList }

fn main() {
  scan = """
    When he fell ill, the town had to esti-
    mate what the members of the fishing co-
    op owed for each of the following:
    - moorings
    - ice
    """

  found = hardwrap.unwrap(scan, WordList(["co-op", "estimate"]))
  for paragraph in found.paragraphs() { Console.print(paragraph) }
  Console.print("{hardwrap.restore(found.text, found.joins) == scan}")
}
```

    When he fell ill, the town had to estimate what the members of the fishing co-op owed for each of the following:
    - moorings
    - ice
    true

To try it on a file, build the demo. It takes a word list, one word to a line, as a second argument.

    stet build demo/main.stet -o tmp/unwrap
    tmp/unwrap demo/letter.txt

## Calls

| Call | What it does |
|-|-|
| `unwrap(text)` | Returns an `Unwrapped`, which has the new `text`, its `joins` and the `width`. If nothing seems wrapped, the width is none and the text is unchanged. It can be saved as JSON. |
| `unwrap(text, words, width: 72)` | The same, with a word list, or a width that you know, or both. |
| `WordList(words)` | Makes a word list, which you can use for many texts. |
| `found.paragraphs()` | The lines of the new text that aren't blank. A list item, a row or a line of verse is one each. |
| `restore(text, joins)` | Returns the original. Pass it the unwrapped text unedited. It fails with `BadJoin` if a join can't be placed, but doesn't notice every edit. |

A `Join` has the `line` of the original that it followed (from 1), its byte offset `at` in the new
text, what it `removed`, and a `kind`:

| Kind | Example, with / for the break |
|-|-|
| `:spaced` | `the/boat` becomes `the boat` |
| `:closed_up` | `wait—/no` becomes `wait—no` |
| `:hyphen_dropped(evidence)` | `har-/bor` becomes `harbor` |
| `:hyphen_kept(evidence)` | `co-/op` becomes `co-op` |
| `:hyphen_suspended` | `pre-/and post-war` becomes `pre- and post-war` |

The evidence is the first of these that settles it: `:form`, `:document` (the commoner spelling
elsewhere), `:word_list`, or `:guess`. The guesses are the ones to proofread.

A `:hyphen_suspended` join is always a guess to proofread too. A hyphen is taken to be suspended before
"and", "or" or "to" and a hyphenated word, if no spelling says otherwise, and that turns
`in-/to well-known` into `in- to well-known`.

Form settles these:

- A soft hyphen goes.
- A hyphen stays in a number, an address or a word with digits, and beside a Chinese, Japanese or Korean
  letter.
- A non-breaking hyphen (U+2011) stays. Between letters or digits it gets no space, unless it's suspended.
- A hyphen after a letter goes if the next line repeats it before a lower-case letter, so Portuguese
  `guarda-/-chuva` becomes `guarda-chuva`. An address keeps both.

But if a word's only digits are at its end, after a letter of its second half, they may be a footnote's
number. So `infor-/mation1` is looked up as "information". If that settles nothing, its hyphen is kept,
as a guess.

## Comma-separated rows

Two neighboring lines that each have two or more separators are both rows, and are joined on neither
side. A separator is a comma or a semicolon that's directly followed by a letter or a digit, or by `"`
and then a letter or a digit. It doesn't count between two digits, or beside a Chinese or Japanese
letter.

## What's proved

These hold for every text, word list and width.

| Proved | Where the proof stops |
|-|-|
| `unwrap`, `paragraphs`, `restore` and `WordList` always end, and never panic. | Memory may run out, and a line over 2^56 columns wide would panic. |
| Restoring an unwrapped text gives the original, byte for byte. | |
| The joins are the only changes, and each is at the line that it names. It removes whitespace that has one line ending in it, and at most one hyphen just before that, which is never a non-breaking one, and adds at most one space. | |
| A break is kept beside a blank line, and before a list item. | Recognizing an item is proved for `-`, `*`, `+`, and up to three digits with `.` or `)`, followed by a space or a tab. Other markers are only tested. |
| A break is kept where the next word would have fit with a sixth of the width to spare. | Measuring the line and the word is only tested. |
| A line that was recognized as a table's row or as verse is never joined on either side. | Recognizing rows is proved for two neighboring lines in which two separators each were found. Finding separators and recognizing other rows are only tested. So is recognizing verse, except for four or more capitalized lines that would otherwise be prose, with no prose touching them. Telling a capitalized line is only tested. |
| A join leaves out its space only after a hyphen or a dash, before an em dash, or in Chinese or Japanese text. A hyphen is dropped only if it's soft, inside a word, or repeated at the start of the next line. | Telling such text, a hyphen inside a word, and which repeats to drop, is only tested. So is keeping the space at a dash that stands apart. |
| When a split word is joined, it gets the spelling that was counted more often in the document, or else the one in the word list. A soft hyphen always goes. | This leaves out the other hyphens that form settles. Telling those, finding the word's halves and its footnote, and counting the spellings are only tested. |
| If neither the document nor the word list settles such a word, its join is a `:guess` or `:hyphen_suspended`. | The same parts are only tested. |
| `paragraphs()` has every character of the unwrapped text but whitespace, in order. No paragraph is blank or holds a line ending. | That each is a whole line, with its spaces, is only tested. |

Also only tested: the estimate of the width, that wrapped lines do get joined, the guesses at hyphens,
that a non-breaking hyphen is closed up, saving as JSON, loading what an earlier version saved, and that
the example above runs in a project that adds the package. The tests in tests/ draw tables,
comma-separated rows, poems, list items, spellings, forms of hyphen, kinds of space and unspaced text,
and work out the right answers for themselves.

Much of what's only tested is a heuristic, and can be wrong:

- A paragraph whose last line is full runs into the next, unless a blank line or an indent parts them.
- Uncapitalized verse with even lines passes for prose, and so can a stanza of two or three lines.
- So can source code, an address, and a list that has no markers or rare ones, such as `(aa)`.
- A table isn't recognized if its only gaps could all follow a list marker or end a sentence. Nor are
  rows whose cells are parted by single spaces, as in a file listing.
- Comma-separated rows pass for prose if they have only two columns, or a space after each comma. So
  does a row by itself, and one that's left with under two separators because its cells are numbers
  (`1,2,3`), are empty, start with a sign such as `-` or `$`, or are unquoted Chinese or Japanese.
- Prose passes for rows if two neighboring lines each leave out the space after two commas. Such
  lines also cut a poem in two, unless it's a capitalized stanza that stands apart, and the rest of it
  may then pass for prose.
- A guess can close up two words, as when `pre-/and postwar` becomes `preand postwar`.
- A word that's split twice is guessed at, since each hyphen is judged by the two pieces beside it.
- A space is lost in `Juan/—que` and in `follows:-/That`.
- A dash of two hyphens loses one if it's broken between them, as in `wait-/-no`.
