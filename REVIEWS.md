# Reviews

## 2027-01-07, after "Carry a sentence over a page break"

Below, ⏎ is a line break and ^ a form feed. The call is `unwrap`, with no width or word list unless one is
named.

### What I tried
- Real paragraphs wrapped at 25 to 100 columns: ragged or justified, parted by blank lines or by indents,
  with and without page breaks, at one width and with passages found. Also odd hyphens, links and line
  endings, and most of the limits that README.md names.
- 20,000 drawn texts with form feeds that aren't page breaks. All got the same answer as before the ticket.
- 20,000 more, with and without page breaks. A page break never added a join.
- 18 awkward texts of up to 9 MB, such as one huge line or a hyphen on every line. None took two seconds.

Each of the drawn and large texts was restored exactly after a trip through JSON, and nothing panicked.

### Bugs, worst first

**1. A word with two or more hyphens is mixed up with another word, and no guess is reported.**

    The clerk told us today that he will look after the day-to-
    day running of the harbor. Day-to-day costs are low today.

- Right: `day-to-day running`. That's the document's only spelling of the word (rule 6 in NOTES.md).
- Got: `day-today running`, by `:hyphen_dropped(:document)`, so it isn't among the joins to proofread.

If "day-to-day" is nowhere else, one "today" in the text or the word list is enough, where rule 9 asks for
a guess. `five-a-⏎side` likewise becomes `five-aside` in a text that has "aside". It goes the other way
too. With "today" in the word list:

    The clerk looks after our day-to-day costs, and he wrote to-
    day to say so.

- Right: `wrote today`, by the word list, since the document doesn't have that word.
- Got: `wrote to-day`, by `:hyphen_kept(:document)`.

**2. A link that runs over three lines loses a hyphen.**

    The plans for the wall are all at https://example.org/wall-
    plans/archive/nineteen/drawings/final/with/notes/sea/north-
    east.html, which shows the northeast side.

- Right: `…/sea/north-east.html`. A hyphen stays in an address (rule 6, and README.md).
- Got: `…/sea/northeast.html`, which is another link, by `:hyphen_dropped(:document)`. README.md says that
  a word that's split twice is guessed at, but this isn't reported as a guess. Without "northeast" in the
  text it is, and the hyphen is still dropped.

**3. Justified prose isn't rejoined well if only indents part its paragraphs, as in a book.**

      The  harbor  master  kept  a
    ledger of every boat that came
    in  before  dawn, and he wrote
    in it with  a  pencil  because
    ink would not dry in the fog.
      Nobody  else  could read his
    hand, so when he fell  ill  in
    the  spring the whole town had
    to guess who owed what.

- Right: two paragraphs, which is what a blank line between them gives. It's prose, every line but a
  paragraph's last is full, and README.md names no such limit.
- Got: the width 30, but the first paragraph in four pieces, with the breaks after lines 2, 3 and 4 kept.

Of 100 real paragraphs that groff justified in this layout, 21 came back whole at 40 columns, 68 at 60 and
75 at 72, with or without finding passages. With blank lines, or a ragged edge, 98 to 100 did.

**4. Addresses outvote the document's own spelling, and no guess is reported.** With "co-op" in the word
list:

    Write to info@coop.org or see www.coop.org if you are a co-
    op member. The co-op is open.

- Right: `co-op member`. The prose and the word list both spell it so (rule 6), and a host's name is no
  spelling of a word.
- Got: `coop member`, by `:hyphen_dropped(:document)`. Likewise a link to `example.org/harbor-master` keeps
  the hyphen of `harbor-⏎master`, though the word list has "harbormaster".

### Gaps for the owner to decide

These follow the rules as written, or README.md or NOTES.md names them. I saw each, and each could hurt.

- **Page numbers are joined into the text.** README.md says only that a sentence isn't carried past them.
  `har-⏎12⏎^bor` gives `har-12`, by `:form`, and `infor-⏎^xii⏎mation` gives `inforxii`, as a guess. A
  number at the right margin above `^and asked` gives `12 and asked`, even under a blank line. There and
  at `^xii`, the form feed goes. Should a number on a line by itself, beside a page break, stay apart?
- **A link that's broken after a slash gains a space,** as in `https://example.org/harbor/ wall/plans.html`.
  So does Thai that's broken inside a phrase. Rule 7 asks for that, and nothing marks the join.
- **A prose paragraph of four or more lines stays broken if each starts with a capital,** since it passes
  for verse. The GPL's "This program is distributed in the hope…" does at 72 columns, and German is prone
  to it.
- **Tables, lists and verse that aren't recognized are run into one line, with no warning.** I saw it with
  `gull, Ann Reed, herring, Wick` rows, two-column CSV, cells parted by single spaces, a list without
  markers, source code, even uncapitalized verse, and a couplet at the top of a page. Finding passages also
  joins narrow verse that stands between wide prose.
- **A paragraph whose last line is full runs into the next,** if no blank line or indent parts them.
- **Some joins lose a space or a hyphen, and aren't guesses:** `Juan⏎—que`, `follows:-⏎That`, `wait-⏎-no`
  and `Mr. B——⏎of`. `pre-⏎and postwar` and German `Ein-⏎und Ausfahrt` close up too, but are reported.
- **A word stays split at a page break before a capital,** as in `anti-⏎^American`.
- **`restore` can give a wrong text, without failing, after an edit.** With three bytes added before its
  only join, `har-⏎bor` came back as `-⏎harbor`.

## 2027-01-07, a second look at the same code

The notation and the default call are as above. The code hasn't changed, so the four bugs above are still open.

### What I tried
- Layouts that the first review didn't try, built from 100 real paragraphs at 40, 60 and 72 columns: dialogue,
  hanging and tab indents, numbered lists, doubled spaces, `fmt`'s uneven lines and proportional type. Tab
  indents, lists that hang, and proportional type gave 98 to 100 back, and `fmt` 93 to 97. The rest is below.
- Poems with bylines, credits and line numbers, other ways to quote mail, and other marks for a split word.
- 466 real READMEs, release notes and mails (6 MB), at one width and with passages found. I read a sample of
  the joins, and compared the two answers.
- Changing one argument on a 4 MB text: a list of 500,000 words, the widths 1 and 2^63 - 1, and a passage at
  every line. None took a second. Unwrapping the 100 paragraphs when they weren't wrapped broke none.

Every text was restored exactly after a trip through JSON, and nothing panicked.

### Bugs, worst first

Each example gives the same wrong answer when passages are found.

**1. A paragraph of one line runs into the next, though an indent parts them.** In a novel, that gives one
speaker's words to another.

      The clerk came down to the quay at dawn, and he found
    the harbor master there, counting the boats.
      "Did you leave the north gate open last night, Ann?"
      "No."

- Right: three paragraphs. README.md says that a full last line runs on "unless a blank line or an indent parts
  them", and the indent does part these if the question takes two lines.
- Got: two. The second is `"Did you leave the north gate open last night, Ann?" "No."`, by a `:spaced` join.

In 300 drawn paragraphs, of which 240 were speeches, 13 or 14 ran into the next at each width. With blank lines
between them, 299 or 300 came back whole.

**2. A capitalized poem is run into one line if a byline or a credit in lower case touches it.**

    by John Milton
    Of Man's first disobedience, and the fruit
    Of that forbidden tree whose mortal taste
    Brought death into the World, and all our woe,
    With loss of Eden, till one greater Man
    Restore us, and regain the blissful seat,

- Right: unchanged, as it is with "By" for "by". Verse stays as it was (SPEC.md, and rule 5 in NOTES.md). The
  proof leaves this case out, but README.md's limits on verse name only uncapitalized or shorter stanzas.
- Got: the five lines of verse as one line. With the poem's first twelve lines, all twelve were joined.

A quatrain with `(from Sonnet 116)` under it is joined too, credit and all. So is part of a quatrain whose third
line has a number in the right margin, as in a school edition:

    Let me not to the marriage of true minds
    Admit impediments. Love is not love
    Which alters when it alteration finds,        5
    Or bends with the remover to remove.

- Right: unchanged, as it is without the number, or with it on any other line.
- Got: the first two lines as one.

**3. Prose with two spaces between all its words is hardly rejoined at all.** Some OCR programs write it so.

    The  harbor  master  wrote  to  the  council  in  May  about  the  wall
    and  asked  for  money  to  mend  it  before  the  winter  storms  came
    in  from  the  west,  since  the  boats  had  no  other  shelter  along
    that  coast.

- Right: one paragraph. It's a scan of wrapped prose, no next word would have fit, and no gap runs through all
  its lines. Neither README.md nor NOTES.md names such a limit.
- Got: no width and no join. Giving the width 71 changes nothing.

Of 100 real paragraphs, 0 came back whole from 40 columns, 1 from 60 and 5 from 72. With single spaces, 99 or
100 did.

**4. A paragraph with a hanging indent stays broken if its second line starts with a capital.**

    The harbor master wrote to the council at the end of last
        May about the wall, and asked for money to mend it
        before the winter storms came.

- Right: one paragraph. NOTES.md says that a change of indent keeps a break "unless it's a first-line or hanging
  indent, or the sentence runs on in lower case".
- Got: the break after line 1 is kept. With "year" for "May", it's joined.

Of 100 real paragraphs in this layout, 88 to 95 came back whole.

**5. A list item that's wrapped with no indent stays broken before a capital or a digit, unless it's the first.**
A mail program wraps lists that way.

    1. The clerk is to send the bill for the new north gate to
    Ann Reed, who will pay it.
    2. The clerk is to send the bill for the new south gate to
    Ann Reed, who will pay it.

- Right: two lines, since "a wrapped list item is rejoined" (NOTES.md), and the break is in mid-sentence after a
  full line.
- Got: the first item is rejoined, and the second isn't. `14th of June` stays apart in the same way, and
  `anti-⏎American` stays split.

Of 100 real items, 93 to 95 came back whole. All did when their later lines were indented.

### More gaps for the owner to decide

I saw each of these, and each could hurt.

- **Finding passages can leave broken what `unwrap` joins.** A two-line paragraph at 60 columns, between two
  quotations at 30, goes into their passage and keeps its break, though the rest of the text is at 60. In one
  real file of release notes, where lists without markers passed for narrow passages, 167 of `unwrap`'s 1,807
  joins were lost, though more were gained.
- **Only three characters count as a hyphen that can go.** Some OCR programs mark a split with `¬`, and raw
  quoted-printable mail does with `=`. They give `har¬ bor` and `har= bor`, and nothing marks the join.
- **Mail that's quoted with `Ann>` or `:` is joined,** which leaves those marks in mid-sentence.
- **Mail that was wrapped twice, into long and short lines by turns, is left as it is.** Even its full lines
  aren't joined.
- **Prose of two or three lines also stays broken if each starts with a capital,** when its last line is at
  least two thirds full (and, for two, the first ends in a comma or a stop). README.md warns only of four or more.
- **Some hyphens are wrongly settled by `:form`, so they aren't guesses.** `10-⏎to 12 ton` gives `10-to 12 ton`,
  and `20-⏎through 30-ton` closes up too. `O'-⏎Brien` and Catalan `col·-⏎lecció` keep their hyphens, though the
  document spells them without.
- **A path or an option isn't an address.** `/usr/share/common-⏎licenses` loses its hyphen, as a guess.
  `--no-⏎cache` loses it by `:document`, in a text that has "nocache".
- **A number that's broken in Japanese gains a space,** as in `20⏎23年`.
- **A line of prose with a `|` or five spaced dots in it is joined on neither side,** and README.md doesn't say so.
