# Reviews

## 2027-01-07, after "Carry a sentence over a page break"

Below, ⏎ is a line break and ^ a form feed. The call is `unwrap`, with no width or word list unless one is
named.

### What I tried
- Real paragraphs wrapped at 25 to 100 columns: ragged or justified, parted by blank lines or by indents,
  with and without page breaks, at one width and with passages found. Also odd hyphens, links and line
  endings, and most of the limits that README.md names.
- 20,000 drawn texts with form feeds that aren't page breaks. All got the same answer as before the ticket.
- 20,000 more, with and without page breaks. A page break never added a join.
- 18 awkward texts of up to 9 MB, such as one huge line or a hyphen on every line. None took two seconds.

Each of the drawn and large texts was restored exactly after a trip through JSON, and nothing panicked.

### Bugs, worst first

**1. A word with two or more hyphens is mixed up with another word, and no guess is reported.**

    The clerk told us today that he will look after the day-to-
    day running of the harbor. Day-to-day costs are low today.

- Right: `day-to-day running`. That's the document's only spelling of the word (rule 6 in NOTES.md).
- Got: `day-today running`, by `:hyphen_dropped(:document)`, so it isn't among the joins to proofread.

If "day-to-day" is nowhere else, one "today" in the text or the word list is enough, where rule 9 asks for
a guess. `five-a-⏎side` likewise becomes `five-aside` in a text that has "aside". It goes the other way
too. With "today" in the word list:

    The clerk looks after our day-to-day costs, and he wrote to-
    day to say so.

- Right: `wrote today`, by the word list, since the document doesn't have that word.
- Got: `wrote to-day`, by `:hyphen_kept(:document)`.

**2. A link that runs over three lines loses a hyphen.**

    The plans for the wall are all at https://example.org/wall-
    plans/archive/nineteen/drawings/final/with/notes/sea/north-
    east.html, which shows the northeast side.

- Right: `…/sea/north-east.html`. A hyphen stays in an address (rule 6, and README.md).
- Got: `…/sea/northeast.html`, which is another link, by `:hyphen_dropped(:document)`. README.md says that
  a word that's split twice is guessed at, but this isn't reported as a guess. Without "northeast" in the
  text it is, and the hyphen is still dropped.

**3. Justified prose isn't rejoined well if only indents part its paragraphs, as in a book.**

      The  harbor  master  kept  a
    ledger of every boat that came
    in  before  dawn, and he wrote
    in it with  a  pencil  because
    ink would not dry in the fog.
      Nobody  else  could read his
    hand, so when he fell  ill  in
    the  spring the whole town had
    to guess who owed what.

- Right: two paragraphs, which is what a blank line between them gives. It's prose, every line but a
  paragraph's last is full, and README.md names no such limit.
- Got: the width 30, but the first paragraph in four pieces, with the breaks after lines 2, 3 and 4 kept.

Of 100 real paragraphs that groff justified in this layout, 21 came back whole at 40 columns, 68 at 60 and
75 at 72, with or without finding passages. With blank lines, or a ragged edge, 98 to 100 did.

**4. Addresses outvote the document's own spelling, and no guess is reported.** With "co-op" in the word
list:

    Write to info@coop.org or see www.coop.org if you are a co-
    op member. The co-op is open.

- Right: `co-op member`. The prose and the word list both spell it so (rule 6), and a host's name is no
  spelling of a word.
- Got: `coop member`, by `:hyphen_dropped(:document)`. Likewise a link to `example.org/harbor-master` keeps
  the hyphen of `harbor-⏎master`, though the word list has "harbormaster".

### Gaps for the owner to decide

These follow the rules as written, or README.md or NOTES.md names them. I saw each, and each could hurt.

- **Page numbers are joined into the text.** README.md says only that a sentence isn't carried past them.
  `har-⏎12⏎^bor` gives `har-12`, by `:form`, and `infor-⏎^xii⏎mation` gives `inforxii`, as a guess. A
  number at the right margin above `^and asked` gives `12 and asked`, even under a blank line. There and
  at `^xii`, the form feed goes. Should a number on a line by itself, beside a page break, stay apart?
- **A link that's broken after a slash gains a space,** as in `https://example.org/harbor/ wall/plans.html`.
  So does Thai that's broken inside a phrase. Rule 7 asks for that, and nothing marks the join.
- **A prose paragraph of four or more lines stays broken if each starts with a capital,** since it passes
  for verse. The GPL's "This program is distributed in the hope…" does at 72 columns, and German is prone
  to it.
- **Tables, lists and verse that aren't recognized are run into one line, with no warning.** I saw it with
  `gull, Ann Reed, herring, Wick` rows, two-column CSV, cells parted by single spaces, a list without
  markers, source code, even uncapitalized verse, and a couplet at the top of a page. Finding passages also
  joins narrow verse that stands between wide prose.
- **A paragraph whose last line is full runs into the next,** if no blank line or indent parts them.
- **Some joins lose a space or a hyphen, and aren't guesses:** `Juan⏎—que`, `follows:-⏎That`, `wait-⏎-no`
  and `Mr. B——⏎of`. `pre-⏎and postwar` and German `Ein-⏎und Ausfahrt` close up too, but are reported.
- **A word stays split at a page break before a capital,** as in `anti-⏎^American`.
- **`restore` can give a wrong text, without failing, after an edit.** With three bytes added before its
  only join, `har-⏎bor` came back as `-⏎harbor`.
