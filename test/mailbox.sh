#!/bin/sh
# Runs the demo on a mailbox of over 20 MB, whose mails are wrapped at 72 and 40 in turn. Every
# paragraph has to come back, and each mail has to be listed as a passage. Then it runs again, with
# a page break at every line that starts in lower case.
set -eu

scratch=$(mktemp -d)
trap 'rm -rf "$scratch"' EXIT
stet build demo/main.stet -o "$scratch/unwrap"

mails=20000

# Prints the mailbox, with its paragraphs wrapped at these two widths.
mailbox() {
  awk -v mails="$mails" -v even="$1" -v odd="$2" '
    function wrap(width,   size, words, at, line, text) {
      size = split(paragraph, words, " ")
      line = words[1]
      for (at = 2; at <= size; at++) {
        if (length(line) + 1 + length(words[at]) <= width) line = line " " words[at]
        else { text = text line "\n"; line = words[at] }
      }
      return text line "\n\n"
    }
    BEGIN {
      paragraph = "The harbor master kept a ledger of every boat that came in before dawn, and he " \
        "wrote in it with a pencil because ink would not dry in the fog. Nobody else could read " \
        "his hand, so when he fell ill in the spring the whole town had to guess who owed what, " \
        "and it turned out that most of them guessed a good deal higher than he would have asked."
      bodies[0] = wrap(even)
      bodies[1] = wrap(odd)
      for (mail = 0; mail < mails; mail++) {
        body = bodies[mail % 2]
        printf "From: Ann Reed\nSubject: Ledger %d\n\n%s%s%s", mail, body, body, body
      }
    }'
}

mailbox 72 40 > "$scratch/wrapped.txt"
mailbox 1000 1000 > "$scratch/expected.txt"
test "$(wc -c < "$scratch/wrapped.txt")" -gt 20000000

# This takes a few seconds. The limit leaves room for a slow machine, but not for quadratic work.
timeout 60 "$scratch/unwrap" --passages "$scratch/wrapped.txt" \
  > "$scratch/printed.txt" 2> "$scratch/log.txt"
cmp "$scratch/expected.txt" "$scratch/printed.txt"
test "$(grep -c 'a passage of width' "$scratch/log.txt")" -eq "$mails"

awk '/^[a-z]/ { printf "\f" } { print }' "$scratch/wrapped.txt" > "$scratch/paged.txt"
timeout 60 "$scratch/unwrap" --passages "$scratch/paged.txt" \
  > "$scratch/printed.txt" 2> "$scratch/paged_log.txt"
cmp "$scratch/expected.txt" "$scratch/printed.txt"
cmp "$scratch/log.txt" "$scratch/paged_log.txt"
