#!/bin/sh
# Runs the demo on the texts that make the most work of looking up whole words: one word that's split
# over 300,000 lines, and 60,000 split words whose letters the text hyphenates in as many ways.
set -eu

scratch=$(mktemp -d)
trap 'rm -rf "$scratch"' EXIT
stet build demo/main.stet -o "$scratch/unwrap"

# Each takes about a second. The limit leaves room for a slow machine, but not for quadratic work.
expect_guesses() {
  timeout 30 "$scratch/unwrap" "$scratch/text.txt" > /dev/null 2> "$scratch/log.txt"
  test "$(grep -c 'guessed at a hyphen' "$scratch/log.txt")" -eq "$1"
}

awk 'BEGIN { for (line = 0; line < 300000; line++) print "ab-"; print "c" }' > "$scratch/text.txt"
expect_guesses 300000

awk 'BEGIN {
  for (word = 0; word < 60000; word++) {
    for (joint = 0; joint < 17; joint++) printf int(word / 2 ^ joint) % 2 ? "a-" : "a"
    print "a\n\naaaaaa-\naaaaaa-\naaaaaa\n"
  }
}' > "$scratch/text.txt"
expect_guesses 120000
