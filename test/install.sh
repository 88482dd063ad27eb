#!/bin/sh
# Adds the package to a new project as README.md says, and runs README.md's example there. Some
# mistakes show nowhere else, such as an import that starts at the project's root.
set -eu

package=$(pwd)
scratch=$(mktemp -d)
trap 'rm -rf "$scratch"' EXIT

# The example is README.md's first block of Stet, and its output is the indented block after that.
awk '/^```stet$/ { inside = 1; next } inside && /^```$/ { exit } inside' README.md \
  > "$scratch/example.stet"
awk '/^```$/ { after = 1 } after && sub(/^    /, "") { print; seen = 1; next } seen { exit }' \
  README.md > "$scratch/expected.txt"
test -s "$scratch/expected.txt"

mkdir -p "$scratch/user/src"
cp package.stet "$scratch/user"
cp "$scratch/example.stet" "$scratch/user/src/main.stet"
cd "$scratch/user"
stet add "$package" text/hardwrap
stet run src/main.stet > "$scratch/printed.txt"
diff "$scratch/expected.txt" "$scratch/printed.txt"
