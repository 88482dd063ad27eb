#!/bin/sh
# Adds the package to a new project as README.md says, and runs README.md's examples there. Some
# mistakes show nowhere else, such as an import that starts at the project's root.
set -eu

package=$(pwd)
scratch=$(mktemp -d)
trap 'rm -rf "$scratch"' EXIT

mkdir -p "$scratch/user/src"
cp package.stet "$scratch/user"
cd "$scratch/user"

# An example is a block of Stet, and its output is the indented block after that.
write_example() {
  awk -v number="$1" '/^```stet$/ { inside = ++count == number; next } /^```$/ { inside = 0 } inside' \
    "$package/README.md" > src/main.stet
  awk -v number="$1" '/^```$/ { after = ++count == number }
    after && sub(/^    /, "") { print; seen = 1; next } seen { exit }' \
    "$package/README.md" > "$scratch/expected.txt"
  test -s "$scratch/expected.txt"
}

write_example 1
stet add "$package" text/hardwrap
for number in 1 2; do
  write_example "$number"
  stet run src/main.stet > "$scratch/printed.txt"
  diff "$scratch/expected.txt" "$scratch/printed.txt"
done
