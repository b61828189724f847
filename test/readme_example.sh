#!/bin/sh
# Follows README.md as a user would: adds the package to a new project, runs each example there, and
# compares what it prints with what README.md shows.
set -eu

package=$PWD
scratch=$(mktemp -d)
trap 'rm -rf "$scratch"' EXIT

# Prints README.md's nth code block in this language.
block() {
  awk -v fence='```'"$1" -v n="$2" '/^```/ { inside = ($0 == fence && ++seen == n); next } inside' \
    "$package/README.md"
}

cd "$scratch"
stet new user tool empty
cd user
stet add "$package" stats/adwin

count=$(grep -c '^```stet$' "$package/README.md")
for n in $(seq "$count"); do
  block stet "$n" > src/main.stet
  block text "$n" > ../expected
  stet run > ../printed
  diff ../expected ../printed
done
