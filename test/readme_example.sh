#!/bin/sh
# Follows README.md as a user would: adds the package to a new project, runs the example there, and
# compares what it prints with what README.md shows.
set -eu

package=$PWD
scratch=$(mktemp -d)
trap 'rm -rf "$scratch"' EXIT

# Prints README.md's code block in this language.
block() {
  awk -v fence='```'"$1" '/^```/ { inside = ($0 == fence); next } inside' "$package/README.md"
}

cd "$scratch"
stet new user tool empty
cd user
stet add "$package" stats/adwin

block stet > src/main.stet
block text > ../expected
stet run > ../printed
diff ../expected ../printed
