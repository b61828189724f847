#!/bin/sh
# Follows README.md as a user would: adds the package to a new project, runs each example there, and
# compares what it prints with what README.md shows.
set -eu

. test/user_project.sh

count=$(grep -c '^```stet$' "$package/README.md")
for n in $(seq "$count"); do
  readme_block stet "$n" > src/main.stet
  readme_block text "$n" > ../expected
  stet run > ../printed
  diff ../expected ../printed
done
