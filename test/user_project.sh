# The scripts that act as a user begin by reading this file. It isn't a test, so it has no #! line.
# It leaves them in a new project that has added the package, and removes that when they end.

package=$PWD
scratch=$(mktemp -d)
trap 'rm -rf "$scratch"' EXIT

cd "$scratch"
stet new user tool empty
cd user
stet add "$package" stats/adwin

# Prints README.md's nth code block in a language, as in `readme_block stet 1`.
readme_block() {
  awk -v fence='```'"$1" -v n="$2" '/^```/ { inside = ($0 == fence && ++seen == n); next } inside' \
    "$package/README.md"
}
