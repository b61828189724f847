#!/bin/sh
# Adds the package to a new project, and proves a user's own claims about cuts there, with no loop
# invariant or other help. A user's project proves the package's claims again as it needs them,
# and doesn't get the proofs that are saved here.
set -eu

. test/user_project.sh

# Prints a function that adds some values and then one more, and makes a claim about each cut from
# that last call. It takes the function's name, the call, the call's type of cut, and the claim.
claim_of_last_cuts() {
  cat <<END

pub fn $1(values: [Int], last: Int) -> List<adwin.$3> {
  claim if succeeds { every cut in result { $4 } }

  var window = Window.new(0, 100)
  for value in values { window.add(value) }
  window.$2(last)
}
END
}

{
  # README.md's first example, with one more line in its inner loop.
  readme_block stet 1 | awk '{ print } /for cut in/ { print "      prove cut.dropped.sum >= 0" }'

  claim_of_last_cuts dropped_sum add Cut 'cut.dropped.sum >= 0'
  claim_of_last_cuts kept_sum add Cut 'cut.kept.sum >= 0'
  claim_of_last_cuts dropped_limit add Cut 'cut.dropped.sum <= 100 * cut.dropped.count'
  claim_of_last_cuts dropped_extremes add_with_spreads DetailedCut \
    'cut.dropped_spread.lowest >= 0 and cut.dropped_spread.highest <= 100'
} > src/main.stet

grep -q '^ *prove ' src/main.stet
stet prove
