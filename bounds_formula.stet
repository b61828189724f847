// The bounds test as README.md states it, for claims to hold bounds_test.stet to. It shares no code
// with that module, so that one slip can't change both.

import ./bounds_test { BoundsTest }
import ./rounding
import ./runs { Run }

// The gap between two runs' means. Each is measured from the low bound, so its rounding is small
// beside the range even if the bounds are far from zero.
pub spec fn gap(test: BoundsTest, older: Run, newer: Run) -> F64 {
  older_mean = F64(older.sum - i128(test.low) * older.count) / F64(older.count)
  newer_mean = F64(newer.sum - i128(test.low) * newer.count) / F64(newer.count)
  (older_mean - newer_mean).abs()
}

pub spec fn threshold(test: BoundsTest, older: Run, newer: Run) -> F64 {
  (n0, n1) = (F64(older.count), F64(newer.count))
  range(test) * ((1.0 / n0 + 1.0 / n1) / 2.0 * logarithm(test, older, newer)).sqrt()
}

// How many times its threshold a gap is. The worst boundary is the one where this is greatest.
pub spec fn excess(test: BoundsTest, older: Run, newer: Run) -> F64 {
  gap(test, older, newer) / threshold(test, older, newer)
}

// Compares two boundaries, each given as its older and its newer side.
pub spec fn is_no_worse(test: BoundsTest, a: (Run, Run), b: (Run, Run)) -> Bool {
  not (applies(test, a.0, a.1) and applies(test, b.0, b.1))
    or rounding.is_at_most(excess(test, a.0, a.1), excess(test, b.0, b.1))
}

pub spec fn range(test: BoundsTest) -> F64 { F64(i128(test.high) - test.low) }

pub spec fn logarithm(test: BoundsTest, older: Run, newer: Run) -> F64 {
  (4.0 * F64(i128(older.count) + newer.count) / (1.0 - test.confidence)).ln()
}

// What the proofs take on trust, since the prover can't see inside `ln` or the conversion of a
// large i128. It's true of any two runs, for valid settings whose bounds differ. That's only
// tested.
pub spec fn applies(test: BoundsTest, older: Run, newer: Run) -> Bool {
  1.0 <= logarithm(test, older, newer) <= 100.0
    and 1.0 <= range(test) <= 1e20
    and 0.0 <= gap(test, older, newer) <= 1e20
}
