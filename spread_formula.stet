// The spread test as README.md states it, for claims to hold spread_test.stet to. It's in terms of
// the values themselves, and shares no code with that module, so that one slip can't change both.

import ./runs { Run }
import ./spread_test { SpreadTest }
import ./spreads
import ./wide

// The formula's r, s and logarithm, for a window that holds just these values.
pub spec fn test_of(values: [Int], confidence: F64) -> SpreadTest {
  opaque

  SpreadTest {
    range: wide.float(spreads.highest_of(values) - spreads.lowest_of(values)),
    deviation: spreads.deviation_of(values),
    logarithm: (4.0 * wide.float(values.size) / (1.0 - confidence)).ln(),
  }
}

// The gap between two runs' means, which is an exact fraction until its two parts are rounded.
pub spec fn gap(older: Run, newer: Run) -> F64 {
  difference: Int = older.sum * newer.count - newer.sum * older.count
  wide.rounded(max(difference, -difference)) / (F64(older.count) * F64(newer.count))
}

pub spec fn threshold(test: SpreadTest, older: Run, newer: Run) -> F64 {
  (r, s) = (test.range, test.deviation)
  k = (1.0 / F64(older.count) + 1.0 / F64(newer.count)) * test.logarithm
  min(r * (k / 2.0).sqrt(), s * (2.0 * k).sqrt() + 2.0 * r * k / 3.0)
}

// How many times its threshold a gap is. The worst boundary is the one where this is greatest.
spec fn excess(test: SpreadTest, older: Run, newer: Run) -> F64 {
  gap(older, newer) / threshold(test, older, newer)
}

// Compares two boundaries, each given as its older and its newer side.
pub spec fn is_no_worse(test: SpreadTest, a: (Run, Run), b: (Run, Run)) -> Bool {
  excess(test, a.0, a.1) <= excess(test, b.0, b.1)
}

// What the proofs take on trust, since the prover can't see inside `ln` or the conversion of a
// large i128. It's true of any window whose values aren't all equal. That's only tested.
pub spec fn applies(test: SpreadTest, older: Run, newer: Run) -> Bool {
  1.0 <= test.logarithm <= 100.0
    and 1.0 <= test.range <= 1e20
    and 0.0 <= test.deviation <= 1e20
    and 0.0 <= gap(older, newer) <= 1e20
}
