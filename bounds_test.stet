// The bounds test, which judges a gap by the window's bounds. It's Hoeffding's bound, as in section
// 3.1 of Bifet and Gavaldà, "Learning from Time-Changing Data with Adaptive Windowing". A boundary
// fails if
//
//     |older mean - newer mean| > (high - low) * sqrt(ln(4n / delta) / 2m)
//
// where n is the two runs' total count, 1/m = 1/older count + 1/newer count, and delta is
// 1 - confidence. Here both sides are squared and m is moved to the left, so that the right side is
// the same at every boundary of a window, and needs only one logarithm.

part proofs/bounds_test

import ./bounds_formula
import ./rounding
import ./runs { Run }

pub data BoundsTest { low: Int, high: Int, confidence: F64 }

// Whether the boundary between two runs fails the test.
pub fn BoundsTest.rejects(self, older: Run, newer: Run) -> Bool {
  spec gap = bounds_formula.gap(self, older, newer)
  spec threshold = bounds_formula.threshold(self, older, newer)

  claim if bounds_formula.applies(self, older, newer) {
    if result { rounding.is_above(gap, threshold) } else { rounding.is_at_most(gap, threshold) }
  }

  claim if bounds_formula.applies(self, older, newer) and result {
    rounding.is_above(gap, @threshold(older, newer))
  }

  // Between equal bounds there's no gap.
  claim if @low == @high and older.sum == @low * older.count and newer.sum == @low * newer.count {
    not result
  }

  proof follows_formula(self, older, newer)
  @score(older, newer) > @limit(i128(older.count) + newer.count)
}

// The left side: m times the square of the gap between the means.
pub fn BoundsTest.score(self, older: Run, newer: Run) -> F64 {
  gap = @mean_above_low(older) - @mean_above_low(newer)
  gap * gap * effective_count(older, newer)
}

// The right side: the highest score that passes in a window of `count` values.
pub fn BoundsTest.limit(self, count: i128) -> F64 {
  range = F64(i128(@high) - @low)
  range * range * (4.0 * F64(count) / (1.0 - @confidence)).ln() / 2.0
}

// The largest gap between the runs' means that passes, in the units of the values.
pub fn BoundsTest.threshold(self, older: Run, newer: Run) -> F64 {
  spec expected = bounds_formula.threshold(self, older, newer)

  claim if bounds_formula.applies(self, older, newer) {
    (result - expected).abs() <= 1e-14 * expected
  }

  tested claim if @low < @high and 0.0 < @confidence < 1.0 {
    bounds_formula.applies(self, older, newer)
  }

  proof follows_formula(self, older, newer)
  (@limit(i128(older.count) + newer.count) / effective_count(older, newer)).sqrt()
}

// `low` is subtracted while the numbers are still exact. If the bounds were close together and far
// from zero, rounding the plain means could hide a gap or make one up.
fn BoundsTest.mean_above_low(self, run: Run) -> F64 {
  F64(run.sum - i128(@low) * run.count) / F64(run.count)
}

// The formula's m.
fn effective_count(older: Run, newer: Run) -> F64 {
  F64(older.count) * F64(newer.count) / (F64(older.count) + F64(newer.count))
}
