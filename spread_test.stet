// The spread test, which judges a gap by the window's own values and knows nothing of the bounds.
// With r for their range, s for their deviation and n for their count, a boundary fails if
//
//     |older mean - newer mean| > min(r * sqrt(k / 2), s * sqrt(2 * k) + 2 * r * k / 3)
//
// where k = (1/older count + 1/newer count) * ln(4n / (1 - confidence)). The first is Hoeffding's
// bound, and the second is Bernstein's.

import ./rounding
import ./runs { Run }
import ./spread_formula
import ./spreads { Spread }
import ./wide

// The parts of the formula that are the same at every boundary of one window.
pub data SpreadTest { range: F64, deviation: F64, logarithm: F64 }

// The test for a window of `count` values that have this spread.
pub fn SpreadTest.new(count: Int, spread: Spread, confidence: F64) -> SpreadTest {
  SpreadTest {
    range: F64(i128(spread.highest) - spread.lowest),
    deviation: spread.deviation,
    logarithm: (4.0 * F64(count) / (1.0 - confidence)).ln(),
  }
}

// Whether the boundary between two runs fails the test.
pub fn SpreadTest.rejects(self, older: Run, newer: Run) -> Bool {
  spec gap = spread_formula.gap(older, newer)
  spec threshold = spread_formula.threshold(self, older, newer)

  claim if spread_formula.applies(self, older, newer) {
    if result { rounding.is_above(gap, threshold) } else { rounding.is_at_most(gap, threshold) }
  }

  proof dividing_is_safe(gap, @threshold(older, newer))
  @score(older, newer) > @limit(i128(older.count) + newer.count)
}

// How many times its threshold the gap between the runs' means is.
pub fn SpreadTest.score(self, older: Run, newer: Run) -> F64 {
  // If the values are all equal, the gap and the threshold are both 0.
  if @range == 0.0 { return 0.0 }
  gap_between(older, newer) / @threshold(older, newer)
}

// The highest score that passes. A score already allows for the count, so this is the same for any.
pub fn SpreadTest.limit(self, _count: i128) -> F64 { 1.0 }

// The largest gap between the runs' means that passes, in the units of the values.
pub fn SpreadTest.threshold(self, older: Run, newer: Run) -> F64 {
  claim identical(result, spread_formula.threshold(self, older, newer))
  claim if spread_formula.applies(self, older, newer) { 1e-20 <= result <= 1e22 }

  k = (1.0 / F64(older.count) + 1.0 / F64(newer.count)) * @logarithm
  min(@range * (k / 2.0).sqrt(), @deviation * (2.0 * k).sqrt() + 2.0 * @range * k / 3.0)
}

// The means are subtracted as exact fractions. In a long window a threshold can be so small beside
// the range that rounding the means would spoil the gap, even if they were measured from the lowest
// value.
fn gap_between(older: Run, newer: Run) -> F64 {
  claim identical(result, spread_formula.gap(older, newer))

  wide.distance(wide.product(older.sum, newer.count), wide.product(newer.sum, older.count))
    / (F64(older.count) * F64(newer.count))
}

proof fn dividing_is_safe(gap: F64, threshold: F64) {
  claim if 0.0 <= gap <= 1e20 and 1e-20 <= threshold <= 1e22 {
    if gap / threshold > 1.0 {
      rounding.is_above(gap, threshold)
    } else {
      rounding.is_at_most(gap, threshold)
    }
  }
}

// Of two failing boundaries in one window, the one with the higher score has the greater excess.
pub proof fn ranks_as_formula(test: SpreadTest, other: (Run, Run), worst: (Run, Run)) {
  require test.rejects(other.0, other.1), test.rejects(worst.0, worst.1)
  require test.score(other.0, other.1) <= test.score(worst.0, worst.1)

  claim spread_formula.is_no_worse(test, other, worst)
}
