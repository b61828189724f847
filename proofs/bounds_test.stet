// Why the rearranged bounds test agrees with the formula, despite rounding.

part of bounds_test

import ../rounding

proof fn follows_formula(test: BoundsTest, older: Run, newer: Run) {
  spec gap = bounds_formula.gap(test, older, newer)
  spec expected = bounds_formula.threshold(test, older, newer)
  spec limit = test.limit(i128(older.count) + newer.count)
  spec threshold = (limit / effective_count(older, newer)).sqrt()

  claim if bounds_formula.applies(test, older, newer) {
    agree(test.score(older, newer) > limit, gap, threshold, expected)
  }

  if bounds_formula.applies(test, older, newer) {
    rearranging_is_safe(
      test.mean_above_low(older) - test.mean_above_low(newer),
      bounds_formula.range(test),
      F64(older.count),
      F64(newer.count),
      bounds_formula.logarithm(test, older, newer),
    )
  }
}

spec fn agree(is_rejected: Bool, gap: F64, threshold: F64, expected: F64) -> Bool {
  (threshold - expected).abs() <= 1e-14 * expected
    and if is_rejected {
      rounding.is_above(gap, expected) and rounding.is_above(gap, threshold)
    } else {
      rounding.is_at_most(gap, expected)
    }
}

proof fn rearranging_is_safe(shift: F64, range: F64, n0: F64, n1: F64, logarithm: F64) {
  require shift.abs() <= 1e20, 1.0 <= range <= 1e20, 1.0 <= logarithm <= 100.0
  require 1.0 <= n0 <= 1e19, 1.0 <= n1 <= 1e19

  spec m = n0 * n1 / (n0 + n1)
  spec limit = range * range * logarithm / 2.0
  spec threshold = (limit / m).sqrt()
  spec expected = range * ((1.0 / n0 + 1.0 / n1) / 2.0 * logarithm).sqrt()

  claim agree(shift * shift * m > limit, shift.abs(), threshold, expected)

  thresholds_agree(range, n0, n1, logarithm)
  squaring_is_safe(shift, m, limit)
  errors_add_up(shift * shift * m > limit, shift.abs(), threshold, expected)
}

proof fn thresholds_agree(range: F64, n0: F64, n1: F64, logarithm: F64) {
  require 1.0 <= range <= 1e20, 1.0 <= n0 <= 1e19, 1.0 <= n1 <= 1e19, 1.0 <= logarithm <= 100.0

  spec threshold = (range * range * logarithm / 2.0 / (n0 * n1 / (n0 + n1))).sqrt()
  spec expected = range * ((1.0 / n0 + 1.0 / n1) / 2.0 * logarithm).sqrt()

  claim (threshold - expected).abs() <= 1e-14 * expected
  claim 1e-11 <= expected <= 1e22
}

proof fn squaring_is_safe(shift: F64, m: F64, limit: F64) {
  require shift.abs() <= 1e20, 0.4 <= m <= 2e19, 0.4 <= limit <= 1e42

  spec threshold = (limit / m).sqrt()

  claim if shift * shift * m > limit { shift.abs() > threshold * (1.0 - 1e-14) } by {
    cases shift >= 0.0
  }

  claim if not (shift * shift * m > limit) { shift.abs() <= threshold * (1.0 + 1e-14) }
}

proof fn errors_add_up(is_rejected: Bool, gap: F64, threshold: F64, expected: F64) {
  require 0.0 <= gap <= 1e20, 1e-11 <= threshold <= 1e22, 1e-11 <= expected <= 1e22
  require (threshold - expected).abs() <= 1e-14 * expected
  require if is_rejected {
    gap > threshold * (1.0 - 1e-14)
  } else {
    gap <= threshold * (1.0 + 1e-14)
  }

  claim agree(is_rejected, gap, threshold, expected)
}

// Of two failing boundaries in one window, the one with the higher score has the greater excess.
pub proof fn ranks_as_formula(test: BoundsTest, other: (Run, Run), worst: (Run, Run)) {
  require other.0.count + other.1.count == worst.0.count + worst.1.count
  require test.rejects(other.0, other.1), test.rejects(worst.0, worst.1)
  require test.score(other.0, other.1) <= test.score(worst.0, worst.1)

  claim bounds_formula.is_no_worse(test, other, worst)

  spec limit = test.limit(i128(worst.0.count) + worst.1.count)
  spec other_score = test.score(other.0, other.1)
  spec worst_score = test.score(worst.0, worst.1)
  if bounds_formula.applies(test, other.0, other.1)
      and bounds_formula.applies(test, worst.0, worst.1) {
    score_gives_excess(test, other.0, other.1)
    score_gives_excess(test, worst.0, worst.1)
    roots_keep_order(other_score, worst_score, limit)
    errors_keep_order(
      (other_score / limit).sqrt(),
      (worst_score / limit).sqrt(),
      bounds_formula.excess(test, other.0, other.1),
      bounds_formula.excess(test, worst.0, worst.1),
    )
  }
}

// The excess is the square root of `score / limit`, but for rounding.
proof fn score_gives_excess(test: BoundsTest, older: Run, newer: Run) {
  require bounds_formula.applies(test, older, newer), test.rejects(older, newer)

  spec score = test.score(older, newer)
  spec limit = test.limit(i128(older.count) + newer.count)
  spec root = (score / limit).sqrt()

  claim 0.4 <= limit <= 1e42 and score <= 3e59
  claim (bounds_formula.excess(test, older, newer) - root).abs() <= 2e-14 * root

  spec shift = test.mean_above_low(older) - test.mean_above_low(newer)
  spec m = effective_count(older, newer)
  follows_formula(test, older, newer)
  rooting_is_safe(shift, m, limit)
  dividing_is_safe(
    shift.abs(),
    (limit / m).sqrt(),
    bounds_formula.threshold(test, older, newer),
    root,
  )
}

proof fn rooting_is_safe(shift: F64, m: F64, limit: F64) {
  require shift.abs() <= 1e20, 0.4 <= m <= 2e19, 0.4 <= limit <= 1e42, shift * shift * m > limit

  spec root = (shift * shift * m / limit).sqrt()

  claim shift.abs() >= 1e-11 and shift * shift * m <= 3e59 and 0.9 <= root <= 1e30
  claim (shift.abs() / (limit / m).sqrt() - root).abs() <= 5e-15 * root by {
    cases shift >= 1e-11
    cases shift <= -1e-11
  }
}

proof fn dividing_is_safe(gap: F64, threshold: F64, expected: F64, root: F64) {
  require 1e-11 <= gap <= 1e20, 1e-11 <= threshold <= 1e22, 1e-11 <= expected <= 1e22
  require (threshold - expected).abs() <= 1e-14 * expected
  require 0.9 <= root <= 1e30, (gap / threshold - root).abs() <= 5e-15 * root

  claim (gap / expected - root).abs() <= 2e-14 * root
}

proof fn roots_keep_order(low: F64, high: F64, limit: F64) {
  require 0.4 <= limit <= 1e42, limit < low <= high <= 3e59

  claim (low / limit).sqrt() <= (high / limit).sqrt() * (1.0 + 1e-14)
}

proof fn errors_keep_order(low: F64, high: F64, near_low: F64, near_high: F64) {
  require 0.9 <= low <= 1e30, 0.9 <= high <= 1e30, low <= high * (1.0 + 1e-14)
  require (near_low - low).abs() <= 2e-14 * low, (near_high - high).abs() <= 2e-14 * high

  claim rounding.is_at_most(near_low, near_high)
}
