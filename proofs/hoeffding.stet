// Why the rearranged test agrees with the formula, despite rounding.

part of hoeffding

proof fn follows_formula(test: Test, older: Run, newer: Run) {
  spec gap = formula.gap(test, older, newer)
  spec expected = formula.threshold(test, older, newer)
  spec limit = test.limit(i128(older.count) + newer.count)
  spec threshold = (limit / effective_count(older, newer)).sqrt()

  claim if formula.applies(test, older, newer) {
    agree(test.score(older, newer) > limit, gap, threshold, expected)
  }

  if formula.applies(test, older, newer) {
    rearranging_is_safe(
      test.mean_above_low(older) - test.mean_above_low(newer),
      formula.range(test),
      F64(older.count),
      F64(newer.count),
      formula.logarithm(test, older, newer),
    )
  }
}

spec fn agree(is_rejected: Bool, gap: F64, threshold: F64, expected: F64) -> Bool {
  (threshold - expected).abs() <= 1e-14 * expected
    and if is_rejected {
      formula.is_above(gap, expected) and formula.is_above(gap, threshold)
    } else {
      formula.is_at_most(gap, expected)
    }
}

proof fn rearranging_is_safe(shift: F64, range: F64, n0: F64, n1: F64, logarithm: F64) {
  require shift.abs() <= 1e20, 1.0 <= range <= 1e20, 1.0 <= logarithm <= 100.0
  require 1.0 <= n0 <= 1e19, 1.0 <= n1 <= 1e19

  spec m = n0 * n1 / (n0 + n1)
  spec limit = range * range * logarithm / 2.0
  spec threshold = (limit / m).sqrt()
  spec expected = range * ((1.0 / n0 + 1.0 / n1) / 2.0 * logarithm).sqrt()

  claim agree(shift * shift * m > limit, shift.abs(), threshold, expected)

  thresholds_agree(range, n0, n1, logarithm)
  squaring_is_safe(shift, m, limit)
  errors_add_up(shift * shift * m > limit, shift.abs(), threshold, expected)
}

proof fn thresholds_agree(range: F64, n0: F64, n1: F64, logarithm: F64) {
  require 1.0 <= range <= 1e20, 1.0 <= n0 <= 1e19, 1.0 <= n1 <= 1e19, 1.0 <= logarithm <= 100.0

  spec threshold = (range * range * logarithm / 2.0 / (n0 * n1 / (n0 + n1))).sqrt()
  spec expected = range * ((1.0 / n0 + 1.0 / n1) / 2.0 * logarithm).sqrt()

  claim (threshold - expected).abs() <= 1e-14 * expected
  claim 1e-11 <= expected <= 1e22
}

proof fn squaring_is_safe(shift: F64, m: F64, limit: F64) {
  require shift.abs() <= 1e20, 0.4 <= m <= 2e19, 0.4 <= limit <= 1e42

  spec threshold = (limit / m).sqrt()

  claim if shift * shift * m > limit { shift.abs() > threshold * (1.0 - 1e-14) } by {
    cases shift >= 0.0
  }

  claim if not (shift * shift * m > limit) { shift.abs() <= threshold * (1.0 + 1e-14) }
}

proof fn errors_add_up(is_rejected: Bool, gap: F64, threshold: F64, expected: F64) {
  require 0.0 <= gap <= 1e20, 1e-11 <= threshold <= 1e22, 1e-11 <= expected <= 1e22
  require (threshold - expected).abs() <= 1e-14 * expected
  require if is_rejected {
    gap > threshold * (1.0 - 1e-14)
  } else {
    gap <= threshold * (1.0 + 1e-14)
  }

  claim agree(is_rejected, gap, threshold, expected)
}
