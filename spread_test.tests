import random
import ./tests/exact { exact_gap, run_of }

fn threshold_for(spread: (Int, Int, F64), confidence: F64, counts: (Int, Int)) -> F64 {
  (lowest, highest, deviation) = spread
  SpreadTest.new(counts.0 + counts.1, Spread { lowest, highest, deviation }, confidence)
    .threshold(run_of(counts.0, 0), run_of(counts.1, 0))
}

// The expected numbers were worked out from README.md's formula, in 40-digit decimals. In the first
// case Hoeffding's bound is the smaller, and in the others it's Bernstein's.
test "the threshold is the smaller of the two bounds" {
  widest = (Int.min_value(), Int.max_value(), 1e10)
  (actual, expected) = each(
    (threshold_for((0, 1, 0.5), 0.998, (1000, 1000)), 0.123_295_599_755_563_7),
    (threshold_for((0, 1, 0.031_25), 0.998, (100_000, 3000)), 0.007_964_589_574_963_269),
    (threshold_for((-100, 29_900, 12.5), 0.95, (300, 20)), 10_840.044_103_903_917),
    (threshold_for(widest, 0.5, (1_000_000_000_000, 1_000_000_000)), 365_754_317_714.800_8),
  )

  expect actual.is_near(expected, 1e-14 * expected)
}

test "a gap is right to 15 digits for runs of every length, however close their means are" {
  mean = each(0, 1_000_000_000_000_000_000, Int.min_value() + 1, Int.max_value() - 1)
  var rng = random.new(1)
  for older_digits in 0..62 {
    for newer_digits in 0..62 {
      older_count = (1 << older_digits) + rng.below(1 << older_digits)
      newer_count = (1 << newer_digits) + rng.below(1 << newer_digits)
      older = run_of(older_count, i128(mean) * older_count + rng.below(older_count))
      nearest = older.sum.mul_div(newer_count, older_count, :half_even) else panic("it's a sum")
      for sum in [nearest, i128(Int.min_value()) * newer_count, i128(mean + 1) * newer_count] {
        expected = exact_gap(older, run_of(newer_count, sum))
        expect gap_between(older, run_of(newer_count, sum)).is_near(expected, 1e-15 * expected)
      }
    }
  }
}

test "equal values score 0" {
  equal = SpreadTest.new(5, Spread { lowest: 7, highest: 7, deviation: 0.0 }, 0.5)
  expect equal.score(run_of(2, 14), run_of(3, 21)) == 0.0
}

// The prover can't see these ranges, and the claims about the formula rest on them. Each quantity
// is at its least and its greatest in one of these corners. spreads.tests shows that a deviation is
// near the exact one, which is from 0 to 2^63.
test "the formula's claims apply at the extremes" {
  (least, most) = (Int.min_value(), Int.max_value())
  (lowest, highest) = each((least, least + 1), (most - 1, most), (least, most))
  (older_count, newer_count) = each((1, 1), (1, most - 1), (most - 1, 1), (most / 2, most / 2))
  spread = Spread { lowest, highest, deviation: each(0.0, F64(most)) }
  test = SpreadTest.new(older_count + newer_count, spread, each(5e-324, 1.0.nextafter(0.0)))
  older = run_of(older_count, i128(each(lowest, highest)) * older_count)
  newer = run_of(newer_count, i128(each(lowest, highest)) * newer_count)
  claim spread_formula.applies(test, older, newer)
}
