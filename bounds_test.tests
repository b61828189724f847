import random
import ./tests/exact { exact_gap, run_of }

fn threshold_for(low: Int, high: Int, confidence: F64, older_count: Int, newer_count: Int) -> F64 {
  BoundsTest { low, high, confidence }.threshold(run_of(older_count, 0), run_of(newer_count, 0))
}

// The expected numbers were worked out from the paper's formula, in 40-digit decimals.
test "the threshold is the paper's" {
  expect threshold_for(0, 1, 0.998, 1000, 1000).is_near(0.123_295_599_755_563_7, 1e-12)
  expect threshold_for(0, 1, 0.998, 1000, 10).is_near(0.856_264_975_053_609_2, 1e-12)
  expect threshold_for(-40, 60, 0.95, 300, 200).is_near(21.012_530_718_890_96, 1e-12)

  widest = threshold_for(Int.min_value(), Int.max_value(), 0.5, 1_000_000_000_000, 1_000_000_000)
  expect (widest / 2_249_488_492_352_650.7).is_near(1.0, 1e-12)
}

test "a gap fails just above the threshold, in either direction and wherever the bounds are" {
  low = each(0, -1, Int.min_value(), Int.max_value() - 1)
  test = BoundsTest { low, high: low + 1, confidence: 0.998 }
  floor = i128(low) * 1000
  half = run_of(1000, floor + 500)

  // The threshold is 0.1233.
  for ones in 0..=1000 {
    expect test.rejects(half, run_of(1000, floor + ones)) == ((ones - 500).abs() >= 124)
  }
}

type Count = Int where it >= 1

test "equal means always pass" (a: Int, b: Int, c: Int, older_count: Count, newer_count: Count) {
  // A window can't count more values than this.
  if older_count.checked_add(newer_count) is none { return }

  [low, mean, high] = [a, b, c].sorted() else panic("three numbers were sorted")
  older = run_of(older_count, i128(mean) * older_count)
  newer = run_of(newer_count, i128(mean) * newer_count)
  expect not BoundsTest { low, high, confidence: each(1e-9, 0.998) }.rejects(older, newer)
}

// The formula as README.md gives it.
fn readme_threshold(test: BoundsTest, older_count: Int, newer_count: Int) -> F64 {
  (n0, n1) = (F64(older_count), F64(newer_count))
  logarithm = (4.0 * (n0 + n1) / (1.0 - test.confidence)).ln()
  F64(i128(test.high) - test.low) * ((1.0 / n0 + 1.0 / n1) / 2.0 * logarithm).sqrt()
}

// Moves the newer run's mean from the older one's toward `bound`, and finds by bisection where the
// boundary begins to fail. The runs on both sides of that place have to agree with the formula.
fn check_edge(test: BoundsTest, older: Run, newer_count: Int, bound: Int) {
  expected = readme_threshold(test, older.count, newer_count)
  tolerance = 1e-14 * F64(i128(test.high) - test.low)

  var passing = older.sum.mul_div(newer_count, older.count, :half_even) else panic("it's a sum")
  var failing = i128(bound) * newer_count
  threshold = test.threshold(older, run_of(newer_count, passing))
  expect threshold.is_near(expected, 1e-14 * expected)

  if test.rejects(older, run_of(newer_count, failing)) {
    while (failing - passing).abs() > 1 {
      middle = passing + (failing - passing) / 2
      is_rejected = test.rejects(older, run_of(newer_count, middle))
      if is_rejected { failing = middle } else { passing = middle }
    }

    expect exact_gap(older, run_of(newer_count, failing)) > max(expected, threshold) - tolerance
  } else {
    passing = failing
  }

  expect not test.rejects(older, run_of(newer_count, passing))
  expect exact_gap(older, run_of(newer_count, passing)) <= min(expected, threshold) + tolerance
}

// A random count of each length in binary digits. Any two add up to an Int.
fn counts_of_every_size(edit rng: random.Rng) -> List<Int> {
  List.filled_by(62, digits => (1 << digits) + rng.below(1 << digits))
}

test "a boundary fails where the formula says, for runs of every length" {
  (low, high) = each(
    (0, 1),
    (-100, 100),
    (0, 1_000_000_000_000_001),
    (Int.max_value() - 1000, Int.max_value()),
    (Int.min_value(), Int.max_value()),
  )

  confidences = [1e-300, 0.5, 0.998, 1.0.nextafter(0.0)]
  var rng = random.new(1)
  for older_count in counts_of_every_size(edit rng) {
    for newer_count in counts_of_every_size(edit rng) {
      test = BoundsTest { low, high, confidence: confidences[rng.below(confidences.size)] }
      above_low = (i128(high) - low) * older_count / 1000 * rng.below(1001)
      older = run_of(older_count, i128(low) * older_count + above_low)
      check_edge(test, older, newer_count, if rng.below(2) == 0 { low } else { high })
    }
  }
}

// The prover can't see these ranges, and the claims about the formula rest on them. Each quantity
// is at its least and its greatest in one of these corners.
test "the formula's claims apply at the extremes" {
  (least, most) = (Int.min_value(), Int.max_value())
  (low, high) = each((least, least + 1), (most - 1, most), (least, most))
  test = BoundsTest { low, high, confidence: each(5e-324, 1.0.nextafter(0.0)) }
  (older_count, newer_count) = (each(1, most), each(1, most))
  older = run_of(older_count, i128(each(least, most)) * older_count)
  newer = run_of(newer_count, i128(each(least, most)) * newer_count)
  claim bounds_formula.applies(test, older, newer)
}
