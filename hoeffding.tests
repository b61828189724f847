// The test doesn't look at where a run starts.
fn run_of(count: Int, sum: i128) -> Run { Run { start: 0, count, sum } }

fn threshold_for(low: Int, high: Int, confidence: F64, older_count: Int, newer_count: Int) -> F64 {
  Test { low, high, confidence }.threshold(run_of(older_count, 0), run_of(newer_count, 0))
}

// The expected numbers were worked out from the paper's formula, in 40-digit decimals.
test "the threshold is the paper's" {
  expect threshold_for(0, 1, 0.998, 1000, 1000).is_near(0.123_295_599_755_563_7, 1e-12)
  expect threshold_for(0, 1, 0.998, 1000, 10).is_near(0.856_264_975_053_609_2, 1e-12)
  expect threshold_for(-40, 60, 0.95, 300, 200).is_near(21.012_530_718_890_96, 1e-12)

  widest = threshold_for(Int.min_value(), Int.max_value(), 0.5, 1_000_000_000_000, 1_000_000_000)
  expect (widest / 2_249_488_492_352_650.7).is_near(1.0, 1e-12)
}

test "a gap fails just above the threshold, in either direction and wherever the bounds are" {
  low = each(0, -1, Int.min_value(), Int.max_value() - 1)
  hoeffding = Test { low, high: low + 1, confidence: 0.998 }
  floor = i128(low) * 1000
  half = run_of(1000, floor + 500)

  // The threshold is 0.1233.
  for ones in 0..=1000 {
    expect hoeffding.rejects(half, run_of(1000, floor + ones)) == ((ones - 500).abs() >= 124)
  }
}

type Count = Int where it >= 1

test "equal means always pass" (a: Int, b: Int, c: Int, older_count: Count, newer_count: Count) {
  // A window can't count more values than this.
  if older_count.checked_add(newer_count) is none { return }

  [low, mean, high] = [a, b, c].sorted() else panic("three numbers were sorted")
  older = run_of(older_count, i128(mean) * older_count)
  newer = run_of(newer_count, i128(mean) * newer_count)
  expect not Test { low, high, confidence: each(1e-9, 0.998) }.rejects(older, newer)
}
