import ./tests/feeding { feed, repeated }

test "an empty window has no mean" {
  window = Window.new(0, 100)
  expect window.mean() is none and window.count() == 0 and window.sum() == 0
  expect window.start() == 0 and window.bucket_count() == 0
}

test "the mean is of the values that were added, which may be at either bound" {
  var window = Window.new(-10, 10)
  for value in [-10, 10, 3, 4] { window.add(value) }
  expect window.mean() == 1.75 and window.count() == 4 and window.sum() == 7
}

test "a value outside the bounds is refused, and changes nothing" {
  var window = Window.new(-10, 10)
  window.add(4)
  stray = each(-11, 11, Int.min_value(), Int.max_value())
  expect window.add(stray) fails OutOfBounds { value: stray, low: -10, high: 10 }
  expect window.count() == 1 and window.sum() == 4
}

test "settings that make no sense are refused" {
  expect Window.new(1, 0) fails :low_above_high
  expect Window.new(0, 1, each(0.0, 1.0, -0.5, 95.0, F64.nan())) fails :confidence_out_of_range
}

test "a failure says what's wrong" {
  expect "{OutOfBounds { value: 11, low: -10, high: 10 }}" == "11 isn't between -10 and 10"
  expect "{BadSetting.low_above_high}" == "the low bound is above the high one"
  expect "{BadSetting.confidence_out_of_range}"
    == "the confidence must be more than 0 and less than 1"
}

test "a constant stream is never cut" {
  (low, high) = each((0, 1), (7, 7), (Int.min_value(), Int.max_value()))
  var window = Window.new(low, high, 0.01, each(TestKind.all))
  expect feed(edit window, repeated(each(low, high), 3000)).is_empty() and window.count() == 3000
}

// The plain quotient of this sum and count is 1000000000000001.1.
test "rounding doesn't take the mean outside the bounds" {
  value = each(1_000_000_000_000_001, -1_000_000_000_000_001)
  var window = Window.new(min(value, 0), max(value, 0))
  _ = feed(edit window, repeated(value, 11))
  expect window.mean() == F64(value)
}

// The threshold is 60.87 after 20 new values, and 59.43 after 21.
test "a jump of 60 drops the values from before it, as soon as it's significant" {
  (before, after) = each((20, 80), (80, 20))
  var window = Window.new(0, 100)
  expect feed(edit window, repeated(before, 1000)).is_empty()
  expect feed(edit window, repeated(after, 20)).is_empty()

  [cut] = window.add(after) else panic("there should be one cut")
  expect cut.dropped == Run { start: 0, count: 1000, sum: 1000 * before }
  expect cut.kept == Run { start: 1000, count: 21, sum: 21 * after }
  expect cut.threshold.is_near(59.430_949, 1e-6)
  expect window.start() == 1000 and window.count() == 21 and window.mean() == F64(after)

  expect feed(edit window, repeated(after, 1000)).is_empty() and window.count() == 1021
}

test "a higher confidence waits for more evidence" {
  (confidence, wait) = each((0.5, 13), (0.998, 21), (0.999_999, 32))
  var window = Window.new(0, 100, confidence)
  _ = feed(edit window, repeated(20, 1000))
  expect feed(edit window, repeated(80, wait - 1)).is_empty() and window.add(80).size == 1
}

// With 1000 older values, the threshold is least after about 17,000 newer ones, where it's 9.6.
// From there on it grows.
test "a shift that's too small for the values before it isn't cut, and the mean only drifts to it" {
  var window = Window.new(0, 100)
  expect feed(edit window, repeated(0, 1000)).is_empty()

  var larger = copy window
  expect feed(edit larger, repeated(10, 19_000)).size == 1

  expect feed(edit window, repeated(9, 19_000)).is_empty() and window.mean() == 8.55
}

// The second boundary passes in the long window, and fails in the short one that the first cut
// left.
test "one value can cause two cuts" {
  var window = Window.new(-100, 100, 0.1)
  for (value, times) in [(-100, 4000), (-70, 176), (100, 4)] {
    expect feed(edit window, repeated(value, times)).is_empty()
  }

  expect window.add(100).map(cut => (cut.dropped.count, cut.kept.count)) == [(4000, 181), (176, 5)]
  expect window.start() == 4176 and window.mean() == 100.0
}

fn worst_boundary_of(values: [Int]) -> Int? {
  var buckets = Buckets.new()
  for value in values { buckets.push(value) }

  // With bounds this tight, every gap fails.
  worst_boundary(:bounds(hoeffding.Test { low: 0, high: 0, confidence: 0.5 }), buckets)
}

test "the worst boundary is chosen, and the older of two with the same score" {
  expect worst_boundary_of([0, 49, 100]) == 2
  expect worst_boundary_of([0, 50, 100]) == 1
  expect worst_boundary_of([50, 50, 50]) is none
}

// After 6 values and after 10, the sides have the same lengths and the gap is exactly 116/15. But
// the two gaps are rounded differently, and README.md allows either cut.
test "rounding can give an exact tie to the newer boundary" {
  var window = Window.new(0, 10, 0.1)
  for value in [0, 0, 0, 0, 0, 1, 8, 9, 0, 3, 9, 10, 10, 10, 10] {
    expect window.add(value).is_empty()
  }

  expect window.add(10).map(cut => cut.kept) == [Run { start: 10, count: 6, sum: 59 }]
}
