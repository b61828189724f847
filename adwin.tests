import ./tests/feeding { feed, repeated }

test "an empty window has no mean" {
  window = Window.new(0, 100)
  expect window.mean() is none and window.count() == 0 and window.sum() == 0
  expect window.start() == 0 and window.bucket_count() == 0
}

test "the mean is of the values that were added, which may be at either bound" {
  var window = Window.new(-10, 10)
  for value in [-10, 10, 3, 4] { window.add(value) }
  expect window.mean() == 1.75 and window.count() == 4 and window.sum() == 7
}

test "a value outside the bounds is refused, and changes nothing" {
  var window = Window.new(-10, 10)
  window.add(4)
  stray = each(-11, 11, Int.min_value(), Int.max_value())
  expect window.add(stray) fails OutOfBounds { value: stray, low: -10, high: 10 }
  expect window.count() == 1 and window.sum() == 4
}

test "settings that make no sense are refused" {
  expect Window.new(1, 0) fails :low_above_high
  expect Window.new(0, 1, each(0.0, 1.0, -0.5, 95.0, F64.nan())) fails :confidence_out_of_range
}

test "a low above the high is the failure even if the confidence is wrong too" {
  expect Window.new(1, 0, 95.0) fails :low_above_high
}

test "a failure says what's wrong" {
  expect "{OutOfBounds { value: 11, low: -10, high: 10 }}" == "11 isn't between -10 and 10"
  expect "{BadSetting.low_above_high}" == "the low bound is above the high one"
  expect "{BadSetting.confidence_out_of_range}"
    == "the confidence must be more than 0 and less than 1"
}

test "a constant stream is never cut" {
  (low, high) = each((0, 1), (7, 7), (Int.min_value(), Int.max_value()))
  var window = Window.new(low, high, 0.01, each(TestKind.all))
  expect feed(edit window, repeated(each(low, high), 3000)).is_empty() and window.count() == 3000
}

// The plain quotient of this sum and count is 1000000000000001.1.
test "rounding doesn't take the mean outside the bounds" {
  value = each(1_000_000_000_000_001, -1_000_000_000_000_001)
  var window = Window.new(min(value, 0), max(value, 0))
  _ = feed(edit window, repeated(value, 11))
  expect window.mean() == F64(value)
}
