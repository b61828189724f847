// Where and when the bounds test cuts.

import adwin { OutOfBounds, Run, Window }
import ./feeding { feed, repeated }

// The threshold is 60.87 after 20 new values, and 59.43 after 21.
test "a jump of 60 drops the values from before it, as soon as it's significant" {
  (before, after) = each((20, 80), (80, 20))
  var window = Window.new(0, 100)
  expect feed(edit window, repeated(before, 1000)).is_empty()
  expect feed(edit window, repeated(after, 20)).is_empty()

  [cut] = window.add(after) else panic("there should be one cut")
  expect cut.dropped == Run { start: 0, count: 1000, sum: 1000 * before }
  expect cut.kept == Run { start: 1000, count: 21, sum: 21 * after }
  expect cut.threshold.is_near(59.430_949, 1e-6)
  expect window.start() == 1000 and window.count() == 21 and window.mean() == F64(after)

  expect feed(edit window, repeated(after, 1000)).is_empty() and window.count() == 1021
}

test "a refused value takes no position, and doesn't bring a cut any sooner" {
  var window = Window.new(0, 100)
  expect feed(edit window, repeated(20, 500)).is_empty()
  expect window.add(101) fails OutOfBounds { value: 101, low: 0, high: 100 }
  expect window.add(-1) fails OutOfBounds { value: -1, low: 0, high: 100 }
  expect feed(edit window, repeated(20, 500) + repeated(80, 20)).is_empty()
  expect window.add_with_spreads(101) fails OutOfBounds { value: 101, low: 0, high: 100 }

  [only] = feed(edit window, [80]) else panic("there should be one cut")
  expect only.cut.kept.start == 1000 and only.cut.kept.count == 21
  expect only.cut.threshold.is_near(59.430_949, 1e-6)
}

test "a higher confidence waits for more evidence" {
  (confidence, wait) = each((0.5, 13), (0.998, 21), (0.999_999, 32))
  var window = Window.new(0, 100, confidence)
  _ = feed(edit window, repeated(20, 1000))
  expect feed(edit window, repeated(80, wait - 1)).is_empty() and window.add(80).size == 1
}

// With 1000 older values, the threshold is least after about 17,000 newer ones, where it's 9.6.
// From there on it grows.
test "a shift that's too small for the values before it isn't cut, and the mean only drifts to it" {
  var window = Window.new(0, 100)
  expect feed(edit window, repeated(0, 1000)).is_empty()

  var larger = copy window
  expect feed(edit larger, repeated(10, 19_000)).size == 1

  expect feed(edit window, repeated(9, 19_000)).is_empty() and window.mean() == 8.55
}

// The second boundary passes in the long window, and fails in the short one that the first cut
// left.
test "one value can cause two cuts" {
  var window = Window.new(-100, 100, 0.1)
  for (value, times) in [(-100, 4000), (-70, 176), (100, 4)] {
    expect feed(edit window, repeated(value, times)).is_empty()
  }

  expect window.add(100).map(cut => (cut.dropped.count, cut.kept.count)) == [(4000, 181), (176, 5)]
  expect window.start() == 4176 and window.mean() == 100.0
}

// After 6 values and after 10, the sides have the same lengths and the gap is exactly 116/15. But
// the two gaps are rounded differently, and README.md allows either cut.
test "rounding can give an exact tie to the newer boundary" {
  var window = Window.new(0, 10, 0.1)
  for value in [0, 0, 0, 0, 0, 1, 8, 9, 0, 3, 9, 10, 10, 10, 10] {
    expect window.add(value).is_empty()
  }

  expect window.add(10).map(cut => cut.kept) == [Run { start: 10, count: 6, sum: 59 }]
}
