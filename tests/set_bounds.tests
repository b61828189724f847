// Changing the bounds of a window that's in use.

import adwin { BadBounds, OutOfBounds, Run, Spread, TestKind, Window }
import ./feeding { feed, in_turn, repeated }

test "wider bounds accept what was refused, and the window carries on" {
  var window = Window.new(0, 100, test: each(TestKind.all))
  for value in [10, 20, 30] { window.add(value) }
  expect window.bounds() == (0, 100)
  expect window.add(150) fails _

  expect window.set_bounds(0, 200).is_empty() and window.bounds() == (0, 200)
  window.add(150)
  expect window.start() == 0 and window.count() == 4 and window.sum() == 210
  expect window.add(201) fails OutOfBounds { value: 201, low: 0, high: 200 }
}

test "an empty window takes any bounds, but a low above the high is refused" {
  var window = Window.new(0, 100, test: each(TestKind.all))
  expect window.set_bounds(500, 600).is_empty() and window.mean() is none
  expect window.add(50) fails OutOfBounds { value: 50, low: 500, high: 600 }
  window.add(550)

  expect window.set_bounds(600, 500) fails :low_above_high
  expect window.bounds() == (500, 600) and window.mean() == 550.0
}

test "tighter bounds cut at once a shift that the wide ones hid" {
  var window = Window.new(0, 30_000)
  expect feed(edit window, in_turn([90, 110], 1024) + in_turn([190, 210], 512)).is_empty()

  [only] = window.set_bounds(0, 300) else panic("there should be one cut")
  expect only.cut.kept.start == 1024 and only.cut.threshold.is_near(44.377_292, 1e-6)
  expect only.dropped_spread == Spread { lowest: 90, highest: 110, deviation: 10.0 }
  expect only.kept_spread == Spread { lowest: 190, highest: 210, deviation: 10.0 }
  expect window.count() == 512 and window.mean() == 200.0 and window.spread() == only.kept_spread
  expect window.set_bounds(0, 300).is_empty()
}

test "one change can cause two cuts" {
  var window = Window.new(0, 30_000)
  values = repeated(0, 1024) + repeated(60, 256) + repeated(100, 256)
  expect feed(edit window, values).is_empty()

  [first, second] = window.set_bounds(0, 100) else panic("there should be two cuts")
  expect first.cut.kept.start == 1024 and first.cut.threshold.is_near(14.792_431, 1e-6)
  expect second.cut.kept.start == 1280 and second.cut.threshold.is_near(23.250_695, 1e-6)
  expect window.count() == 256 and window.sum() == 25_600
}

test "the bounds test measures later shifts against the new bounds" {
  var window = Window.new(0, 100)
  expect feed(edit window, repeated(20, 1000)).is_empty()
  var unchanged = copy window
  expect window.set_bounds(0, 150).is_empty()

  [only] = feed(edit window, repeated(80, 500)) else panic("there should be one cut")
  expect only.after == 48 and only.cut.kept == Run { start: 1000, count: 48, sum: 48 * 80 }
  expect only.cut.threshold.is_near(59.793_017, 1e-6)
  expect feed(edit unchanged, repeated(80, 500)).map(found => found.after) == [21]
}

test "equal bounds can be widened, and a step of 1 is then cut" {
  var window = Window.new(7, 7)
  expect feed(edit window, repeated(7, 1000)).is_empty()
  expect window.add(8) fails OutOfBounds { value: 8, low: 7, high: 7 }
  expect window.set_bounds(7, 8).is_empty()

  [only] = feed(edit window, repeated(8, 100)) else panic("there should be one cut")
  expect only.after == 8 and only.cut.kept.start == 1000
  expect only.cut.threshold.is_near(0.956_320, 1e-6)
  expect window.count() == 100 and window.sum() == 800
}

test "wider bounds bring nothing back, and hide a shift until they're tightened again" {
  var window = Window.new(0, 100)
  cuts = feed(edit window, repeated(20, 1000) + repeated(80, 500))
  expect cuts.map(found => found.cut.kept.start) == [1000]
  expect window.set_bounds(0, 30_000).is_empty() and window.start() == 1000
  expect window.count() == 500
  expect feed(edit window, repeated(20, 500)).is_empty()

  [only] = window.set_bounds(0, 100) else panic("there should be one cut")
  expect only.cut.kept.start == 1512 and only.cut.threshold.is_near(17.039_378, 1e-6)
  expect only.cut.dropped == Run { start: 1000, count: 512, sum: 40_240 }
  expect only.dropped_spread.lowest == 20 and only.dropped_spread.highest == 80
  expect only.dropped_spread.deviation.is_near(9.077_305, 1e-6)
  expect window.count() == 488
  expect window.spread() == Spread { lowest: 20, highest: 20, deviation: 0.0 }
}

test "the spread test cuts just as it would without the change" {
  var window = Window.new(0, 30_000, test: :spread)
  expect feed(edit window, in_turn([90, 110], 10_000)).is_empty()
  var unchanged = copy window
  expect window.set_bounds(0, 250).is_empty()

  later = in_turn([190, 210], 1000)
  [only] = feed(edit window, later) else panic("there should be one cut")
  expect only.after == 13 and only.cut.kept.start == 10_000
  expect only.cut.threshold.is_near(96.559_136, 1e-6)
  expect feed(edit unchanged, later) == [only]
}

test "the new bounds needn't cover values that were dropped" {
  var window = Window.new(0, 100)
  _ = feed(edit window, repeated(20, 1000) + repeated(80, 500))
  expect window.set_bounds(70, 90).is_empty()
  expect window.start() == 1000 and window.count() == 500 and window.mean() == 80.0
  expect window.add(20) fails OutOfBounds { value: 20, low: 70, high: 90 }
}

// All but the last of these cover the mean.
test "bounds that leave out a value in the window are refused, and change nothing" {
  var window = Window.new(0, 100, test: each(TestKind.all))
  for value in [50, 10, 90, 50] { window.add(value) }
  held = window.spread() else panic("it has values")

  (low, high) = each((11, 90), (10, 89), (50, 50), (11, 1000), (200, 300))
  expect window.set_bounds(low, high) fails :values_outside(held)
  expect window.bounds() == (0, 100) and window.spread() == held
  expect window.start() == 0 and window.count() == 4 and window.sum() == 200
  expect window.set_bounds(held.lowest, held.highest).is_empty()
}

test "a value counts even if the change would have cut it" {
  var window = Window.new(0, 30_000)
  expect feed(edit window, repeated(1000, 1024) + repeated(100, 512)).is_empty()
  expect window.set_bounds(0, 200) fails :values_outside(_)
  expect window.bounds() == (0, 30_000) and window.count() == 1536

  // Two changes get there, since the first one's cut drops it.
  expect window.set_bounds(0, 1000).size == 1 and window.set_bounds(0, 200).is_empty()
}

test "equal values aren't cut, whether the bounds become equal or as wide as an Int" {
  (least, most) = (Int.min_value(), Int.max_value())
  value = each(least, 7, 1_000_000_000_000_001, most)
  var window = Window.new(least, most, 0.01, each(TestKind.all))
  for (low, high) in [
    (value, value),
    (least, value),
    (value, most),
    (least, most),
    (value, value),
  ] {
    expect window.set_bounds(low, high).is_empty()
    expect feed(edit window, repeated(value, 200)).is_empty()
  }

  expect window.count() == 1000 and window.mean() == F64(value)
}

test "a refused change says why" {
  expect "{BadBounds.low_above_high}" == "the low bound is above the high one"
  expect "{BadBounds.values_outside(Spread { lowest: -3, highest: 9, deviation: 6.0 })}"
    == "the bounds must cover the window's values, which are from -3 to 9"
}
