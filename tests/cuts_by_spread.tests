// Where and when the spread test cuts.

import adwin { Run, Spread, Window }
import ./feeding { feed, in_turn, repeated }

fn bounds_test_cuts(low: Int, high: Int, values: [Int]) -> Bool {
  var window = Window.new(low, high)
  not feed(edit window, values).is_empty()
}

test "a step of 1 in a constant stream is cut, wherever the values and the bounds are" {
  (low, high, far) =
    each((0, 100, 0), (Int.min_value(), Int.max_value(), 1_000_000_000_000_000_000))
  values = repeated(far + 20, 1000) + repeated(far + 21, 500)
  var window = Window.new(low, high, test: :spread)
  [only] = feed(edit window, values) else panic("there should be one cut")
  expect only.after == 1008 and only.cut.kept.start == 1000
  expect only.cut.threshold.is_near(0.956_320, 1e-6)
  expect window.spread() == Spread { lowest: far + 21, highest: far + 21, deviation: 0.0 }
  expect not bounds_test_cuts(low, high, values)
}

test "a latency that doubles is cut" {
  values = in_turn([90, 110], 10_000) + in_turn([190, 210], 1000)
  var window = Window.new(0, 30_000, test: :spread)
  [only] = feed(edit window, values) else panic("there should be one cut")
  expect only.after == 10_013 and only.cut.kept == Run { start: 10_000, count: 13, sum: 2590 }
  expect only.cut.threshold.is_near(96.559_136, 1e-6)
  expect only.kept_spread.lowest == 190 and only.kept_spread.highest == 210
  expect only.kept_spread.deviation.is_near(9.970_370, 1e-6)
  expect window.count() == 1000 and window.mean() == 200.0 and window.spread()?.deviation == 10.0
  expect not bounds_test_cuts(0, 30_000, values)
}

test "a rare error that becomes ten times as common is cut" {
  set_time_limit(120s)  // It feeds 110,000 values twice, which takes a while unoptimized.
  values = in_turn(repeated(0, 999) + [1], 100_000) + in_turn(repeated(0, 99) + [1], 10_000)
  var window = Window.new(0, 1, test: :spread)
  [only] = feed(edit window, values) else panic("there should be one cut")
  expect only.after == 102_700 and only.cut.threshold.is_near(0.008_713_18, 1e-8)
  expect only.cut.dropped == Run { start: 0, count: 99_840, sum: 99 }
  expect only.cut.kept == Run { start: 99_840, count: 2860, sum: 28 }
  expect not bounds_test_cuts(0, 1, values)
}

test "what's kept is tested again, by its own spread" {
  var window = Window.new(0, 30_000, test: :spread)
  values = repeated(1000, 8) + repeated(200, 12) + repeated(100, 16)
  [first, second] = feed(edit window, values) else panic("there should be two cuts")
  expect first.after == 36 and second.after == 36
  expect first.cut.kept.start == 8 and first.cut.threshold.is_near(853.220_956, 1e-6)
  expect second.cut.kept.start == 20 and second.cut.threshold.is_near(89.286_377, 1e-6)
  expect window.count() == 16
  expect window.spread() == Spread { lowest: 100, highest: 100, deviation: 0.0 }
}

test "a higher confidence waits longer for a fall among negative values" {
  (confidence, wait, threshold) =
    each((0.5, 11, 38.582_626), (0.998, 18, 38.455_136), (0.999_999, 26, 39.652_015))
  var window = Window.new(-1000, 1000, confidence, :spread)
  expect feed(edit window, in_turn([-10, -30], 1000)).is_empty()

  [only] = feed(edit window, in_turn([-50, -70], 100)) else panic("there should be one cut")
  expect only.after == wait and only.cut.kept.start == 1000
  expect only.cut.threshold.is_near(threshold, 1e-6)
  expect window.count() == 100 and window.mean() == -60.0
  expect window.spread() == Spread { lowest: -70, highest: -50, deviation: 10.0 }
}

test "a steady climb is cut at even intervals" {
  var window = Window.new(0, 30_000, test: :spread)
  cuts = feed(edit window, List.filled_by(200, i => i))
  expect cuts.map(found => (found.after, found.cut.kept.start)) == [(96, 48), (144, 96), (192, 144)]
  for found in cuts {
    expect found.cut.dropped.count == 48 and found.cut.kept.count == 48
    expect found.cut.threshold.is_near(47.825_940, 1e-6)
  }

  expect window.count() == 56 and window.mean() == 171.5
  expect window.spread()?.lowest == 144 and window.spread()?.highest == 199
}

test "one far-out value isn't a shift" {
  var window = Window.new(0, 30_000, test: :spread)
  steady = in_turn([90, 110], 1000)
  expect feed(edit window, steady + [30_000] + steady).is_empty()

  spread = window.spread() else panic("it has values")
  expect spread.lowest == 90 and spread.highest == 30_000
  expect spread.deviation.is_near(668.324_981, 1e-6)
}

test "the least and the greatest Int can share a window" {
  (least, most) = (Int.min_value(), Int.max_value())
  var window = Window.new(least, most, test: :spread)
  expect feed(edit window, [least, most]).is_empty()

  spread = window.spread() else panic("it has values")
  expect spread.lowest == least and spread.highest == most
  expect spread.deviation.is_near(9.223_372_04e18, 1e10)
}

// A stretch of equal values.
type Stretch { value: Int, length: Int } where 1 <= length <= 60
type Stretches = List<Stretch> where 1 <= it.size <= 8

test "neither the bounds nor the call that adds a value changes the cuts" (stretches: Stretches) {
  values = stretches.flat_map(stretch => repeated(stretch.value, stretch.length))
  var tight = Window.new(values.min() else 0, values.max() else 0, 0.5, :spread)
  var widest = Window.new(Int.min_value(), Int.max_value(), 0.5, :spread)
  for value in values {
    expect tight.add(value) == widest.add_with_spreads(value).map(detailed => detailed.cut)
    expect tight.spread() == widest.spread()
  }
}
