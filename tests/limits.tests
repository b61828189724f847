// The limits that README.md warns of, with the numbers that it gives for them.

import adwin { TestKind, Window }
import ./feeding { feed, repeated }

test "a clean step can leave an old value behind, which goes on blocking tighter bounds" {
  set_time_limit(120s)  // It feeds 100,000 values, which takes a while unoptimized.
  var window = Window.new(0, 100)
  values = repeated(20, 1001) + repeated(80, 500)
  [only] = feed(edit window, values) else panic("there should be one cut")

  held = window.spread() else panic("it has values")
  expect only.cut.kept.start == 1000 and only.kept_spread.lowest == 20
  expect window.count() == 501 and held.lowest == 20 and held.highest == 80
  expect window.set_bounds(70, 90) fails :values_outside(held)

  expect feed(edit window, repeated(80, 100_000)).is_empty()
  expect window.set_bounds(70, 90) fails :values_outside(_)
}

test "half of the steps after 1,000 to 1,099 values leave an old value behind" {
  set_time_limit(120s)  // It feeds 100 streams of 500 values, which takes a while unoptimized.
  var steady = Window.new(0, 100, test: each(TestKind.all)), left_behind = 0
  _ = feed(edit steady, repeated(20, 1000))
  for _ in 1000..1100 {
    var window = copy steady
    _ = feed(edit window, repeated(80, 500))
    if window.spread()?.lowest == 20 { left_behind += 1 }
    steady.add(20)
  }

  expect left_behind == 50
}

test "a value that an outage leaves behind slows the spread test" {
  set_time_limit(120s)  // It feeds 100,000 values, which takes a while unoptimized.
  (outage, highest, wait) = each((1001, 30_000, 4413), (1000, 100, 10))
  var window = Window.new(0, 30_000, test: :spread)
  cuts = feed(edit window, repeated(30_000, outage) + repeated(100, 100_000))
  expect cuts.map(found => found.cut.kept.start) == [1000]
  expect window.spread()?.highest == highest

  expect feed(edit window, repeated(200, wait - 1)).is_empty()
  expect not window.add(200).is_empty()
}

test "a shift that's cut long afterward is cut far from its place, and the dropped side is mixed" {
  set_time_limit(120s)  // It feeds 300,000 values, which takes a while unoptimized.
  var window = Window.new(0, 30_000)
  expect feed(edit window, repeated(100, 3000) + repeated(200, 300_000)).is_empty()

  [only] = window.set_bounds(0, 300) else panic("there should be one cut")
  expect only.cut.kept.start == 32_768 and only.cut.threshold.is_near(5.580_209, 1e-6)
  expect only.cut.dropped.sum == 6_253_600 and only.cut.dropped.mean().round() == 191.0
  expect only.dropped_spread.lowest == 100 and only.dropped_spread.highest == 200
}

// `before` values at one level, and then `after` at a level that's `rise` higher.
type Step { before: Int, after: Int, rise: Int }
  where 1 <= before <= 3000, 1 <= after <= 3000, 1 <= rise <= 100

// The bounds are tightened only at the end, so under the bounds test some cuts come late.
test "a clean step's cut is off by at most a fifth of the values since the step" (step: Step) {
  var window = Window.new(0, each(100, 30_000), each(0.1, 0.998), each(TestKind.all))
  values = repeated(0, step.before) + repeated(step.rise, step.after)
  early = feed(edit window, values).map(found => found.cut)
  late = window.set_bounds(0, step.rise).map(detailed => detailed.cut)
  for cut in early + late {
    since = cut.kept.start + cut.kept.count - step.before
    expect 5 * (cut.kept.start - step.before).abs() <= since
  }
}

test "the end of a short burst is never cut, though its start was, and the mean comes back" {
  set_time_limit(120s)  // It feeds 100,000 values, which takes a while unoptimized.
  var window = Window.new(0, 100)
  values = repeated(20, 1000) + repeated(80, 21) + repeated(20, 100_000)
  [only] = feed(edit window, values) else panic("there should be one cut")
  expect only.after == 1021 and only.cut.kept.start == 1000
  expect window.count() == 100_021 and (window.mean() else 0.0).is_near(20.012_597, 1e-6)
}

test "a large shift soon after a window's start isn't cut, under either test" {
  var window = Window.new(0, 100, test: each(TestKind.all))
  expect feed(edit window, repeated(80, 5) + repeated(20, 9995)).is_empty()
  expect window.mean() == 20.03
}
