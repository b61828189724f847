// The limits that README.md warns of, with the numbers that it gives for them.

import adwin { TestKind, Window }
import ./feeding { cuts_from, in_turn }

test "a clean step can leave an old value behind, which goes on blocking tighter bounds" {
  set_time_limit(120s)
  var window = Window.new(0, 100)
  [(_, only)] = cuts_from(edit window, in_turn([20], 1001) + in_turn([80], 500))
    else panic("there should be one cut")

  held = window.spread() else panic("it has values")
  expect only.cut.kept.start == 1000 and only.kept_spread.lowest == 20
  expect window.count() == 501 and held.lowest == 20 and held.highest == 80
  expect window.set_bounds(70, 90) fails :values_outside(held)

  expect cuts_from(edit window, in_turn([80], 100_000)).is_empty()
  expect window.set_bounds(70, 90) fails :values_outside(_)
}

test "half of the steps after 1,000 to 1,099 values leave an old value behind" {
  set_time_limit(120s)
  var steady = Window.new(0, 100, test: each(TestKind.all)), left_behind = 0
  _ = cuts_from(edit steady, in_turn([20], 1000))
  for _ in 1000..1100 {
    var window = copy steady
    _ = cuts_from(edit window, in_turn([80], 500))
    if window.spread()?.lowest == 20 { left_behind += 1 }
    steady.add(20)
  }

  expect left_behind == 50
}

test "a value that an outage leaves behind slows the spread test" {
  set_time_limit(120s)
  (outage, highest, wait) = each((1001, 30_000, 4413), (1000, 100, 10))
  var window = Window.new(0, 30_000, test: :spread)
  cuts = cuts_from(edit window, in_turn([30_000], outage) + in_turn([100], 100_000))
  expect cuts.map(found => found.1.cut.kept.start) == [1000]
  expect window.spread()?.highest == highest

  expect cuts_from(edit window, in_turn([200], wait - 1)).is_empty()
  expect not window.add(200).is_empty()
}
