// The lowest, highest and deviation that a user is given, for a window and for the sides of a cut.

import adwin { Spread, TestKind, Window }
import ./feeding { feed, in_turn }

test "a window gives the spread of its values, and a refused one leaves no trace" {
  var window = Window.new(0, 100, test: each(TestKind.all))
  expect window.spread() is none

  for value in [2, 4, 4, 4, 5, 5, 7, 9] { window.add(value) }
  expect window.spread() == Spread { lowest: 2, highest: 9, deviation: 2.0 }

  expect window.add(101) fails _
  expect window.spread() == Spread { lowest: 2, highest: 9, deviation: 2.0 }
}

test "the spread is as good far from zero and from the bounds" {
  far = 1_000_000_000_000_000_000
  var window = Window.new(Int.min_value(), Int.max_value(), test: each(TestKind.all))
  for value in [2, 4, 4, 4, 5, 5, 7, 9] { window.add(far + value) }
  expect window.spread() == Spread { lowest: far + 2, highest: far + 9, deviation: 2.0 }
}

test "the largest values leave no trace once they're dropped" {
  (least, most) = (Int.min_value(), Int.max_value())
  var window = Window.new(least, most, test: each(TestKind.all))
  for i in 0..1000 { window.add(least + i % 7) }
  for _ in 0..100 { window.add(most - 1) }
  expect window.spread() == Spread { lowest: most - 1, highest: most - 1, deviation: 0.0 }
}

test "a cut gives the spread of each side, as it was then" {
  var window = Window.new(0, 100)
  [only] = feed(edit window, in_turn([0, 40], 1000) + in_turn([79, 81], 500))
    else panic("there should be one cut")

  expect only.after == 1021 and only.cut.kept.start == 1000 and only.cut.kept.count == 21
  expect only.cut.threshold.is_near(59.430_949, 1e-6)
  expect only.dropped_spread == Spread { lowest: 0, highest: 40, deviation: 20.0 }
  expect only.kept_spread.lowest == 79 and only.kept_spread.highest == 81
  expect only.kept_spread.deviation.is_near(0.998_866, 1e-6)
  expect window.count() == 500
  expect window.spread() == Spread { lowest: 79, highest: 81, deviation: 1.0 }
}
