// The spreads that a user is shown.

import adwin { Spread, Window }

test "a window gives the spread of its values, and a refused one leaves no trace" {
  var window = Window.new(0, 100)
  expect window.spread() is none

  for value in [2, 4, 4, 4, 5, 5, 7, 9] { window.add(value) }
  expect window.spread() == Spread { lowest: 2, highest: 9, deviation: 2.0 }

  expect window.add(101) fails _
  expect window.spread() == Spread { lowest: 2, highest: 9, deviation: 2.0 }
}

test "the spread is as good far from zero and from the bounds" {
  far = 1_000_000_000_000_000_000
  var window = Window.new(Int.min_value(), Int.max_value())
  for value in [2, 4, 4, 4, 5, 5, 7, 9] { window.add(far + value) }
  expect window.spread() == Spread { lowest: far + 2, highest: far + 9, deviation: 2.0 }
}

test "the largest values leave no trace once they're dropped" {
  (least, most) = (Int.min_value(), Int.max_value())
  var window = Window.new(least, most)
  for i in 0..1000 { window.add(least + i % 7) }
  for _ in 0..100 { window.add(most - 1) }
  expect window.spread() == Spread { lowest: most - 1, highest: most - 1, deviation: 0.0 }
}
