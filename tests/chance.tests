// How the window behaves on random streams. A coin is the noisiest stream that its bounds allow.

import adwin { Cut, TestKind, Window }
import random

// Adds tosses of a coin that gives 1 `percent` times in 100, and returns all the cuts.
fn toss(edit window: Window, edit rng: random.Rng, percent: Int, times: Int) -> List<Cut> {
  var cuts = List<Cut>()
  for _ in 0..times { cuts.append(window.add(Int(rng.below(100) < percent))) }
  cuts
}

// The confidence allows 40 false cuts in each of these streams, but the test is more cautious.
test "a fair coin isn't cut" {
  var window = Window.new(0, 1, test: each(TestKind.all)), rng = random.new(each(0..5))
  expect toss(edit window, edit rng, 50, 20_000).is_empty() and window.count() == 20_000
}

test "a coin that changes is noticed soon, and the mean follows it" {
  var window = Window.new(0, 1, test: each(TestKind.all)), rng = random.new(each(0..20))
  expect toss(edit window, edit rng, 20, 2000).is_empty()
  expect not toss(edit window, edit rng, 60, 150).is_empty()
  expect (window.start() - 2000).abs() <= 50

  _ = toss(edit window, edit rng, 60, 1000)
  expect window.mean() is some(mean) and mean.is_near(0.6, 0.05)
}
