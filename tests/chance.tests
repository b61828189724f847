// How the window behaves on random streams. A coin is the noisiest stream that its bounds allow.

import adwin { TestKind, Window }
import random
import ./feeding { feed }

// Tosses of a coin that gives 1 `percent` times in 100.
fn tosses(edit rng: random.Rng, percent: Int, count: Size) -> List<Int> {
  List.filled_by(count, _ => Int(rng.below(100) < percent))
}

// The confidence allows 40 false cuts in each of these streams, but the test is more cautious.
test "a fair coin isn't cut" {
  var window = Window.new(0, 1, test: each(TestKind.all)), rng = random.new(each(0..5))
  expect feed(edit window, tosses(edit rng, 50, 20_000)).is_empty() and window.count() == 20_000
}

test "a coin that changes is noticed soon, and the mean follows it" {
  var window = Window.new(0, 1, test: each(TestKind.all)), rng = random.new(each(0..20))
  expect feed(edit window, tosses(edit rng, 20, 2000)).is_empty()
  expect not feed(edit window, tosses(edit rng, 60, 150)).is_empty()
  expect (window.start() - 2000).abs() <= 50

  _ = feed(edit window, tosses(edit rng, 60, 1000))
  expect window.mean() is some(mean) and mean.is_near(0.6, 0.05)
}
