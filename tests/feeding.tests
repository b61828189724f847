// Makes streams, and feeds them to a window.

import adwin { Cut, DetailedCut, Spread, Window }

// A cut, with the spreads of its sides. `after` is how many of the values had been added by then.
pub data Found { after: Int, cut: Cut, dropped_spread: Spread, kept_spread: Spread }

pub fn repeated(value: Int, count: Size) -> List<Int> { List.filled(count, value) }

// `count` values, which go round and round the pattern.
pub fn in_turn(pattern: [Int], count: Size) -> List<Int> {
  List.filled_by(count, i => pattern[i % pattern.size])
}

// Adds the values, and returns the cuts. The window gets them by `add_with_spreads` and a copy gets
// them by `add`, and the two have to agree, so whatever a test expects is tested of both calls.
pub fn feed(edit window: Window, values: [Int]) -> List<Found> {
  var twin = copy window, found = List<Found>()
  for i, value in values {
    made = window.add_with_spreads(value)
    expect twin.add(value) == made.map(detailed => detailed.cut)
    for DetailedCut { cut, dropped_spread, kept_spread } in made {
      found.push(Found { after: i + 1, cut, dropped_spread, kept_spread })
    }
  }

  expect twin.start() == window.start() and twin.count() == window.count()
  expect twin.sum() == window.sum() and twin.mean() == window.mean()
  expect twin.spread() == window.spread() and twin.bucket_count() == window.bucket_count()
  found
}
