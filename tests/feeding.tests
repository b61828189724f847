// Feeds streams to a window.

import adwin { DetailedCut, Window }

// `count` values, which go round and round the pattern.
pub fn in_turn(pattern: [Int], count: Size) -> List<Int> {
  List.filled_by(count, i => pattern[i % pattern.size])
}

// Adds the values, and returns each cut with the number of them that had been added by then.
pub fn cuts_from(edit window: Window, values: [Int]) -> List<(Int, DetailedCut)> {
  var cuts = List<(Int, DetailedCut)>()
  for i, value in values {
    for cut in window.add_with_spreads(value) { cuts.push((i + 1, cut)) }
  }

  cuts
}
