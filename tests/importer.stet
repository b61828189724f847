// What a program that imports the package can prove about its cuts.
// Nothing calls these functions. Give their proofs no help: if one needs an invariant or a step,
// so do the users' programs, and the package has to claim more.

import adwin { Cut, DetailedCut, Spread, TestKind, Window }

// Every cut that a window ever makes by `add`, whatever its settings and whatever it refuses.
pub fn cuts_of(low: Int, high: Int, confidence: F64, test: TestKind, values: [Int]) -> List<Cut> {
  claim if succeeds {
    every cut in result { cut_lies_within(cut, low, high) }
  }

  var window = Window.new(low, high, confidence, test), cuts = List<Cut>()
  for value in values {
    made = window.add(value) catch _ { continue }
    cuts.append(made)
  }

  cuts
}

// The same by `add_with_spreads`, for a window with any past, from a change of its bounds onward.
pub fn cuts_after_change(
  edit window: Window,
  low: Int,
  high: Int,
  values: [Int],
) -> List<DetailedCut> {
  claim if succeeds {
    every found in result { details_lie_within(found, low, high) }
  }

  var cuts = window.set_bounds(low, high)
  for value in values {
    made = window.add_with_spreads(value) catch _ { continue }
    cuts.append(made)
  }

  cuts
}

// A function that's handed a window knows its bounds only by asking.
pub fn cuts_of_next(edit window: Window, value: Int) -> List<Cut> {
  spec bounds = (old window).bounds()

  claim if succeeds {
    every cut in result { cut_lies_within(cut, bounds.0, bounds.1) }
  }

  window.add(value)
}

// The cuts say where the window now starts, and what's in it.
pub fn cuts_that_lead_on(edit window: Window, value: Int) -> List<Cut> {
  claim if succeeds and result.is_empty() { window.count() == (old window).count() + 1 }
  claim if succeeds and result.last() is some(cut) {
    cut.kept.start == window.start() and cut.kept.sum == window.sum()
  }

  claim if succeeds {
    every cut in result { cut.dropped.start + cut.dropped.count == cut.kept.start }
  }

  window.add(value)
}

// Equal bounds never cut, and nor do equal values under the spread test.
pub fn cuts_of_equal_values(value: Int) -> List<Cut> {
  claim if succeeds { result.is_empty() }

  var pinned = Window.new(value, value), free = Window.new(0, 100, test: :spread)
  pinned.add(value)
  free.add(value)
  pinned.add(value) + free.add(value)
}

spec fn details_lie_within(found: DetailedCut, low: Int, high: Int) -> Bool {
  cut_lies_within(found.cut, low, high)
    and spread_lies_within(found.dropped_spread, low, high)
    and spread_lies_within(found.kept_spread, low, high)
}

spec fn cut_lies_within(cut: Cut, low: Int, high: Int) -> Bool {
  every side in [cut.dropped, cut.kept] {
    low * side.count <= side.sum <= high * side.count and F64(low) <= side.mean() <= F64(high)
  }
}

spec fn spread_lies_within(spread: Spread, low: Int, high: Int) -> Bool {
  low <= spread.lowest <= high and low <= spread.highest <= high
}
