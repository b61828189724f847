// How widely some values vary.
//
// All that's stored is exact, and the deviation is only rounded as it's read. So no error builds
// up, and none is left behind by a value that has gone.

part proofs/spreads

import ./deviation { deviation }
import ./runs { Run }
import ./wide { Wide }

// `deviation` is the standard deviation, dividing by the count.
pub data Spread { lowest: Int, highest: Int, deviation: F64 }

// What it takes to find the spread of one or more values, besides their count and their sum.
// `squares` is the sum of their squares.
pub type Tally { lowest: Int, highest: Int, squares: Wide }

pub fn Tally.of(value: Int) -> Tally {
  claim result.describes([value])

  Tally { lowest: value, highest: value, squares: wide.product(value, value) }
}

pub fn Tally.merge(self, other: Tally) -> Tally {
  proved require wide.fits(@squares.value() + other.squares.value())

  Tally {
    lowest: min(@lowest, other.lowest),
    highest: max(@highest, other.highest),
    squares: @squares.plus(other.squares),
  }
}

// `run` has the count and the sum of the same values.
pub fn Tally.spread(self, run: Run) -> Spread {
  Spread { lowest: @lowest, highest: @highest, deviation: deviation(run, @squares) }
}

pub spec fn Tally.describes(self, values: [Int]) -> Bool {
  opaque

  values.size > 0
    and @lowest == lowest_of(values)
    and @highest == highest_of(values)
    and @squares.value() == values.sum(v => v * v)
}

// The lowest and the highest are exactly those of the values, and the deviation is theirs alone.
pub spec fn Spread.describes(self, values: [Int]) -> Bool {
  values.size > 0
    and @lowest == lowest_of(values)
    and @highest == highest_of(values)
    and identical(@deviation, deviation_of(values))
}

internal spec fn Spread.extremes_are_within(self, low: Int, high: Int) -> Bool {
  low <= @lowest <= @highest <= high
}

pub spec fn are_all_equal(values: [Int]) -> Bool {
  every value in values { value == values[0] }
}

pub spec fn lowest_of(values: [Int]) -> Int {
  opaque

  last = values.last() else return 0
  if values.size == 1 { last } else { min(lowest_of(values[..values.size - 1]), last) }
}

pub spec fn highest_of(values: [Int]) -> Int {
  opaque

  last = values.last() else return 0
  if values.size == 1 { last } else { max(highest_of(values[..values.size - 1]), last) }
}

// The standard deviation, from the exact sum of the values' squared distances from the whole number
// that's nearest their mean.
pub spec fn deviation_of(values: [Int]) -> F64 {
  opaque

  if values.size == 0 { return 0.0 }
  center = (values.sum() + values.size / 2).floor_div(values.size)
  count = wide.float(values.size)
  offset = wide.float(values.sum() - center * values.size) / count
  squared_distances = wide.rounded(values.sum(v => (v - center) * (v - center)))
  (squared_distances / count - offset * offset).sqrt()
}
