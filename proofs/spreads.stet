// Why tallies can be merged, and why they give the spread of their values.

part of spreads

// `lowest_of` and `highest_of` mean what they say.
pub proof fn extremes_are_exact(values: [Int]) {
  require values.size > 0

  claim values.has(lowest_of(values)) and values.has(highest_of(values))
  claim every value in values { lowest_of(values) <= value <= highest_of(values) }

  if values.size > 1 { extremes_are_exact(values[..values.size - 1]) }
}

pub proof fn merging_is_exact(
  older: Tally,
  newer: Tally,
  stream: [Int],
  from: Int,
  middle: Int,
  to: Int,
) {
  require 0 <= from < middle < to <= stream.size <= Int.max_value()
  require older.describes(stream[from..middle]), newer.describes(stream[middle..to])

  claim wide.fits(older.squares.value() + newer.squares.value())
  claim older.merge(newer).describes(stream[from..to])

  spec (a, b) = (stream[from..middle], stream[middle..to])
  extremes_merge(a, b)

  // No square is above 2^126, and there are fewer than 2^63 in the two together.
  squares_fit(older, a)
  squares_fit(newer, b)
}

proof fn extremes_merge(a: [Int], b: [Int]) {
  require a.size > 0, b.size > 0

  claim lowest_of(a + b) == min(lowest_of(a), lowest_of(b))
  claim highest_of(a + b) == max(highest_of(a), highest_of(b))

  if b.size > 1 { extremes_merge(a, b[..b.size - 1]) }
}

proof fn squares_fit(tally: Tally, values: [Int]) {
  require tally.describes(values)

  claim 0 <= tally.squares.value() <= values.size * (1 << 126)

  squares_of_ints_fit(values)
}

proof fn squares_of_ints_fit(values: [Int]) {
  require every value in values { Int.min_value() <= value <= Int.max_value() }

  claim 0 <= values.sum(v => v * v) <= values.size * (1 << 126)

  if values.last() is some(last) { squares_of_ints_fit(values[..values.size - 1]) }
}

pub proof fn spread_is_exact(tally: Tally, run: Run, values: [Int]) {
  require tally.describes(values), run.count == values.size, run.sum == values.sum()

  claim tally.spread(run).describes(values)

  squares_about(values, (values.sum() + values.size / 2).floor_div(values.size))
}

proof fn squares_about(values: [Int], center: Int) {
  claim values.sum(v => (v - center) * (v - center))
    == values.sum(v => v * v) - (2 * values.sum() - center * values.size) * center
  claim values.sum(v => (v - center) * (v - center)) >= 0

  if values.size > 0 { squares_about(values[..values.size - 1], center) }
}

pub proof fn equal_values_have_no_deviation(values: [Int]) {
  require 0 < values.size <= Int.max_value(), lowest_of(values) == highest_of(values)

  claim deviation_of(values) == 0.0

  spec only = lowest_of(values)
  extremes_are_exact(values)

  // Every value is that one, so the mean is too, and none is any distance from it.
  prove every value in values { value == only }
  prove values.sum() == only * values.size
  prove (values.sum() + values.size / 2).floor_div(values.size) == only
  prove values.sum(v => (v - only) * (v - only)) == 0
  prove wide.rounded(0) == 0.0 and wide.float(0) == 0.0
  prove 1.0 <= wide.float(values.size) <= 1e19
  prove deviation_of(values) == 0.0 by { unfold deviation_of(values) 1 }
}
