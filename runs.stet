// A run is one or more values that came one after another in a stream.

// `start` is the position of the run's first value, counting from 0 at the start of the stream. An
// i128 holds the sum of as many Ints as an Int can count.
pub data Run { start: Int, count: Int, sum: i128 }
  where start >= 0 and count >= 1,
    i128(count) * Int.min_value() <= sum <= i128(count) * Int.max_value()

// The mean, which is never beyond the whole numbers on either side of the exact one. So it's within
// any bounds that the values are, and a run of equal values gives that value.
pub fn Run.mean(self) -> F64 {
  claim F64(@mean_rounded_down()) <= result <= F64(@mean_rounded_up())
  claim is_near_quotient(result, @sum, @count)

  // It's the plain quotient, unless that has strayed.
  spec plain = F64(@sum) / F64(@count)
  claim if F64(@mean_rounded_down()) <= plain <= F64(@mean_rounded_up()) { result == plain }

  claim never panics

  below = Int(@sum.floor_div(@count))
  above = if i128(below) * @count == @sum { below } else { below + 1 }
  proof conversion_keeps_order(below, above)

  // A sum beyond 2^53 is rounded before it's divided, which can carry the quotient too far.
  mean = (F64(@sum) / F64(@count)).max_ignoring_nan(F64(below)).min_ignoring_nan(F64(above))
  prove if is_int(@sum) { is_near_quotient(mean, @sum, @count) } by {
    limiting_stays_near(Int(@sum), @count, below, above, mean)
  }

  mean
}

pub spec fn Run.mean_rounded_down(self) -> Int { @sum.floor_div(@count) }

pub spec fn Run.mean_rounded_up(self) -> Int {
  @mean_rounded_down() + if @mean_rounded_down() * @count == @sum { 0 } else { 1 }
}

// Whether `mean` is `sum / count` to 14 digits. This says nothing about a sum that's beyond an Int,
// since the prover can't follow its conversion to a float.
pub spec fn is_near_quotient(mean: F64, sum: Int, count: Int) -> Bool {
  if is_int(sum) and is_int(count) {
    (mean * F64(count) - F64(sum)).abs() <= 1e-14 * F64(sum).abs() + 1e-30
  } else {
    true
  }
}

spec fn is_int(n: Int) -> Bool { Int.min_value() <= n <= Int.max_value() }

proof fn conversion_keeps_order(a: Int, b: Int) {
  require Int.min_value() <= a <= b <= Int.max_value()

  claim F64(a) <= F64(b)
}

proof fn limiting_stays_near(sum: Int, count: Int, below: Int, above: Int, mean: F64) {
  require is_int(sum), is_int(below), is_int(above), 1 <= count <= Int.max_value()
  require below * count <= sum <= above * count
  require mean == (F64(sum) / F64(count)).max_ignoring_nan(F64(below)).min_ignoring_nan(F64(above))

  claim is_near_quotient(mean, sum, count)

  spec plain = F64(sum) / F64(count)
  prove F64(below) <= plain + 1e-15 * plain.abs() + 1e-60
  prove F64(above) >= plain - 1e-15 * plain.abs() - 1e-60
  prove (mean - plain).abs() <= 2e-15 * plain.abs() + 1e-55
}

// The position just after the run's last value.
pub spec fn Run.end(self) -> Int { @start + @count }

// Whether this is an exact summary of a part of the stream.
pub spec fn Run.describes(self, stream: [Int]) -> Bool {
  @end() <= stream.size and @sum == stream[@start..@end()].sum()
}

internal spec fn Run.sum_and_mean_are_within(self, low: Int, high: Int) -> Bool {
  low * @count <= @sum <= high * @count and F64(low) <= @mean() <= F64(high)
}

// Any bounds on a run's values are bounds on its sum and its mean, despite rounding.
pub proof fn values_bound_sum_and_mean(run: Run, stream: [Int], low: Int, high: Int) {
  require is_int(low), is_int(high), run.describes(stream)
  require every value in stream[run.start..run.end()] { low <= value <= high }

  claim run.sum_and_mean_are_within(low, high)

  prove low * run.count <= run.sum <= high * run.count

  conversion_keeps_order(low, run.mean_rounded_down())
  conversion_keeps_order(run.mean_rounded_up(), high)
}
