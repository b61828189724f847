// Exact arithmetic on runs, for the tests to judge the package's floating point by.

import big { Integer }
import ../runs { Run }

// A run for a test that doesn't look at where it starts.
pub fn run_of(count: Int, sum: i128) -> Run { Run { start: 0, count, sum } }

// The gap between two runs' exact means, rounded only once.
pub fn exact_gap(older: Run, newer: Run) -> F64 {
  left = Integer.from_i128(older.sum).mul_int(newer.count)
  right = Integer.from_i128(newer.sum).mul_int(older.count)
  divisor = Integer.from_int(older.count).mul_int(newer.count)
  left.sub(right).abs().divide_to_float(divisor) else panic("a gap is less than 2^64")
}

// A run's exact mean, rounded only once.
pub fn exact_mean(run: Run) -> F64 {
  Integer.from_i128(run.sum).divide_to_float(Integer.from_int(run.count))
    else panic("a mean is less than 2^64")
}

// The standard deviation of values that have this count, sum and sum of squares. Only the variance
// and its root are rounded.
pub fn exact_deviation(count: Int, sum: i128, squares: Integer) -> F64 {
  scaled = squares.mul_int(count).sub(Integer.from_i128(sum).pow(2))
  (scaled.divide_to_float(Integer.from_int(count).pow(2)) else panic("it's less than 2^128")).sqrt()
}
