// The standard deviation of a run's values, from their exact count, sum and sum of squares.

import ./runs { Run }
import ./wide { Wide }

// The variance is the mean squared distance from any center, less the square of the mean's own
// distance from it. From zero, that subtraction could cancel every digit. But no value is nearer to
// the mean than the nearest whole number is, so from there it takes away at most half.
pub fn deviation(run: Run, squares: Wide) -> F64 {
  center = Int((run.sum + run.count / 2).floor_div(run.count))
  remainder = run.sum - i128(center) * run.count
  squared_distances = wide.distance(squares, wide.product(run.sum + remainder, center))
  offset = F64(remainder) / F64(run.count)
  (squared_distances / F64(run.count) - offset * offset).sqrt()
}
