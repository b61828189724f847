import random
import ./tests/exact { exact_mean }

test "a run of equal values has that value as its mean" (value: Int) {
  for repeated in [value, 1_000_000_000_000_001, Int.min_value(), Int.max_value()] {
    for count in [1, 3, 11, 1_000_003, Int.max_value()] {
      expect Run { start: 0, count, sum: i128(repeated) * count }.mean() == F64(repeated)
    }
  }
}

test "a mean is right to 15 digits at every size, and is the nearest float for a modest sum" {
  var rng = random.new(1)
  sign = each(1, -1)
  for count_digits in 0..63 {
    for mean_digits in 0..63 {
      count = (1 << count_digits) + rng.below(1 << count_digits)
      sum = (i128(rng.below(1 << mean_digits)) * count + rng.below(count)) * sign
      run = Run { start: 0, count, sum }
      expected = exact_mean(run)
      expect run.mean().is_near(expected, 1e-15 * expected.abs())
      if sum.abs() <= 1 << 53 and count <= 1 << 53 { expect run.mean() == expected }
    }
  }
}
