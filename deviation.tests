import big { Integer }
import random
import ./tests/exact { exact_deviation }

// Finds the spread of a run that has each of these values that many times, without listing them.
fn check_spread(repeats: [(Int, Int)]) {
  var count = 0, sum: i128 = 0, squares = wide.product(0, 0), exact_squares = Integer.from_int(0)
  for (value, times) in repeats {
    count += times
    sum += i128(value) * times
    squares = squares.plus(wide.product(i128(value) * times, value))
    exact_squares = exact_squares.add(Integer.from_int(value).mul_int(value).mul_int(times))
  }

  expected = exact_deviation(count, sum, exact_squares)
  expect deviation(Run { start: 0, count, sum }, squares).is_near(expected, 1e-14 * expected)
}

test "equal values have a deviation of exactly 0" (value: Int) {
  for repeated in [value, 1_000_000_000_000_001, Int.min_value(), Int.max_value()] {
    for count in [1, 3, 1_000_003, Int.max_value()] { check_spread([(repeated, count)]) }
  }
}

test "a deviation is right to 14 digits at every length, with one stray value or with many" {
  (least, most) = (Int.min_value(), Int.max_value())
  (usual, stray) = each(
    (0, 1),
    (0, -1),
    (most, most - 1),
    (most - 1, most),
    (least, least + 1),
    (least + 1, least),
    (least, most),
    (most, least),
  )

  var rng = random.new(1)
  for digits in 1..63 {
    count = (1 << digits) + rng.below(1 << digits)
    for total in [count, most] {
      for strays in [1, count / 2, rng.below(count)] {
        check_spread([(usual, total - strays), (stray, strays)])
      }
    }
  }
}

test "a deviation is right to 14 digits for any values" (first: Int, rest: List<(Int, u32)>) {
  check_spread([(first, 1)] + rest.map(((value, times)) => (value, Int(times))))
}
