import big { Integer }

type Factor = i128 where -base * base < it < base * base

fn Wide.exact(self) -> Integer { Integer.from_i128(@high).shl(63).add_int(@low) }

fn check_products(a: Factor, b: Int, c: Factor, d: Int) {
  (left, right) = (Integer.from_i128(a).mul_int(b), Integer.from_i128(c).mul_int(d))
  expect product(a, b).exact() == left

  expected = left.sub(right).abs().to_float() else panic("it's less than 2^190")
  expect distance(product(a, b), product(c, d)).is_near(expected, 1e-15 * expected)
}

test "products are exact, and their distance is right to 15 digits" (
  a: Factor,
  b: Int,
  c: Factor,
  d: Int,
) {
  check_products(a, b, c, d)
}

test "the same holds where a carry or a borrow begins, and at the extremes" {
  large = [0, 1, -1, base - 1, base, -base, base * base - 2, base * base - 1, 1 - base * base]
  small = [0, 1, -1, Int.min_value(), Int.max_value()]
  check_products(each(large), each(small), each(large), each(small))
}

test "a sum carries into the high part" (a: Int, b: Int) {
  expected = Integer.from_int(a).mul_int(a).add_int(b)
  expect product(a, a).plus(product(b, 1)).exact() == expected
  expect product(base - 1, 1).plus(product(1, 1)) == Wide { high: 1, low: 0 }
}
