fn buckets_of(values: [Int]) -> Buckets {
  var buckets = Buckets.new()
  for value in values { buckets.push(value) }
  buckets
}

test "new buckets hold nothing" {
  buckets = Buckets.new()
  expect buckets.size() == 0 and buckets.count() == 0 and buckets.sum() == 0
}

test "a boundary has an older and a newer side" {
  (older, newer) = buckets_of([5, -2, 7, 1, 1]).sides(2)
  expect older == Run { start: 0, count: 2, sum: 3 } and older.mean() == 1.5
  expect newer == Run { start: 2, count: 3, sum: 9 } and newer.mean() == 3.0
}

test "dropping the older side leaves the newer one" {
  var buckets = buckets_of([5, -2, 7, 1, 1])
  buckets.drop_before(2)
  expect buckets.start() == 2 and buckets.count() == 3 and buckets.sum() == 9
}

test "a sum stays exact beyond the range of an Int" (value: Int) {
  for repeated in [value, Int.min_value(), Int.max_value()] {
    expect buckets_of(List.filled(100, repeated)).sum() == i128(repeated) * 100
  }
}
