fn buckets_of(values: [Int]) -> Buckets {
  var buckets = Buckets.new()
  for value in values { buckets.push(value) }
  buckets
}

test "new buckets hold nothing" {
  buckets = Buckets.new()
  expect buckets.size() == 0 and buckets.count() == 0 and buckets.sum() == 0
}

test "a boundary has an older and a newer side" {
  (older, newer) = buckets_of([5, -2, 7, 1, 1]).sides(2)
  expect older == Run { start: 0, count: 2, sum: 3 } and older.mean() == 1.5
  expect newer == Run { start: 2, count: 3, sum: 9 } and newer.mean() == 3.0
}

test "dropping the older side leaves the newer one" {
  var buckets = buckets_of([5, -2, 7, 1, 1])
  buckets.drop_before(2)
  expect buckets.start() == 2 and buckets.count() == 3 and buckets.sum() == 9
}

test "a sum stays exact beyond the range of an Int" (value: Int) {
  for repeated in [value, Int.min_value(), Int.max_value()] {
    expect buckets_of(List.filled(100, repeated)).sum() == i128(repeated) * 100
  }
}

fn Buckets.widths(self) -> List<Int> { List.filled_by(@size(), bucket => width(@marks, bucket)) }

fn widths_after(count: Size) -> List<Int> { buckets_of(List.filled(count, 0)).widths() }

test widths_after {
  5  => [1, 1, 1, 1, 1]
  6  => [2, 1, 1, 1, 1]
  15 => [2, 2, 2, 2, 2, 1, 1, 1, 1, 1]
  16 => [4, 2, 2, 2, 2, 1, 1, 1, 1]
}

// There are 4 of each of the 17 widths below 2^17, and 3 of that. The other 82,500 values are in a
// fifth bucket of 5 widths, since that number has 5 bits set.
test "a million values need 76 buckets" { expect widths_after(1_000_000).size == 76 }
