import ./bounds_test { BoundsTest }

fn worst_boundary_of(values: [Int]) -> Int? {
  var buckets = Buckets.new()
  for value in values { buckets.push(value) }

  // With bounds this tight, every gap fails.
  worst_boundary(:bounds(BoundsTest { low: 0, high: 0, confidence: 0.5 }), buckets)
}

test "the worst boundary is chosen, and the older of two with the same score" {
  expect worst_boundary_of([0, 49, 100]) == 2
  expect worst_boundary_of([0, 50, 100]) == 1
  expect worst_boundary_of([50, 50, 50]) is none
}
