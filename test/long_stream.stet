// Runs the built package on a long stream of the largest values, whose sum is far beyond an Int.

import adwin { Window }

const steady_count = 2_000_000

fn main() {
  (low, high) = (Int.min_value(), Int.max_value())
  var window = Window.new(low, high)
  began = Clock.monotonic()
  for i in 0..steady_count {
    if not window.add(high - i % 2).is_empty() { panic("a steady stream was cut at {i}") }
  }

  Console.print("{steady_count} values took {Clock.monotonic() - began}")
  if window.sum() != i128(high) * steady_count - steady_count / 2 { panic("the sum is wrong") }

  // The count has 21 binary digits.
  if window.bucket_count() > 5 * 21 { panic("there are {window.bucket_count()} buckets") }

  for _ in 0..20 { window.add(low) }
  if window.start() != steady_count { panic("the window starts at {window.start()}") }
  if window.sum() != i128(low) * 20 { panic("the sum is wrong after the cut") }
}
