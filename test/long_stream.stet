// Runs the built package on a long stream of the largest values, whose sum is far beyond an Int,
// under each test.

import adwin { Spread, TestKind, Window }

const steady_count = 2_000_000

fn main() {
  for test in TestKind.all { run_stream(test) }
}

fn run_stream(test: TestKind) {
  (low, high) = (Int.min_value(), Int.max_value())
  var window = Window.new(low, high, test: test)
  began = Clock.monotonic()
  for i in 0..steady_count {
    if not window.add(high - i % 2).is_empty() { panic("a steady stream was cut at {i}") }
  }

  Console.print("{steady_count} values took {Clock.monotonic() - began} under the {test.name} test")
  if window.sum() != i128(high) * steady_count - steady_count / 2 { panic("the sum is wrong") }
  if window.spread() != Spread { lowest: high - 1, highest: high, deviation: 0.5 } {
    panic("the spread is wrong")
  }

  // The count has 21 binary digits.
  if window.bucket_count() > 5 * 21 { panic("there are {window.bucket_count()} buckets") }

  for _ in 0..20 { window.add(low) }
  if window.start() != steady_count { panic("the window starts at {window.start()}") }
  if window.sum() != i128(low) * 20 { panic("the sum is wrong after the cut") }
  if window.spread() != Spread { lowest: low, highest: low, deviation: 0.0 } {
    panic("the spread is wrong after the cut")
  }
}
