// Runs the built package on a long stream of the largest values, whose sum is far beyond an Int,
// under each test. It changes the long window's bounds too.

import adwin { Spread, TestKind, Window }

const steady_count = 2_000_000
const change_count = 200_000

fn main() {
  for test in TestKind.all { run_stream(test) }
}

fn run_stream(test: TestKind) {
  (low, high) = (Int.min_value(), Int.max_value())
  var window = Window.new(low, high, test: test)
  began = Clock.monotonic()
  for i in 0..steady_count {
    if not window.add(high - i % 2).is_empty() { panic("a steady stream was cut at {i}") }
  }

  Console.print("{steady_count} values took {Clock.monotonic() - began} under the {test.name} test")
  if window.sum() != i128(high) * steady_count - steady_count / 2 { panic("the sum is wrong") }
  if window.spread() != Spread { lowest: high - 1, highest: high, deviation: 0.5 } {
    panic("the spread is wrong")
  }

  // The count has 21 binary digits.
  if window.bucket_count() > 5 * 21 { panic("there are {window.bucket_count()} buckets") }

  change_bounds(edit window)

  for _ in 0..20 { window.add(low) }
  if window.start() != steady_count { panic("the window starts at {window.start()}") }
  if window.sum() != i128(low) * 20 { panic("the sum is wrong after the cut") }
  if window.spread() != Spread { lowest: low, highest: low, deviation: 0.0 } {
    panic("the spread is wrong after the cut")
  }
}

// Goes back and forth between the tightest bounds and the widest, and ends at the widest.
fn change_bounds(edit window: Window) {
  high = Int.max_value()
  began = Clock.monotonic()
  for i in 0..change_count {
    low = if i % 2 == 0 { high - 1 } else { Int.min_value() }
    if not window.set_bounds(low, high).is_empty() { panic("change {i} cut a steady stream") }
  }

  Console.print("{change_count} changes of its bounds took {Clock.monotonic() - began}")
  if window.count() != steady_count { panic("the window has {window.count()} values") }
}
