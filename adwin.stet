// An average that chooses its own window length, by the ADWIN method. The window grows while a
// stream of whole numbers stays steady, and drops its older part once that part's mean is
// significantly different.

pub module

import ./buckets { Buckets }
import ./hoeffding { Test }

pub type Window { test: Test, buckets: Buckets }

pub type BadSetting = low_above_high | confidence_out_of_range

BadSetting is Shown {
  fn text(self) -> Text {
    match self {
      :low_above_high => "the low bound is above the high one"
      :confidence_out_of_range => "the confidence must be more than 0 and less than 1"
    }
  }
}

// The test's confidence rests on the bounds, so one stray value could otherwise cause a false cut.
pub data OutOfBounds { value: Int, low: Int, high: Int }

OutOfBounds is Shown {
  fn text(self) -> Text { "{@value} isn't between {@low} and {@high}" }
}

// Returns an empty window for values from `low` to `high`, inclusive. Tighter bounds or a lower
// confidence make it notice a change sooner. The confidence is 1 minus the paper's delta.
pub fn Window.new(low: Int, high: Int, confidence: F64 = 0.998) -> Window fails BadSetting {
  claim succeeds == (low <= high and 0.0 < confidence < 1.0)
  claim if succeeds {
    result.stream().size == 0 and identical(result.test, Test { low, high, confidence })
  }

  if low > high { fail :low_above_high }
  if not (0.0 < confidence < 1.0) { fail :confidence_out_of_range }
  Window { test: Test { low, high, confidence }, buckets: Buckets.new() }
}

// Adds the stream's next value.
pub fn Window.add(edit self, value: Int) fails OutOfBounds {
  claim succeeds == (@test.low <= value <= @test.high)
  claim if fails { identical(self, old self) }
  claim identical(@test, old @test)
  claim if succeeds { @stream() == (old self).stream() + [value] and @count() >= 1 }

  if not (@test.low <= value <= @test.high) {
    fail OutOfBounds { value, low: @test.low, high: @test.high }
  }

  @buckets.push(value)
}

// The mean of the values in the window, or none before the first is added.
pub fn Window.mean(self) -> F64? {
  claim (result is none) == (@count() == 0)
  claim if result is some(mean) { identical(mean, F64(@sum()) / F64(@count())) }

  if @count() == 0 { none } else { F64(@sum()) / F64(@count()) }
}

// The number of values in the window.
pub fn Window.count(self) -> Int {
  claim result == @stream()[@start()..].size

  @buckets.count()
}

// The exact sum of the values in the window.
pub fn Window.sum(self) -> i128 {
  claim result == @stream()[@start()..].sum()

  @buckets.sum()
}

// The position in the stream of the window's oldest value, counting from 0. That's also the number
// of values that have been dropped.
pub fn Window.start(self) -> Int { @buckets.start() }

// The number of buckets, which is what the window's memory and the time of `add` depend on.
pub fn Window.bucket_count(self) -> Int {
  // There are at most 5 for each binary digit of the count.
  claim result == 0 or 1 << ((result - 1) / 5) <= @count() by {
    buckets.size_is_logarithmic(@buckets)
  }

  @buckets.size()
}

// Every value that the window has accepted, in order. It's only for claims, and isn't stored.
pub spec fn Window.stream(self) -> [Int] { @buckets.stream }
