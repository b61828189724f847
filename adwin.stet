// An average that chooses its own window length, by the ADWIN method. The window grows while a
// stream of whole numbers stays steady, and drops its older part once that part's mean is
// significantly different.
//
// cutting.stet makes the cuts, and cut_rules.stet spells out what's claimed of them here.

pub module

must only panic explicitly

import ./buckets { Buckets }
import ./cut_rules { are_sound, are_sound_with_spreads, is_where_to_cut, no_gap_is_too_large }
import ./cutting { cut_until_all_pass }
import ./judge { ChosenTest, Settings }
import ./runs
import ./search { all_pass }
import ./spreads

pub type Window { settings: Settings, buckets: Buckets }
  // No failing boundary is overlooked.
  claim all_pass(@settings.test_of(@buckets.values()), @buckets)
  claim @buckets.values_are_within(@settings.low, @settings.high)
  claim @settings.low <= @settings.high and 0.0 < @settings.confidence < 1.0

  // These hold of every call that changes a window.
  claim every method {
    if fails { identical(self, old self) }
  }

  claim every method { no_gap_is_too_large(@test(), @buckets) }

// What a shift is measured against: the `:bounds`, or the `:spread` of the window's own values.
pub type TestKind = judge.TestKind

// A part of the stream, with its `start`, `count`, `sum` and `mean()`.
pub type Run = runs.Run

// The `lowest` and the `highest` of some values, and their standard `deviation`, dividing by the
// count.
pub type Spread = spreads.Spread

// The record of one cut: the two sides of the boundary that failed, as they were at the time. Their
// exact means were further apart than `threshold`, give or take rounding.
pub data Cut { dropped: Run, kept: Run, threshold: F64 }

// A cut's record, with the spread of each side. These aren't fields of Cut, since programs that
// build one, compare it or take it apart would break.
pub data DetailedCut { cut: Cut, dropped_spread: Spread, kept_spread: Spread }

pub type BadSetting = low_above_high | confidence_out_of_range

BadSetting is Shown {
  fn text(self) -> Text {
    match self {
      :low_above_high => "the low bound is above the high one"
      :confidence_out_of_range => "the confidence must be more than 0 and less than 1"
    }
  }
}

// The bounds test's confidence rests on the bounds, so one stray value could otherwise cause a
// false cut.
pub data OutOfBounds { value: Int, low: Int, high: Int }

OutOfBounds is Shown {
  fn text(self) -> Text { "{@value} isn't between {@low} and {@high}" }
}

// Why a change of bounds was refused. `values_outside` has the spread of the window's values, whose
// lowest and highest are the tightest bounds that it would accept. This isn't a case of BadSetting,
// since programs that match on that would break.
pub type BadBounds = low_above_high | values_outside(Spread)

BadBounds is Shown {
  fn text(self) -> Text {
    match self {
      :low_above_high => BadSetting.low_above_high.text()
      :values_outside(held) =>
        "the bounds must cover the window's values, which are from {held.lowest} to {held.highest}"
    }
  }
}

// Returns an empty window for values from `low` to `high`, inclusive. A lower confidence makes it
// notice a change sooner, and so do tighter bounds under the bounds test. The confidence is 1 minus
// the paper's delta. README.md says when to choose each test.
pub fn Window.new(low: Int, high: Int, confidence: F64 = 0.998, test: TestKind = :bounds) -> Window
    fails BadSetting {
  claim succeeds == (low <= high and 0.0 < confidence < 1.0)
  claim if succeeds {
    result.stream().size == 0
      and identical(result.settings, Settings { low, high, confidence, kind: test })
  }

  claim never panics

  if low > high { fail :low_above_high }
  if not (0.0 < confidence < 1.0) { fail :confidence_out_of_range }
  Window { settings: Settings { low, high, confidence, kind: test }, buckets: Buckets.new() }
}

// Adds the stream's next value, and returns the cuts that it caused, in order. Usually there are
// none. There can be several, since what's kept by one cut is tested again.
pub fn Window.add(edit self, value: Int) -> ignorable List<Cut> fails OutOfBounds {
  claim succeeds == (@settings.low <= value <= @settings.high)
  claim if succeeds { @has_added(value, old self) }
  claim if succeeds { are_sound(result, @settings, (old self).start(), @buckets) }
  claim before Buckets.drop_before(held, at) { is_where_to_cut(at, held, old @settings) }
  claim terminates
  claim never panics except [buckets.stream_is_too_long]
  claim before buckets.stream_is_too_long() { (old self).stream().size == Int.max_value() }

  @add_with_spreads(value).map(detailed => detailed.cut)
}

// Does just what `add` does, and returns each cut with the spreads of its two sides. Its claims are
// `add`'s, but for the one about its result.
pub fn Window.add_with_spreads(edit self, value: Int) -> ignorable List<DetailedCut>
    fails OutOfBounds {
  claim succeeds == (@settings.low <= value <= @settings.high)
  claim if succeeds { @has_added(value, old self) }
  claim if succeeds {
    are_sound_with_spreads(result, @settings, (old self).start(), @buckets)
  }

  claim before Buckets.drop_before(held, at) { is_where_to_cut(at, held, old @settings) }
  claim terminates
  claim never panics except [buckets.stream_is_too_long]
  claim before buckets.stream_is_too_long() { (old self).stream().size == Int.max_value() }

  if not (@settings.low <= value <= @settings.high) {
    fail OutOfBounds { value, low: @settings.low, high: @settings.high }
  }

  @buckets.push(value)
  cut_until_all_pass(@settings, edit @buckets)
}

// Gives the window new bounds, tests it under them, and returns the cuts that this made, in order.
// Usually there are none. The bounds have to cover the values that are in the window, or its mean
// could leave them, and the bounds test could cut without the confidence that was chosen.
pub fn Window.set_bounds(edit self, low: Int, high: Int) -> ignorable List<DetailedCut>
    fails BadBounds {
  claim succeeds == (low <= high and (old @buckets).values_are_within(low, high))
  claim if low > high { fails :low_above_high }
  claim if fails BadBounds.values_outside(held) { held.describes(@stream()[@start()..]) }
  claim if succeeds {
    identical(@settings, Settings { ..old @settings, low, high })
  }

  claim @bounds() == if succeeds { (low, high) } else { (old self).bounds() }

  // The change isn't a value, and only its cuts alter the buckets.
  claim @stream() == (old self).stream()
  claim if succeeds and result.is_empty() { identical(@buckets, old @buckets) }

  // Its cuts are judged under the new bounds.
  claim if succeeds {
    are_sound_with_spreads(result, @settings, (old self).start(), @buckets)
  }

  claim before Buckets.drop_before(held, at) {
    is_where_to_cut(at, held, Settings { ..old @settings, low, high })
  }

  // No history is lost to a change that gives the test nothing new to judge by.
  claim if succeeds and (@settings.kind == :spread or (low, high) == (old self).bounds()) {
    result.is_empty()
  }

  claim terminates
  claim never panics

  if @buckets.size() > 0 {
    proof spreads.extremes_are_exact(@buckets.values())
  }

  if low > high { fail :low_above_high }
  if @spread() is some(held) and not (low <= held.lowest and held.highest <= high) {
    fail :values_outside(held)
  }

  @settings = Settings { ..@settings, low, high }
  if @buckets.size() == 0 { [] } else { cut_until_all_pass(@settings, edit @buckets) }
}

// The low and the high bound that the window has now.
pub fn Window.bounds(self) -> (Int, Int) {
  claim @buckets.values_are_within(result.0, result.1)
  claim never panics

  (@settings.low, @settings.high)
}

// The mean of the values in the window, or none before the first is added.
pub fn Window.mean(self) -> F64? {
  claim (result is none) == (@count() == 0)
  claim if result is some(mean) { runs.is_near_quotient(mean, @sum(), @count()) }
  claim if result is some(mean) {
    identical(mean, Run { start: @start(), count: @count(), sum: @sum() }.mean())
  }

  // Rounding never takes it outside the bounds.
  claim if result is some(mean) { F64(@settings.low) <= mean <= F64(@settings.high) }

  claim never panics

  whole = try @buckets.whole()
  proof runs.values_bound_sum_and_mean(whole, @stream(), @settings.low, @settings.high)
  whole.mean()
}

// The spread of the values in the window, or none before the first is added.
pub fn Window.spread(self) -> Spread? {
  claim (result is none) == (@count() == 0)
  claim if result is some(spread) { spread.describes(@stream()[@start()..]) }
  claim if result is some(spread) and spread.lowest == spread.highest {
    spread.deviation == 0.0
  } by {
    spreads.equal_values_have_no_deviation(@stream()[@start()..])
  }

  claim never panics

  if @buckets.size() == 0 { none } else { @buckets.spread(0, @buckets.size()) }
}

// The number of values in the window.
pub fn Window.count(self) -> Int {
  claim result == @stream()[@start()..].size
  claim never panics

  // The latest value is never dropped.
  claim (result == 0) == (@stream().size == 0)

  @buckets.count()
}

// The exact sum of the values in the window.
pub fn Window.sum(self) -> i128 {
  claim result == @stream()[@start()..].sum()
  claim never panics

  // The exact mean is never outside the bounds.
  claim @settings.low * @count() <= result <= @settings.high * @count()

  @buckets.sum()
}

// The position in the stream of the window's oldest value, counting from 0. That's also the number
// of values that have been dropped.
pub fn Window.start(self) -> Int {
  claim never panics

  @buckets.start()
}

// The number of buckets, which is what the window's memory and the time of `add` depend on.
pub fn Window.bucket_count(self) -> Int {
  claim (result == 0) == (@count() == 0)
  claim never panics

  // There are at most 5 for each binary digit of the count.
  claim result == 0 or 1 << ((result - 1) / 5) <= @count() by {
    buckets.size_is_logarithmic(@buckets)
  }

  @buckets.size()
}

// Every value that the window has accepted, in order. It's only for claims, and isn't stored.
pub spec fn Window.stream(self) -> [Int] { @buckets.stream }

spec fn Window.test(self) -> ChosenTest { @settings.test_of(@buckets.values()) }

spec fn Window.has_added(self, value: Int, earlier: Window) -> Bool {
  identical(@settings, earlier.settings)
    and @stream() == earlier.stream() + [value]
    and @count() >= 1
}
