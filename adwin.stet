// An average that chooses its own window length, by the ADWIN method. The window grows while a
// stream of whole numbers stays steady, and drops its older part once that part's mean is
// significantly different.

pub module

must only panic explicitly

import ./buckets { Buckets }
import ./judge { Settings, ChosenTest }
import ./rounding
import ./runs
import ./spreads

pub type Window { settings: Settings, buckets: Buckets }
  // No failing boundary is overlooked.
  claim all_pass(@settings.test_of(@buckets.values()), @buckets)
  claim are_in_bounds(@settings, @buckets)
  claim @settings.low <= @settings.high and 0.0 < @settings.confidence < 1.0

// What a shift is measured against: the `:bounds`, or the `:spread` of the window's own values.
pub type TestKind = judge.TestKind

// A part of the stream, with its `start`, `count`, `sum` and `mean()`.
pub type Run = runs.Run

// The `lowest` and the `highest` of some values, and their standard `deviation`, dividing by the
// count.
pub type Spread = spreads.Spread

// The record of one cut: the two sides of the boundary that failed, as they were at the time. Their
// exact means were further apart than `threshold`, give or take rounding.
pub data Cut { dropped: Run, kept: Run, threshold: F64 }

// A cut's record, with the spread of each side. These aren't fields of Cut, since programs that
// build one, compare it or take it apart would break.
pub data DetailedCut { cut: Cut, dropped_spread: Spread, kept_spread: Spread }

pub type BadSetting = low_above_high | confidence_out_of_range

BadSetting is Shown {
  fn text(self) -> Text {
    match self {
      :low_above_high => "the low bound is above the high one"
      :confidence_out_of_range => "the confidence must be more than 0 and less than 1"
    }
  }
}

// The bounds test's confidence rests on the bounds, so one stray value could otherwise cause a
// false cut.
pub data OutOfBounds { value: Int, low: Int, high: Int }

OutOfBounds is Shown {
  fn text(self) -> Text { "{@value} isn't between {@low} and {@high}" }
}

// Why a change of bounds was refused. `values_outside` has the spread of the window's values, whose
// lowest and highest are the tightest bounds that it would accept. This isn't a case of BadSetting,
// since programs that match on that would break.
pub type BadBounds = low_above_high | values_outside(Spread)

BadBounds is Shown {
  fn text(self) -> Text {
    match self {
      :low_above_high => BadSetting.low_above_high.text()
      :values_outside(held) =>
        "the bounds must cover the window's values, which are from {held.lowest} to {held.highest}"
    }
  }
}

// Returns an empty window for values from `low` to `high`, inclusive. A lower confidence makes it
// notice a change sooner, and so do tighter bounds under the bounds test. The confidence is 1 minus
// the paper's delta. README.md says when to choose each test.
pub fn Window.new(low: Int, high: Int, confidence: F64 = 0.998, test: TestKind = :bounds) -> Window
    fails BadSetting {
  claim succeeds == (low <= high and 0.0 < confidence < 1.0)
  claim if succeeds {
    result.stream().size == 0
      and identical(result.settings, Settings { low, high, confidence, kind: test })
  }

  claim never panics

  if low > high { fail :low_above_high }
  if not (0.0 < confidence < 1.0) { fail :confidence_out_of_range }
  Window { settings: Settings { low, high, confidence, kind: test }, buckets: Buckets.new() }
}

// Adds the stream's next value, and returns the cuts that it caused, in order. Usually there are
// none. There can be several, since what's kept by one cut is tested again.
pub fn Window.add(edit self, value: Int) -> ignorable List<Cut> fails OutOfBounds {
  claim succeeds == (@settings.low <= value <= @settings.high)
  claim if fails { identical(self, old self) }
  claim identical(@settings, old @settings)
  claim if succeeds { @stream() == (old self).stream() + [value] and @count() >= 1 }

  // The cuts account for all that was dropped, and each was called for.
  claim if succeeds { lead_from_to(result, (old self).start(), @start()) }
  claim if succeeds {
    every cut in result { is_justified(cut, @settings, @stream()) }
  }

  // Both sides of each cut are within the bounds. Callers' proofs need this said here, since
  // Window's own claims don't cover the values that it has dropped.
  claim if succeeds {
    every cut in result { cut_is_in_bounds(cut, @settings) }
  }

  // By README.md's formula, each cut's gap was too large, and no gap that's left is.
  claim if succeeds {
    every cut in result { exceeds_threshold(cut, @settings, @stream()) }
  }

  claim every boundary in 1..@buckets.size() { is_within_threshold(@test(), @buckets, boundary) }

  // Each cut falls at the boundary that fails by the most.
  claim before Buckets.drop_before(held, boundary) {
    fails_by_most((old @settings).test_of(held.values()), held, boundary)
  }

  // The formula's claims leave out equal bounds, where every value is the same.
  claim if succeeds and @settings.low == @settings.high { result.is_empty() }

  // They also leave out the spread test on values that are all the same.
  claim if succeeds and @settings.kind == :spread and (old self).holds_only(value) {
    result.is_empty()
  }

  claim terminates
  claim never panics except [buckets.stream_is_too_long]
  claim before buckets.stream_is_too_long() { (old self).stream().size == Int.max_value() }

  @add_with_spreads(value).map(detailed => detailed.cut)
}

// Does just what `add` does, and returns each cut with the spreads of its two sides.
pub fn Window.add_with_spreads(edit self, value: Int) -> ignorable List<DetailedCut>
    fails OutOfBounds {
  claim succeeds == (@settings.low <= value <= @settings.high)
  claim if fails { identical(self, old self) }
  claim identical(@settings, old @settings)
  claim if succeeds { @stream() == (old self).stream() + [value] and @count() >= 1 }

  claim if succeeds {
    every detailed in result { has_true_spreads(detailed, @stream()) }
  }

  // Both sides of each cut are within the bounds, and so are their lowests and highests.
  claim if succeeds {
    every detailed in result { details_are_in_bounds(detailed, @settings) }
  }

  // The cuts account for all that was dropped, and each was called for.
  claim if succeeds { lead_from_to(records(result), (old self).start(), @start()) }
  claim if succeeds {
    every cut in records(result) { is_justified(cut, @settings, @stream()) }
  }

  // By README.md's formula, each cut's gap was too large, and no gap that's left is.
  claim if succeeds {
    every cut in records(result) { exceeds_threshold(cut, @settings, @stream()) }
  }

  claim every boundary in 1..@buckets.size() { is_within_threshold(@test(), @buckets, boundary) }

  // Each cut falls at the boundary that fails by the most.
  claim before Buckets.drop_before(held, boundary) {
    fails_by_most((old @settings).test_of(held.values()), held, boundary)
  }

  // The formula's claims leave out equal bounds, where every value is the same.
  claim if succeeds and @settings.low == @settings.high { result.is_empty() }

  // They also leave out the spread test on values that are all the same.
  claim if succeeds and @settings.kind == :spread and (old self).holds_only(value) {
    result.is_empty()
  }

  claim terminates
  claim never panics except [buckets.stream_is_too_long]
  claim before buckets.stream_is_too_long() { (old self).stream().size == Int.max_value() }

  if not (@settings.low <= value <= @settings.high) {
    fail OutOfBounds { value, low: @settings.low, high: @settings.high }
  }

  @buckets.push(value)
  cut_until_all_pass(@settings, edit @buckets)
}

// Gives the window new bounds, tests it under them, and returns the cuts that this made, in order.
// Usually there are none. The bounds have to cover the values that are in the window, or its mean
// could leave them, and the bounds test could cut without the confidence that was chosen.
pub fn Window.set_bounds(edit self, low: Int, high: Int) -> ignorable List<DetailedCut>
    fails BadBounds {
  claim succeeds == (low <= high and (old self).holds_only_between(low, high))
  claim if low > high { fails :low_above_high }
  claim if fails BadBounds.values_outside(held) { held.describes(@stream()[@start()..]) }
  claim if fails { identical(self, old self) }
  claim if succeeds {
    identical(@settings, Settings { ..old @settings, low, high })
  }

  claim @bounds() == if succeeds { (low, high) } else { (old self).bounds() }

  // The change isn't a value, and only its cuts alter the buckets.
  claim @stream() == (old self).stream()
  claim if succeeds and result.is_empty() { identical(@buckets, old @buckets) }

  // Under the new bounds, all that `add_with_spreads` says of its cuts holds of these.
  claim if succeeds {
    every detailed in result { has_true_spreads(detailed, @stream()) }
  }

  claim if succeeds {
    every detailed in result { details_are_in_bounds(detailed, @settings) }
  }

  claim if succeeds { lead_from_to(records(result), (old self).start(), @start()) }
  claim if succeeds {
    every cut in records(result) { is_justified(cut, @settings, @stream()) }
  }

  claim if succeeds {
    every cut in records(result) { exceeds_threshold(cut, @settings, @stream()) }
  }

  claim every boundary in 1..@buckets.size() { is_within_threshold(@test(), @buckets, boundary) }
  claim before Buckets.drop_before(held, boundary) {
    fails_by_most(Settings { ..old @settings, low, high }.test_of(held.values()), held, boundary)
  }

  // No history is lost to a change that gives the test nothing new to judge by.
  claim if succeeds and (@settings.kind == :spread or (low, high) == (old self).bounds()) {
    result.is_empty()
  }

  claim if succeeds and low == high { result.is_empty() }
  claim terminates
  claim never panics

  if @buckets.size() > 0 {
    proof spreads.extremes_are_exact(@buckets.values())
  }

  if low > high { fail :low_above_high }
  if @spread() is some(held) and not (low <= held.lowest and held.highest <= high) {
    fail :values_outside(held)
  }

  @settings = Settings { ..@settings, low, high }
  if @buckets.size() == 0 { [] } else { cut_until_all_pass(@settings, edit @buckets) }
}

// Cuts at the worst failing boundary until there's none, and returns the cuts in order.
fn cut_until_all_pass(settings: Settings, edit buckets: Buckets) -> List<DetailedCut> {
  proved require buckets.size() > 0, are_in_bounds(settings, buckets)

  claim all_pass(settings.test_of(buckets.values()), buckets)
  claim are_in_bounds(settings, buckets) and buckets.stream == old buckets.stream
  claim if result.is_empty() { identical(buckets, old buckets) }
  claim every detailed in result { has_true_spreads(detailed, buckets.stream) }
  claim every detailed in result { details_are_in_bounds(detailed, settings) }
  claim lead_from_to(records(result), (old buckets).start(), buckets.start())
  claim every cut in records(result) { is_justified(cut, settings, buckets.stream) }
  claim every cut in records(result) { exceeds_threshold(cut, settings, buckets.stream) }

  // When there are no cuts.
  spec values = (old buckets).values()
  claim if all_pass(settings.test_of(values), old buckets) { result.is_empty() }
  claim if settings.low == settings.high { result.is_empty() }
  claim if settings.kind == :spread and (every value in values { value == values[0] }) {
    result.is_empty()
  }

  var cuts = List<DetailedCut>()
  loop {
    invariant lead_from_to(records(cuts), (old buckets).start(), buckets.start())
    decreases buckets.size()

    test = settings.test_for(buckets)
    boundary = worst_boundary(test, buckets) else return cuts
    (dropped, kept) = buckets.sides(boundary)
    proof judge.equal_values_pass(settings, buckets.values(), buckets.values()[0], dropped, kept)
    proof side_is_in_bounds(dropped, settings, buckets.stream)
    proof side_is_in_bounds(kept, settings, buckets.stream)
    cuts.push(DetailedCut {
      cut: Cut { dropped, kept, threshold: test.threshold(dropped, kept) },
      dropped_spread: buckets.spread(0, boundary),
      kept_spread: buckets.spread(boundary, buckets.size()),
    })

    buckets.drop_before(boundary)
  }
}

// Returns the boundary that fails the test by the most, since it's the likeliest place of the
// change, or none if they all pass. Of two with the same score it's the older, which drops less.
// But scores are rounded, so two that would tie exactly may differ.
fn worst_boundary(test: ChosenTest, buckets: Buckets) -> Int? {
  claim if result is some(boundary) {
    0 < boundary < buckets.size() and not passes(test, buckets, boundary)
  } else {
    all_pass(test, buckets)
  }

  claim if result is some(boundary) { is_worst(test, buckets, boundary, buckets.size()) }
  claim if result is some(boundary) { fails_by_most(test, buckets, boundary) }

  limit = test.limit(buckets.count())
  var worst: Int? = none, score_to_beat = limit
  for boundary in 1..buckets.size() {
    invariant if worst is some(found) {
      0 < found < buckets.size() and not passes(test, buckets, found) and score_to_beat > limit
    } else {
      identical(score_to_beat, limit) and every done in 1..boundary { passes(test, buckets, done) }
    }

    invariant if worst is some(found) {
      found < boundary
        and identical(score_to_beat, score_at(test, buckets, found))
        and is_worst(test, buckets, found, boundary)
    } else {
      every done in 1..boundary { not (score_at(test, buckets, done) > limit) }
    }

    (older, newer) = buckets.sides(boundary)
    score = test.score(older, newer)
    if score > score_to_beat { (worst, score_to_beat) = (boundary, score) }
  }

  if worst is some(found) {
    proof worst_fails_by_most(test, buckets, found)
  }

  worst
}

// The low and the high bound that the window has now.
pub fn Window.bounds(self) -> (Int, Int) {
  claim @holds_only_between(result.0, result.1)
  claim never panics

  (@settings.low, @settings.high)
}

// The mean of the values in the window, or none before the first is added.
pub fn Window.mean(self) -> F64? {
  claim (result is none) == (@count() == 0)
  claim if result is some(mean) { runs.is_near_quotient(mean, @sum(), @count()) }
  claim if result is some(mean) {
    identical(mean, Run { start: @start(), count: @count(), sum: @sum() }.mean())
  }

  // Rounding never takes it outside the bounds.
  claim if result is some(mean) { F64(@settings.low) <= mean <= F64(@settings.high) }

  claim never panics

  whole = try @buckets.whole()
  prove @settings.low * whole.count <= @sum() <= @settings.high * whole.count
  proof runs.conversion_keeps_order(@settings.low, whole.mean_rounded_down())
  proof runs.conversion_keeps_order(whole.mean_rounded_up(), @settings.high)
  whole.mean()
}

// The spread of the values in the window, or none before the first is added.
pub fn Window.spread(self) -> Spread? {
  claim (result is none) == (@count() == 0)
  claim if result is some(spread) { spread.describes(@stream()[@start()..]) }
  claim if result is some(spread) and spread.lowest == spread.highest {
    spread.deviation == 0.0
  } by {
    spreads.equal_values_have_no_deviation(@stream()[@start()..])
  }

  claim never panics

  if @buckets.size() == 0 { none } else { @buckets.spread(0, @buckets.size()) }
}

// The number of values in the window.
pub fn Window.count(self) -> Int {
  claim result == @stream()[@start()..].size
  claim never panics

  // The latest value is never dropped.
  claim (result == 0) == (@stream().size == 0)

  @buckets.count()
}

// The exact sum of the values in the window.
pub fn Window.sum(self) -> i128 {
  claim result == @stream()[@start()..].sum()
  claim never panics

  // The exact mean is never outside the bounds.
  claim @settings.low * @count() <= result <= @settings.high * @count()

  @buckets.sum()
}

// The position in the stream of the window's oldest value, counting from 0. That's also the number
// of values that have been dropped.
pub fn Window.start(self) -> Int {
  claim never panics

  @buckets.start()
}

// The number of buckets, which is what the window's memory and the time of `add` depend on.
pub fn Window.bucket_count(self) -> Int {
  claim (result == 0) == (@count() == 0)
  claim never panics

  // There are at most 5 for each binary digit of the count.
  claim result == 0 or 1 << ((result - 1) / 5) <= @count() by {
    buckets.size_is_logarithmic(@buckets)
  }

  @buckets.size()
}

// Every value that the window has accepted, in order. It's only for claims, and isn't stored.
pub spec fn Window.stream(self) -> [Int] { @buckets.stream }

spec fn Window.test(self) -> ChosenTest { @settings.test_of(@buckets.values()) }

spec fn Window.holds_only(self, only: Int) -> Bool {
  every value in @buckets.values() { value == only }
}

spec fn Window.holds_only_between(self, low: Int, high: Int) -> Bool {
  every value in @buckets.values() { low <= value <= high }
}

// Every value that's still held is within the bounds. It's said by position in the stream, which
// the prover follows through a push or a drop much sooner than it does a slice.
spec fn are_in_bounds(settings: Settings, buckets: Buckets) -> Bool {
  every at in buckets.start()..buckets.stream.size {
    settings.low <= buckets.stream[at] <= settings.high
  }
}

spec fn records(cuts: [DetailedCut]) -> [Cut] { cuts.map(detailed => detailed.cut) }

spec fn passes(test: ChosenTest, buckets: Buckets, boundary: Int) -> Bool {
  0 < boundary < buckets.size()
    and not test.rejects(buckets.sides(boundary).0, buckets.sides(boundary).1)
}

spec fn all_pass(test: ChosenTest, buckets: Buckets) -> Bool {
  every boundary in 1..buckets.size() { passes(test, buckets, boundary) }
}

// Of the boundaries before `end`, none scores more than `worst`, and no older one scores as much.
spec fn is_worst(test: ChosenTest, buckets: Buckets, worst: Int, end: Int) -> Bool {
  highest = score_at(test, buckets, worst)
  (every other in 1..end { not (score_at(test, buckets, other) > highest) })
    and every older in 1..worst { not (score_at(test, buckets, older) >= highest) }
}

spec fn score_at(test: ChosenTest, buckets: Buckets, boundary: Int) -> F64 {
  if not (0 < boundary < buckets.size()) { return 0.0 }
  test.score(buckets.sides(boundary).0, buckets.sides(boundary).1)
}

// By README.md's formula, no other failing boundary's gap is a greater multiple of its threshold.
spec fn fails_by_most(test: ChosenTest, buckets: Buckets, worst: Int) -> Bool {
  0 < worst < buckets.size() and every other in 1..buckets.size() {
    passes(test, buckets, other) or test.is_no_worse(buckets.sides(other), buckets.sides(worst))
  }
}

proof fn worst_fails_by_most(test: ChosenTest, buckets: Buckets, worst: Int) {
  require 0 < worst < buckets.size(), not passes(test, buckets, worst)
  require is_worst(test, buckets, worst, buckets.size())

  claim fails_by_most(test, buckets, worst)

  prove every other in 1..buckets.size() {
    passes(test, buckets, other) or test.is_no_worse(buckets.sides(other), buckets.sides(worst))
  } by {
    if not passes(test, buckets, other) {
      judge.ranks_as_formula(test, buckets.sides(other), buckets.sides(worst))
    }
  }
}

// The cut's two sides are exact, they meet, the newer one reaches the end of the stream, and the
// boundary between them fails the test, which knows of no values but theirs.
spec fn is_justified(cut: Cut, settings: Settings, stream: [Int]) -> Bool {
  if not cut.dropped.describes(stream) { return false }
  test = settings.test_of(stream[cut.dropped.start..])
  cut.kept.describes(stream)
    and cut.dropped.end() == cut.kept.start
    and cut.kept.end() == stream.size
    and test.rejects(cut.dropped, cut.kept)
    and identical(cut.threshold, test.threshold(cut.dropped, cut.kept))
}

spec fn has_true_spreads(detailed: DetailedCut, stream: [Int]) -> Bool {
  (dropped, kept) = (detailed.cut.dropped, detailed.cut.kept)
  dropped.end() <= stream.size
    and kept.end() <= stream.size
    and detailed.dropped_spread.describes(stream[dropped.start..dropped.end()])
    and detailed.kept_spread.describes(stream[kept.start..kept.end()])
}

// The gap between the cut's means is above both the formula's threshold and the one that it
// records.
spec fn exceeds_threshold(cut: Cut, settings: Settings, stream: [Int]) -> Bool {
  if cut.dropped.start > stream.size { return false }
  test = settings.test_of(stream[cut.dropped.start..])
  gap = test.formula_gap(cut.dropped, cut.kept)
  not test.formula_applies(cut.dropped, cut.kept)
    or (rounding.is_above(gap, test.formula_threshold(cut.dropped, cut.kept))
      and rounding.is_above(gap, cut.threshold))
}

spec fn is_within_threshold(test: ChosenTest, buckets: Buckets, boundary: Int) -> Bool {
  if not (0 < boundary < buckets.size()) { return false }
  (older, newer) = buckets.sides(boundary)
  not test.formula_applies(older, newer)
    or rounding.is_at_most(test.formula_gap(older, newer), test.formula_threshold(older, newer))
}

spec fn cut_is_in_bounds(cut: Cut, settings: Settings) -> Bool {
  run_is_in_bounds(cut.dropped, settings) and run_is_in_bounds(cut.kept, settings)
}

spec fn details_are_in_bounds(detailed: DetailedCut, settings: Settings) -> Bool {
  (dropped, kept) = (detailed.dropped_spread, detailed.kept_spread)
  cut_is_in_bounds(detailed.cut, settings)
    and settings.low <= dropped.lowest <= dropped.highest <= settings.high
    and settings.low <= kept.lowest <= kept.highest <= settings.high
}

spec fn run_is_in_bounds(run: Run, settings: Settings) -> Bool {
  settings.low * run.count <= run.sum <= settings.high * run.count
    and F64(settings.low) <= run.mean() <= F64(settings.high)
}

// A run of values that are within the bounds has its sum, mean, lowest and highest within them.
proof fn side_is_in_bounds(run: Run, settings: Settings, stream: [Int]) {
  require run.describes(stream)
  require every value in stream[run.start..run.end()] { settings.low <= value <= settings.high }

  spec values = stream[run.start..run.end()]

  claim run_is_in_bounds(run, settings)
  claim settings.low <= spreads.lowest_of(values) <= spreads.highest_of(values) <= settings.high

  spreads.extremes_are_exact(values)
  prove settings.low * run.count <= run.sum <= settings.high * run.count
  runs.conversion_keeps_order(settings.low, run.mean_rounded_down())
  runs.conversion_keeps_order(run.mean_rounded_up(), settings.high)
}

// The cuts, one after another, move the start of a window from `from` to `to`.
spec fn lead_from_to(cuts: [Cut], from: Int, to: Int) -> Bool {
  last = cuts.last() else return from == to
  last.kept.start == to and lead_from_to(cuts[..cuts.size - 1], from, last.dropped.start)
}
