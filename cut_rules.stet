// The rules that cuts are claimed to follow. None of this runs. Keep it apart from cutting.stet,
// however alike they look, so that one slip can't change both.

import ./adwin { Cut, DetailedCut }
import ./buckets { Buckets }
import ./judge { ChosenTest, Settings }
import ./rounding
import ./runs { Run }
import ./spreads

// Every value that's still held is within the bounds. It's said by position in the stream, which
// the prover follows through a push or a drop much sooner than it does a slice.
pub spec fn are_in_bounds(settings: Settings, buckets: Buckets) -> Bool {
  every at in buckets.start()..buckets.stream.size {
    settings.low <= buckets.stream[at] <= settings.high
  }
}

pub spec fn records(cuts: [DetailedCut]) -> [Cut] { cuts.map(detailed => detailed.cut) }

// The cut's two sides are exact, they meet, the newer one reaches the end of the stream, and the
// boundary between them fails the test, which knows of no values but theirs.
pub spec fn is_justified(cut: Cut, settings: Settings, stream: [Int]) -> Bool {
  if not cut.dropped.describes(stream) { return false }
  test = settings.test_of(stream[cut.dropped.start..])
  cut.kept.describes(stream)
    and cut.dropped.end() == cut.kept.start
    and cut.kept.end() == stream.size
    and test.rejects(cut.dropped, cut.kept)
    and identical(cut.threshold, test.threshold(cut.dropped, cut.kept))
}

pub spec fn has_true_spreads(detailed: DetailedCut, stream: [Int]) -> Bool {
  (dropped, kept) = (detailed.cut.dropped, detailed.cut.kept)
  dropped.end() <= stream.size
    and kept.end() <= stream.size
    and detailed.dropped_spread.describes(stream[dropped.start..dropped.end()])
    and detailed.kept_spread.describes(stream[kept.start..kept.end()])
}

// The gap between the cut's means is above both the formula's threshold and the one that it
// records.
pub spec fn exceeds_threshold(cut: Cut, settings: Settings, stream: [Int]) -> Bool {
  if cut.dropped.start > stream.size { return false }
  test = settings.test_of(stream[cut.dropped.start..])
  gap = test.formula_gap(cut.dropped, cut.kept)
  not test.formula_applies(cut.dropped, cut.kept)
    or (rounding.is_above(gap, test.formula_threshold(cut.dropped, cut.kept))
      and rounding.is_above(gap, cut.threshold))
}

pub spec fn is_within_threshold(test: ChosenTest, buckets: Buckets, boundary: Int) -> Bool {
  if not (0 < boundary < buckets.size()) { return false }
  (older, newer) = buckets.sides(boundary)
  not test.formula_applies(older, newer)
    or rounding.is_at_most(test.formula_gap(older, newer), test.formula_threshold(older, newer))
}

pub spec fn cut_is_in_bounds(cut: Cut, settings: Settings) -> Bool {
  run_is_in_bounds(cut.dropped, settings) and run_is_in_bounds(cut.kept, settings)
}

pub spec fn details_are_in_bounds(detailed: DetailedCut, settings: Settings) -> Bool {
  (dropped, kept) = (detailed.dropped_spread, detailed.kept_spread)
  cut_is_in_bounds(detailed.cut, settings)
    and settings.low <= dropped.lowest <= dropped.highest <= settings.high
    and settings.low <= kept.lowest <= kept.highest <= settings.high
}

spec fn run_is_in_bounds(run: Run, settings: Settings) -> Bool {
  settings.low * run.count <= run.sum <= settings.high * run.count
    and F64(settings.low) <= run.mean() <= F64(settings.high)
}

// A run of values that are within the bounds has its sum, mean, lowest and highest within them.
pub proof fn side_is_in_bounds(run: Run, settings: Settings, stream: [Int]) {
  require run.describes(stream)
  require every value in stream[run.start..run.end()] { settings.low <= value <= settings.high }

  spec values = stream[run.start..run.end()]

  claim run_is_in_bounds(run, settings)
  claim settings.low <= spreads.lowest_of(values) <= spreads.highest_of(values) <= settings.high

  spreads.extremes_are_exact(values)
  prove settings.low * run.count <= run.sum <= settings.high * run.count
  runs.conversion_keeps_order(settings.low, run.mean_rounded_down())
  runs.conversion_keeps_order(run.mean_rounded_up(), settings.high)
}

// The cuts, one after another, move the start of a window from `from` to `to`.
pub spec fn lead_from_to(cuts: [Cut], from: Int, to: Int) -> Bool {
  last = cuts.last() else return from == to
  last.kept.start == to and lead_from_to(cuts[..cuts.size - 1], from, last.dropped.start)
}
