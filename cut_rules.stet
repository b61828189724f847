// The rules that cuts are claimed to follow. None of this runs. Keep it apart from cutting.stet,
// however alike they look, so that one slip can't change both.

import ./adwin { Cut, DetailedCut }
import ./buckets { Buckets }
import ./judge { ChosenTest, Settings }
import ./rounding

pub spec fn records(cuts: [DetailedCut]) -> [Cut] { cuts.map(detailed => detailed.cut) }

// The cut's two sides are exact, they meet, the newer one reaches the end of the stream, and the
// boundary between them fails the test, which knows of no values but theirs.
pub spec fn is_justified(cut: Cut, settings: Settings, stream: [Int]) -> Bool {
  if not cut.dropped.describes(stream) { return false }
  test = settings.test_of(stream[cut.dropped.start..])
  cut.kept.describes(stream)
    and cut.dropped.end() == cut.kept.start
    and cut.kept.end() == stream.size
    and test.rejects(cut.dropped, cut.kept)
    and identical(cut.threshold, test.threshold(cut.dropped, cut.kept))
}

pub spec fn has_true_spreads(detailed: DetailedCut, stream: [Int]) -> Bool {
  (dropped, kept) = (detailed.cut.dropped, detailed.cut.kept)
  dropped.end() <= stream.size
    and kept.end() <= stream.size
    and detailed.dropped_spread.describes(stream[dropped.start..dropped.end()])
    and detailed.kept_spread.describes(stream[kept.start..kept.end()])
}

// The gap between the cut's means is above both the formula's threshold and the one that it
// records.
pub spec fn exceeds_threshold(cut: Cut, settings: Settings, stream: [Int]) -> Bool {
  if cut.dropped.start > stream.size { return false }
  test = settings.test_of(stream[cut.dropped.start..])
  gap = test.formula_gap(cut.dropped, cut.kept)
  not test.formula_applies(cut.dropped, cut.kept)
    or (rounding.is_above(gap, test.formula_threshold(cut.dropped, cut.kept))
      and rounding.is_above(gap, cut.threshold))
}

pub spec fn is_within_threshold(test: ChosenTest, buckets: Buckets, boundary: Int) -> Bool {
  if not (0 < boundary < buckets.size()) { return false }
  (older, newer) = buckets.sides(boundary)
  not test.formula_applies(older, newer)
    or rounding.is_at_most(test.formula_gap(older, newer), test.formula_threshold(older, newer))
}

pub spec fn sums_and_means_are_within(cut: Cut, low: Int, high: Int) -> Bool {
  cut.dropped.sum_and_mean_are_within(low, high) and cut.kept.sum_and_mean_are_within(low, high)
}

pub spec fn extremes_are_within(detailed: DetailedCut, low: Int, high: Int) -> Bool {
  detailed.dropped_spread.extremes_are_within(low, high)
    and detailed.kept_spread.extremes_are_within(low, high)
}

// The cuts, one after another, move the start of a window from `from` to `to`.
pub spec fn lead_from_to(cuts: [Cut], from: Int, to: Int) -> Bool {
  last = cuts.last() else return from == to
  last.kept.start == to and lead_from_to(cuts[..cuts.size - 1], from, last.dropped.start)
}
