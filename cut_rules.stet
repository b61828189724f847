// The rules that cuts are claimed to follow. None of this runs. Keep it apart from cutting.stet,
// however alike they look, so that one slip can't change both.

import ./adwin { Cut, DetailedCut }
import ./buckets { Buckets }
import ./judge { ChosenTest, Settings }
import ./rounding
import ./search { fails_by_most }
import ./spreads

// All that's promised of the cuts that one call made. The window started at `from`, and `left` is
// what they left of it. They account for all that was dropped, and each was called for.
pub spec fn are_sound(cuts: [Cut], settings: Settings, from: Int, left: Buckets) -> Bool {
  lead_from_to(cuts, from, left.start())
    and (every cut in cuts { is_sound(cut, settings, left.stream) })
    and (cuts.is_empty() or not has_no_range(settings, left.stream, from))
}

// The same, and each cut's spreads are those of its sides.
pub spec fn are_sound_with_spreads(
  cuts: [DetailedCut],
  settings: Settings,
  from: Int,
  left: Buckets,
) -> Bool {
  are_sound(records(cuts), settings, from, left)
    and every detailed in cuts { has_sound_spreads(detailed, settings, left.stream) }
}

// One cut was called for, and both its sides are within the bounds. A caller's proof has to be told
// that here, since Window's own claims don't cover the values that it has dropped.
pub spec fn is_sound(cut: Cut, settings: Settings, stream: [Int]) -> Bool {
  is_justified(cut, settings, stream)
    and exceeds_threshold(cut, settings, stream)
    and cut.dropped.sum_and_mean_are_within(settings.low, settings.high)
    and cut.kept.sum_and_mean_are_within(settings.low, settings.high)
}

pub spec fn has_sound_spreads(detailed: DetailedCut, settings: Settings, stream: [Int]) -> Bool {
  has_true_spreads(detailed, stream)
    and detailed.dropped_spread.extremes_are_within(settings.low, settings.high)
    and detailed.kept_spread.extremes_are_within(settings.low, settings.high)
}

// Whether the test's range is 0, for the values at `from` and after. The formulas' claims leave
// that case out, so `are_sound` says that it's never cut.
pub spec fn has_no_range(settings: Settings, stream: [Int], from: Int) -> Bool {
  settings.low == settings.high
    or (settings.kind == :spread
      and 0 <= from <= stream.size
      and spreads.are_all_equal(stream[from..]))
}

// A cut has to fall at the boundary that fails by the most.
pub spec fn is_where_to_cut(boundary: Int, buckets: Buckets, settings: Settings) -> Bool {
  fails_by_most(settings.test_of(buckets.values()), buckets, boundary)
}

// By README.md's formula, no gap that's left is too large.
pub spec fn no_gap_is_too_large(test: ChosenTest, buckets: Buckets) -> Bool {
  every boundary in 1..buckets.size() { is_within_threshold(test, buckets, boundary) }
}

pub spec fn records(cuts: [DetailedCut]) -> [Cut] { cuts.map(detailed => detailed.cut) }

// The cut's two sides are exact, they meet, the newer one reaches the end of the stream, and the
// boundary between them fails the test, which knows of no values but theirs.
spec fn is_justified(cut: Cut, settings: Settings, stream: [Int]) -> Bool {
  if not cut.dropped.describes(stream) { return false }
  test = settings.test_of(stream[cut.dropped.start..])
  cut.kept.describes(stream)
    and cut.dropped.end() == cut.kept.start
    and cut.kept.end() == stream.size
    and test.rejects(cut.dropped, cut.kept)
    and identical(cut.threshold, test.threshold(cut.dropped, cut.kept))
}

spec fn has_true_spreads(detailed: DetailedCut, stream: [Int]) -> Bool {
  (dropped, kept) = (detailed.cut.dropped, detailed.cut.kept)
  dropped.end() <= stream.size
    and kept.end() <= stream.size
    and detailed.dropped_spread.describes(stream[dropped.start..dropped.end()])
    and detailed.kept_spread.describes(stream[kept.start..kept.end()])
}

// The gap between the cut's means is above both the formula's threshold and the one that it
// records.
spec fn exceeds_threshold(cut: Cut, settings: Settings, stream: [Int]) -> Bool {
  if cut.dropped.start > stream.size { return false }
  test = settings.test_of(stream[cut.dropped.start..])
  gap = test.formula_gap(cut.dropped, cut.kept)
  not test.formula_applies(cut.dropped, cut.kept)
    or (rounding.is_above(gap, test.formula_threshold(cut.dropped, cut.kept))
      and rounding.is_above(gap, cut.threshold))
}

spec fn is_within_threshold(test: ChosenTest, buckets: Buckets, boundary: Int) -> Bool {
  if not (0 < boundary < buckets.size()) { return false }
  (older, newer) = buckets.sides(boundary)
  not test.formula_applies(older, newer)
    or rounding.is_at_most(test.formula_gap(older, newer), test.formula_threshold(older, newer))
}

// The cuts, one after another, move the start of a window from `from` to `to`.
pub spec fn lead_from_to(cuts: [Cut], from: Int, to: Int) -> Bool {
  last = cuts.last() else return from == to
  last.kept.start == to and lead_from_to(cuts[..cuts.size - 1], from, last.dropped.start)
}
