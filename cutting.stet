// Cuts a window's buckets until every boundary passes the test.

import ./adwin { Cut, DetailedCut }
import ./buckets { Buckets }
import ./cut_rules {
  are_sound_with_spreads, has_no_range, has_sound_spreads, is_sound, lead_from_to, records,
}
import ./judge { ChosenTest, Settings }
import ./runs
import ./search { all_pass, passes, worst_boundary }
import ./spreads

// Cuts at the worst failing boundary until there's none, and returns the cuts in order.
pub fn cut_until_all_pass(settings: Settings, edit buckets: Buckets) -> List<DetailedCut> {
  proved require buckets.size() > 0, buckets.values_are_within(settings.low, settings.high)

  claim all_pass(settings.test_of(buckets.values()), buckets)
  claim buckets.values_are_within(settings.low, settings.high)
  claim buckets.stream == old buckets.stream
  claim if result.is_empty() { identical(buckets, old buckets) }
  claim if all_pass(settings.test_of((old buckets).values()), old buckets) { result.is_empty() }
  claim are_sound_with_spreads(result, settings, (old buckets).start(), buckets)

  var cuts = List<DetailedCut>()
  loop {
    invariant lead_from_to(records(cuts), (old buckets).start(), buckets.start())
    invariant every detailed in cuts { is_sound(detailed.cut, settings, buckets.stream) }
    invariant every detailed in cuts { has_sound_spreads(detailed, settings, buckets.stream) }
    invariant cuts.is_empty() or not has_no_range(settings, buckets.stream, (old buckets).start())
    decreases buckets.size()

    test = settings.test_for(buckets)
    boundary = worst_boundary(test, buckets) else return cuts
    cuts.push(record_of(settings, test, buckets, boundary))
    buckets.drop_before(boundary)
  }
}

// The record of a cut at a boundary that has failed the test. It's a function so that one cut is
// proved apart from the loop, and it's inline so that this costs nothing at run time.
inline fn record_of(
  settings: Settings,
  test: ChosenTest,
  buckets: Buckets,
  boundary: Int,
) -> DetailedCut {
  proved require buckets.values_are_within(settings.low, settings.high)
  proved require identical(test, settings.test_of(buckets.values()))
  proved require 0 < boundary < buckets.size(), not passes(test, buckets, boundary)

  claim (result.cut.dropped, result.cut.kept) == buckets.sides(boundary)
  claim is_sound(result.cut, settings, buckets.stream)
  claim has_sound_spreads(result, settings, buckets.stream)
  claim not has_no_range(settings, buckets.stream, buckets.start())

  (dropped, kept) = buckets.sides(boundary)
  proof {
    judge.equal_values_pass(settings, buckets.values(), dropped, kept)
    runs.values_bound_sum_and_mean(dropped, buckets.stream, settings.low, settings.high)
    runs.values_bound_sum_and_mean(kept, buckets.stream, settings.low, settings.high)
    spreads.extremes_are_exact(buckets.stream[dropped.start..dropped.end()])
    spreads.extremes_are_exact(buckets.stream[kept.start..kept.end()])
  }

  DetailedCut {
    cut: Cut { dropped, kept, threshold: test.threshold(dropped, kept) },
    dropped_spread: buckets.spread(0, boundary),
    kept_spread: buckets.spread(boundary, buckets.size()),
  }
}
