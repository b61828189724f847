// Cuts a window's buckets until every boundary passes the test.

import ./adwin { Cut, DetailedCut }
import ./buckets { Buckets }
import ./cut_rules {
  exceeds_threshold, extremes_are_within, has_true_spreads, is_justified, lead_from_to, records,
  sums_and_means_are_within,
}
import ./judge { Settings }
import ./runs
import ./search { all_pass, worst_boundary }
import ./spreads

// Cuts at the worst failing boundary until there's none, and returns the cuts in order.
pub fn cut_until_all_pass(settings: Settings, edit buckets: Buckets) -> List<DetailedCut> {
  proved require buckets.size() > 0, buckets.values_are_within(settings.low, settings.high)

  claim all_pass(settings.test_of(buckets.values()), buckets)
  claim buckets.values_are_within(settings.low, settings.high)
    and buckets.stream == old buckets.stream
  claim if result.is_empty() { identical(buckets, old buckets) }
  claim every detailed in result { has_true_spreads(detailed, buckets.stream) }
  claim every detailed in result {
    sums_and_means_are_within(detailed.cut, settings.low, settings.high)
      and extremes_are_within(detailed, settings.low, settings.high)
  }

  claim lead_from_to(records(result), (old buckets).start(), buckets.start())
  claim every cut in records(result) { is_justified(cut, settings, buckets.stream) }
  claim every cut in records(result) { exceeds_threshold(cut, settings, buckets.stream) }

  // When there are no cuts.
  spec values = (old buckets).values()
  claim if all_pass(settings.test_of(values), old buckets) { result.is_empty() }
  claim if settings.low == settings.high { result.is_empty() }
  claim if settings.kind == :spread and spreads.are_all_equal(values) { result.is_empty() }

  var cuts = List<DetailedCut>()
  loop {
    invariant lead_from_to(records(cuts), (old buckets).start(), buckets.start())
    decreases buckets.size()

    test = settings.test_for(buckets)
    boundary = worst_boundary(test, buckets) else return cuts
    (dropped, kept) = buckets.sides(boundary)
    proof judge.equal_values_pass(settings, buckets.values(), dropped, kept)
    proof runs.values_bound_sum_and_mean(dropped, buckets.stream, settings.low, settings.high)
    proof runs.values_bound_sum_and_mean(kept, buckets.stream, settings.low, settings.high)
    proof spreads.extremes_are_exact(buckets.stream[dropped.start..dropped.end()])
    proof spreads.extremes_are_exact(buckets.stream[kept.start..kept.end()])
    cuts.push(DetailedCut {
      cut: Cut { dropped, kept, threshold: test.threshold(dropped, kept) },
      dropped_spread: buckets.spread(0, boundary),
      kept_spread: buckets.spread(boundary, buckets.size()),
    })

    buckets.drop_before(boundary)
  }
}
