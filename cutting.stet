// Cuts a window's buckets until every boundary passes the test.

import ./adwin { Cut, DetailedCut }
import ./buckets { Buckets }
import ./cut_rules {
  are_in_bounds, details_are_in_bounds, exceeds_threshold, has_true_spreads, is_justified,
  lead_from_to, records, side_is_in_bounds,
}
import ./judge { Settings }
import ./search { all_pass, worst_boundary }

// Cuts at the worst failing boundary until there's none, and returns the cuts in order.
pub fn cut_until_all_pass(settings: Settings, edit buckets: Buckets) -> List<DetailedCut> {
  proved require buckets.size() > 0, are_in_bounds(settings, buckets)

  claim all_pass(settings.test_of(buckets.values()), buckets)
  claim are_in_bounds(settings, buckets) and buckets.stream == old buckets.stream
  claim if result.is_empty() { identical(buckets, old buckets) }
  claim every detailed in result { has_true_spreads(detailed, buckets.stream) }
  claim every detailed in result { details_are_in_bounds(detailed, settings) }
  claim lead_from_to(records(result), (old buckets).start(), buckets.start())
  claim every cut in records(result) { is_justified(cut, settings, buckets.stream) }
  claim every cut in records(result) { exceeds_threshold(cut, settings, buckets.stream) }

  // When there are no cuts.
  spec values = (old buckets).values()
  claim if all_pass(settings.test_of(values), old buckets) { result.is_empty() }
  claim if settings.low == settings.high { result.is_empty() }
  claim if settings.kind == :spread and (every value in values { value == values[0] }) {
    result.is_empty()
  }

  var cuts = List<DetailedCut>()
  loop {
    invariant lead_from_to(records(cuts), (old buckets).start(), buckets.start())
    decreases buckets.size()

    test = settings.test_for(buckets)
    boundary = worst_boundary(test, buckets) else return cuts
    (dropped, kept) = buckets.sides(boundary)
    proof judge.equal_values_pass(settings, buckets.values(), buckets.values()[0], dropped, kept)
    proof side_is_in_bounds(dropped, settings, buckets.stream)
    proof side_is_in_bounds(kept, settings, buckets.stream)
    cuts.push(DetailedCut {
      cut: Cut { dropped, kept, threshold: test.threshold(dropped, kept) },
      dropped_spread: buckets.spread(0, boundary),
      kept_spread: buckets.spread(boundary, buckets.size()),
    })

    buckets.drop_before(boundary)
  }
}
