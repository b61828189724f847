// Finds the boundary at which a window should be cut.

import ./buckets { Buckets }
import ./judge { ChosenTest }

// Returns the boundary that fails the test by the most, since it's the likeliest place of the
// change, or none if they all pass. Of two with the same score it's the older, which drops less.
// But scores are rounded, so two that would tie exactly may differ.
pub fn worst_boundary(test: ChosenTest, buckets: Buckets) -> Int? {
  claim if result is some(boundary) {
    0 < boundary < buckets.size() and not passes(test, buckets, boundary)
  } else {
    all_pass(test, buckets)
  }

  claim if result is some(boundary) { is_worst(test, buckets, boundary, buckets.size()) }
  claim if result is some(boundary) { fails_by_most(test, buckets, boundary) }

  limit = test.limit(buckets.count())
  var worst: Int? = none, score_to_beat = limit
  for boundary in 1..buckets.size() {
    invariant if worst is some(found) {
      0 < found < buckets.size() and not passes(test, buckets, found) and score_to_beat > limit
    } else {
      identical(score_to_beat, limit) and every done in 1..boundary { passes(test, buckets, done) }
    }

    invariant if worst is some(found) {
      found < boundary
        and identical(score_to_beat, score_at(test, buckets, found))
        and is_worst(test, buckets, found, boundary)
    } else {
      every done in 1..boundary { not (score_at(test, buckets, done) > limit) }
    }

    (older, newer) = buckets.sides(boundary)
    score = test.score(older, newer)
    if score > score_to_beat { (worst, score_to_beat) = (boundary, score) }
  }

  if worst is some(found) {
    proof worst_fails_by_most(test, buckets, found)
  }

  worst
}

pub spec fn passes(test: ChosenTest, buckets: Buckets, boundary: Int) -> Bool {
  0 < boundary < buckets.size()
    and not test.rejects(buckets.sides(boundary).0, buckets.sides(boundary).1)
}

pub spec fn all_pass(test: ChosenTest, buckets: Buckets) -> Bool {
  every boundary in 1..buckets.size() { passes(test, buckets, boundary) }
}

// Of the boundaries before `end`, none scores more than `worst`, and no older one scores as much.
spec fn is_worst(test: ChosenTest, buckets: Buckets, worst: Int, end: Int) -> Bool {
  highest = score_at(test, buckets, worst)
  (every other in 1..end { not (score_at(test, buckets, other) > highest) })
    and every older in 1..worst { not (score_at(test, buckets, older) >= highest) }
}

spec fn score_at(test: ChosenTest, buckets: Buckets, boundary: Int) -> F64 {
  if not (0 < boundary < buckets.size()) { return 0.0 }
  test.score(buckets.sides(boundary).0, buckets.sides(boundary).1)
}

// By README.md's formula, no other failing boundary's gap is a greater multiple of its threshold.
pub spec fn fails_by_most(test: ChosenTest, buckets: Buckets, worst: Int) -> Bool {
  0 < worst < buckets.size() and every other in 1..buckets.size() {
    passes(test, buckets, other) or test.is_no_worse(buckets.sides(other), buckets.sides(worst))
  }
}

proof fn worst_fails_by_most(test: ChosenTest, buckets: Buckets, worst: Int) {
  require 0 < worst < buckets.size(), not passes(test, buckets, worst)
  require is_worst(test, buckets, worst, buckets.size())

  claim fails_by_most(test, buckets, worst)

  prove every other in 1..buckets.size() {
    passes(test, buckets, other) or test.is_no_worse(buckets.sides(other), buckets.sides(worst))
  } by {
    if not passes(test, buckets, other) {
      judge.ranks_as_formula(test, buckets.sides(other), buckets.sides(worst))
    }
  }
}
