// Puts the two tests behind one face, so that the window needn't know which was chosen. Each has
// the same four methods, a file with its formula, and the lemma `ranks_as_formula`.

import ./bounds_formula
import ./bounds_test { BoundsTest }
import ./buckets { Buckets }
import ./runs { Run }
import ./spread_formula
import ./spread_test { SpreadTest }
import ./spreads

pub type TestKind = bounds | spread

pub data Settings { low: Int, high: Int, confidence: F64, kind: TestKind }

// The chosen test, for the values that a window holds now. Adding or dropping any needs a new one.
pub type ChosenTest = bounds(BoundsTest) | spread(SpreadTest)

pub fn Settings.test_for(self, buckets: Buckets) -> ChosenTest {
  require buckets.size() > 0

  claim identical(result, @test_of(buckets.values()))

  match @kind {
    :bounds => :bounds(BoundsTest { low: @low, high: @high, confidence: @confidence })
    :spread =>
      :spread(SpreadTest.new(buckets.count(), buckets.spread(0, buckets.size()), @confidence))
  }
}

// The same, from the values themselves.
pub spec fn Settings.test_of(self, values: [Int]) -> ChosenTest {
  match @kind {
    :bounds => :bounds(BoundsTest { low: @low, high: @high, confidence: @confidence })
    :spread => :spread(spread_formula.test_of(values, @confidence))
  }
}

// Whether the boundary between two runs fails the test.
pub spec fn ChosenTest.rejects(self, older: Run, newer: Run) -> Bool {
  match self {
    :bounds(test) => test.rejects(older, newer)
    :spread(test) => test.rejects(older, newer)
  }
}

// Of two boundaries in one window, the worse has the higher score.
pub fn ChosenTest.score(self, older: Run, newer: Run) -> F64 {
  match self {
    :bounds(test) => test.score(older, newer)
    :spread(test) => test.score(older, newer)
  }
}

// The highest score that passes in a window of `count` values.
pub fn ChosenTest.limit(self, count: Int) -> F64 {
  match self {
    :bounds(test) => test.limit(count)
    :spread(test) => test.limit(count)
  }
}

// The largest gap between the runs' means that passes, in the units of the values.
pub fn ChosenTest.threshold(self, older: Run, newer: Run) -> F64 {
  match self {
    :bounds(test) => test.threshold(older, newer)
    :spread(test) => test.threshold(older, newer)
  }
}

// The chosen test's gap and threshold by README.md's formula, and whether the claims about them
// apply.
pub spec fn ChosenTest.formula_gap(self, older: Run, newer: Run) -> F64 {
  match self {
    :bounds(test) => bounds_formula.gap(test, older, newer)
    :spread(_) => spread_formula.gap(older, newer)
  }
}

pub spec fn ChosenTest.formula_threshold(self, older: Run, newer: Run) -> F64 {
  match self {
    :bounds(test) => bounds_formula.threshold(test, older, newer)
    :spread(test) => spread_formula.threshold(test, older, newer)
  }
}

pub spec fn ChosenTest.formula_applies(self, older: Run, newer: Run) -> Bool {
  match self {
    :bounds(test) => bounds_formula.applies(test, older, newer)
    :spread(test) => spread_formula.applies(test, older, newer)
  }
}

// Compares two boundaries, each given as its older and its newer side.
pub spec fn ChosenTest.is_no_worse(self, a: (Run, Run), b: (Run, Run)) -> Bool {
  match self {
    :bounds(test) => bounds_formula.is_no_worse(test, a, b)
    :spread(test) => spread_formula.is_no_worse(test, a, b)
  }
}

// Of two failing boundaries in one window, the one with the higher score is the worse by the
// formula too.
pub proof fn ranks_as_formula(chosen: ChosenTest, other: (Run, Run), worst: (Run, Run)) {
  require other.0.count + other.1.count == worst.0.count + worst.1.count
  require chosen.rejects(other.0, other.1), chosen.rejects(worst.0, worst.1)
  require chosen.score(other.0, other.1) <= chosen.score(worst.0, worst.1)

  claim chosen.is_no_worse(other, worst)

  match chosen {
    :bounds(test) => bounds_test.ranks_as_formula(test, other, worst)
    :spread(test) => spread_test.ranks_as_formula(test, other, worst)
  }
}

// The spread test never fails a window whose values are all the same.
pub proof fn equal_values_pass(settings: Settings, values: [Int], older: Run, newer: Run) {
  claim if settings.kind == :spread and spreads.are_all_equal(values) {
    not settings.test_of(values).rejects(older, newer)
  }

  if values.size > 0 { spreads.extremes_are_exact(values) }
}
