// Puts the two tests behind one face, so that the window needn't know which was chosen.

import ./bernstein
import ./buckets { Buckets }
import ./formula
import ./hoeffding
import ./runs { Run }
import ./spread_formula
import ./spreads

pub type TestKind = bounds | spread

pub data Settings { low: Int, high: Int, confidence: F64, test: TestKind }

// The chosen test, for the values that a window holds now. Adding or dropping any needs a new one.
pub type Test = bounds(hoeffding.Test) | spread(bernstein.Test)

pub fn Settings.test_for(self, buckets: Buckets) -> Test {
  require buckets.size() > 0

  claim identical(result, @test_of(buckets.values()))

  match @test {
    :bounds => :bounds(hoeffding.Test { low: @low, high: @high, confidence: @confidence })
    :spread =>
      :spread(bernstein.Test.new(buckets.count(), buckets.spread(0, buckets.size()), @confidence))
  }
}

// The same, from the values themselves.
pub spec fn Settings.test_of(self, values: [Int]) -> Test {
  match @test {
    :bounds => :bounds(hoeffding.Test { low: @low, high: @high, confidence: @confidence })
    :spread => :spread(spread_formula.test_of(values, @confidence))
  }
}

// Whether the boundary between two runs fails the test.
pub spec fn Test.rejects(self, older: Run, newer: Run) -> Bool {
  match self {
    :bounds(test) => test.rejects(older, newer)
    :spread(test) => test.score(older, newer) > bernstein.limit
  }
}

// The spread test never fails a window whose values are all the same.
pub proof fn equal_values_pass(
  settings: Settings,
  values: [Int],
  only: Int,
  older: Run,
  newer: Run,
) {
  claim if settings.test == :spread and (every value in values { value == only }) {
    not settings.test_of(values).rejects(older, newer)
  }

  if values.size > 0 { spreads.extremes_are_exact(values) }
}

// Of two boundaries in one window, the worse has the higher score.
pub fn Test.score(self, older: Run, newer: Run) -> F64 {
  match self {
    :bounds(test) => test.score(older, newer)
    :spread(test) => test.score(older, newer)
  }
}

// The highest score that passes in a window of `count` values.
pub fn Test.limit(self, count: Int) -> F64 {
  match self {
    :bounds(test) => test.limit(count)
    :spread(_) => bernstein.limit
  }
}

// The largest gap between the runs' means that passes, in the units of the values.
pub fn Test.threshold(self, older: Run, newer: Run) -> F64 {
  match self {
    :bounds(test) => test.threshold(older, newer)
    :spread(test) => test.threshold(older, newer)
  }
}

// The chosen test's gap and threshold by README.md's formula, and whether the claims about them
// apply.
pub spec fn Test.formula_gap(self, older: Run, newer: Run) -> F64 {
  match self {
    :bounds(test) => formula.gap(test, older, newer)
    :spread(_) => spread_formula.gap(older, newer)
  }
}

pub spec fn Test.formula_threshold(self, older: Run, newer: Run) -> F64 {
  match self {
    :bounds(test) => formula.threshold(test, older, newer)
    :spread(test) => spread_formula.threshold(test, older, newer)
  }
}

pub spec fn Test.formula_applies(self, older: Run, newer: Run) -> Bool {
  match self {
    :bounds(test) => formula.applies(test, older, newer)
    :spread(test) => spread_formula.applies(test, older, newer)
  }
}

// Compares two boundaries, each given as its older and its newer side.
pub spec fn Test.is_no_worse(self, a: (Run, Run), b: (Run, Run)) -> Bool {
  match self {
    :bounds(test) => formula.is_no_worse(test, a, b)
    :spread(test) => spread_formula.is_no_worse(test, a, b)
  }
}
