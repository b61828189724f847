// Compares the package with a slow ADWIN that keeps every value, and shares no code with it.

import adwin { Cut, DetailedCut, OutOfBounds, Run, Spread, TestKind, Window }
import random
import ./exact { exact_gap }

// `widths` has the number of values in each bucket, oldest first.
type Model {
  test: TestKind,
  low: Int,
  high: Int,
  delta: F64,
  dropped: Int = 0,
  values: List<i128> = [],
  widths: List<Int> = [],
}

fn Model.add(edit self, value: Int) -> List<DetailedCut> {
  @values.push(value)
  @widths.push(1)
  @merge_buckets()
  @cut()
}

// Returns none if the change is refused.
fn Model.set_bounds(edit self, low: Int, high: Int) -> List<DetailedCut>? {
  if low > high or @values.any(value => value < low or value > high) { return none }
  (@low, @high) = (low, high)
  @cut()
}

fn Model.cut(edit self) -> List<DetailedCut> {
  var cuts = List<DetailedCut>()
  while @worst_cut() is some(cut) {
    (older, newer) = (@values[..cut.dropped.count], @values[cut.dropped.count..])
    cuts.push(DetailedCut { cut, dropped_spread: spread_of(older), kept_spread: spread_of(newer) })
    @dropped += cut.dropped.count
    @values.remove_range(0, cut.dropped.count)
    while @widths.sum() > @values.size { @widths.remove(0) }
  }

  cuts
}

fn Model.merge_buckets(edit self) {
  var width = 1
  while @widths.count(other => other == width) > 5 {
    oldest = @widths.find(width) else panic("there are six of them")
    @widths.remove(oldest)
    width *= 2
    @widths[oldest] = width
  }
}

fn Model.worst_cut(self) -> Cut? {
  if @values.is_empty() { return none }
  spread = spread_of(@values)
  List
    .filled_by(@widths.size - 1, boundary => @cut_at(@widths[..boundary + 1].sum(), spread))
    .filter(cut => gap(cut) > cut.threshold)
    .max_by(cut => gap(cut) / cut.threshold)
}

fn Model.cut_at(self, at: Int, spread: Spread) -> Cut {
  (older, newer) = (@values[..at], @values[at..])
  m = 1.0 / (1.0 / F64(older.size) + 1.0 / F64(newer.size))
  delta_per_boundary = @delta / F64(@values.size)
  range = F64(i128(@high) - @low)
  Cut {
    dropped: Run { start: @dropped, count: older.size, sum: older.sum() },
    kept: Run { start: @dropped + at, count: newer.size, sum: newer.sum() },
    threshold: match @test {
      :bounds => range * (1.0 / (2.0 * m) * (4.0 / delta_per_boundary).ln()).sqrt()
      :spread => spread_threshold(spread, (4.0 / delta_per_boundary).ln() / m)
    },
  }
}

fn spread_threshold(spread: Spread, k: F64) -> F64 {
  (r, s) = (F64(i128(spread.highest) - spread.lowest), spread.deviation)
  min(r * (k / 2.0).sqrt(), s * (2.0 * k).sqrt() + 2.0 * r * k / 3.0)
}

// Each distance from the mean is exact until it's divided by the count.
fn spread_of(values: [i128]) -> Spread {
  (count, sum) = (values.size, values.sum())
  squares = values.sum(value => (F64(value * count - sum) / F64(count)).powi(2))
  Spread {
    lowest: Int(values.min() else panic("there are values")),
    highest: Int(values.max() else panic("there are values")),
    deviation: (squares / F64(count)).sqrt(),
  }
}

fn check_spread(actual: Spread, expected: Spread) {
  expect actual.lowest == expected.lowest and actual.highest == expected.highest
  expect actual.deviation.is_near(expected.deviation, 1e-12 * expected.deviation)
}

fn gap(cut: Cut) -> F64 { exact_gap(cut.dropped, cut.kept) }

// Where the values from -100 to 100 are moved to, so that one stream can try several bounds.
type Scale { middle: Int, step: Int }

fn Scale.apply(self, value: Int) -> Int { @middle + value * @step }

const unscaled = Scale { middle: 0, step: 1 }

fn check_cuts(cuts: [DetailedCut], expected: [DetailedCut], scale: Scale) {
  expect cuts.size == expected.size
  for i, detailed in cuts {
    (cut, expected_cut) = (detailed.cut, expected[i].cut)
    expect cut.dropped == expected_cut.dropped and cut.kept == expected_cut.kept
    expect cut.threshold.is_near(expected_cut.threshold, 1e-9 * F64(scale.step))
    expect gap(cut) > cut.threshold
    check_spread(detailed.dropped_spread, expected[i].dropped_spread)
    check_spread(detailed.kept_spread, expected[i].kept_spread)
  }
}

fn check_window(window: Window, model: Model) {
  expect window.bounds() == (model.low, model.high)
  expect window.start() == model.dropped and window.bucket_count() == model.widths.size
  expect window.count() == model.values.size and window.sum() == model.values.sum()
  if not model.values.is_empty() {
    check_spread(window.spread() else panic("it has values"), spread_of(model.values))
  }
}

// Runs both on values from -100 to 100, once they're scaled, under each test.
fn compare(values: [Int], confidence: F64, scale: Scale = unscaled) {
  (low, high, test) = (scale.apply(-100), scale.apply(100), each(TestKind.all))
  var window = Window.new(low, high, confidence, test)
  var model = Model { test, low, high, delta: 1.0 - confidence }
  for value in values {
    check_cuts(window.add_with_spreads(scale.apply(value)), model.add(scale.apply(value)), scale)
    check_window(window, model)
  }
}

// A stretch of the stream over which its mean stays the same.
type Phase { level: Int, length: u8 } where -90 <= level <= 90
type Phases = List<Phase> where it.size <= 6

test "the window agrees with the model on noisy steps" (phases: Phases, seed: Int) {
  var rng = random.new(seed), values = List<Int>()
  for phase in phases {
    for _ in 0..Int(phase.length) { values.push(phase.level - 10 + rng.below(21)) }
  }

  compare(values, each(0.1, 0.998))
}

test "the window agrees with the model on quiet steps with far-out values" {
  var rng = random.new(each(0..3))
  values = List.filled_by(800, i => if rng.below(150) == 0 {
    100
  } else {
    i / 100 * 9 - 90 + rng.below(2)
  })

  compare(values, 0.5)
}

test "the window agrees with the model on a slow drift" {
  compare(List.filled_by(2000, i => i / 10 - 100), 0.9)
}

const extreme_scales: List<Scale> = [
  Scale { middle: Int.max_value() - 100, step: 1 },
  Scale { middle: Int.min_value() + 100, step: 1 },
  Scale { middle: 0, step: Int.max_value() / 100 },
]

test "the window agrees with the model on bounds that are wide, or far from zero" {
  scale = each(extreme_scales)
  var rng = random.new(1)
  levels = [-90, 90, 0, 70, -60]
  compare(List.filled_by(1000, i => levels[i / 200] - 10 + rng.below(21)), 0.998, scale)
}

// Changes the bounds of both, and returns the number of cuts, or none if it was refused.
fn compare_change(
  edit window: Window,
  edit model: Model,
  low: Int,
  high: Int,
  scale: Scale,
) -> Int? {
  expected = model.set_bounds(low, high)
  if expected is some(cuts) {
    check_cuts(window.set_bounds(low, high), cuts, scale)
  } else {
    expect window.set_bounds(low, high) fails _
  }

  check_window(window, model)
  expected?.size
}

// The values stay within 30 of the middle, so the widest bounds hide shifts that tight ones show.
test "the window agrees with the model while its bounds keep changing" {
  (scale, test) = (each([unscaled] + extreme_scales), each(TestKind.all))
  (low, high) = (scale.apply(-100), scale.apply(100))
  var window = Window.new(low, high, 0.5, test), model = Model { test, low, high, delta: 0.5 }
  var rng = random.new(each(0..3)), outcomes = List<Int?>()
  for _ in 0..30 {
    reach = if rng.below(2) == 0 { 100 } else { rng.below(40) - 5 }
    (from, to) = (scale.apply(rng.below(5) - reach), scale.apply(reach - rng.below(5)))
    outcomes.push(compare_change(edit window, edit model, from, to, scale))

    level = rng.below(51) - 25
    for _ in 0..rng.below(80) {
      value = scale.apply(level - 2 + rng.below(5))
      if model.low <= value <= model.high {
        check_cuts(window.add_with_spreads(value), model.add(value), scale)
      } else {
        expect window.add(value) fails OutOfBounds { value, low: model.low, high: model.high }
      }

      check_window(window, model)
    }
  }

  // Each kind of outcome was tried, and only the bounds test cut on a change.
  expect outcomes.has(none) and outcomes.has(0)
  expect outcomes.any(outcome => outcome is some(cuts) and cuts > 0) == (test == :bounds)
}
