// Compares the package with a slow ADWIN that keeps every value, and shares no code with it.

import adwin { Cut, Run, Window }
import random
import ./exact { exact_gap }

// `widths` has the number of values in each bucket, oldest first.
type Model {
  range: F64,
  delta: F64,
  dropped: Int = 0,
  values: List<i128> = [],
  widths: List<Int> = [],
}

fn Model.add(edit self, value: Int) -> List<Cut> {
  @values.push(value)
  @widths.push(1)
  @merge_buckets()

  var cuts = List<Cut>()
  while @worst_cut() is some(cut) {
    cuts.push(cut)
    @dropped += cut.dropped.count
    @values.remove_range(0, cut.dropped.count)
    while @widths.sum() > @values.size { @widths.remove(0) }
  }

  cuts
}

fn Model.merge_buckets(edit self) {
  var width = 1
  while @widths.count(other => other == width) > 5 {
    oldest = @widths.find(width) else panic("there are six of them")
    @widths.remove(oldest)
    width *= 2
    @widths[oldest] = width
  }
}

fn Model.worst_cut(self) -> Cut? {
  List
    .filled_by(@widths.size - 1, boundary => @cut_at(@widths[..boundary + 1].sum()))
    .filter(cut => gap(cut) > cut.threshold)
    .max_by(cut => gap(cut) / cut.threshold)
}

fn Model.cut_at(self, at: Int) -> Cut {
  (older, newer) = (@values[..at], @values[at..])
  m = 1.0 / (1.0 / F64(older.size) + 1.0 / F64(newer.size))
  delta_per_boundary = @delta / F64(@values.size)
  Cut {
    dropped: Run { start: @dropped, count: older.size, sum: older.sum() },
    kept: Run { start: @dropped + at, count: newer.size, sum: newer.sum() },
    threshold: @range * (1.0 / (2.0 * m) * (4.0 / delta_per_boundary).ln()).sqrt(),
  }
}

fn gap(cut: Cut) -> F64 { exact_gap(cut.dropped, cut.kept) }

// Where the values from -100 to 100 are moved to, so that one stream can try several bounds.
type Scale { middle: Int, step: Int }

fn Scale.apply(self, value: Int) -> Int { @middle + value * @step }

const unscaled = Scale { middle: 0, step: 1 }

// Runs both on values from -100 to 100, once they're scaled.
fn compare(values: [Int], confidence: F64, scale: Scale = unscaled) {
  var window = Window.new(scale.apply(-100), scale.apply(100), confidence)
  var model = Model { range: 200.0 * F64(scale.step), delta: 1.0 - confidence }
  for value in values {
    cuts = window.add(scale.apply(value))
    expected = model.add(scale.apply(value))
    expect cuts.size == expected.size
    for i, cut in cuts {
      expect cut.dropped == expected[i].dropped and cut.kept == expected[i].kept
      expect cut.threshold.is_near(expected[i].threshold, 1e-9 * F64(scale.step))
      expect gap(cut) > cut.threshold
    }

    expect window.start() == model.dropped and window.bucket_count() == model.widths.size
    expect window.count() == model.values.size and window.sum() == model.values.sum()
  }
}

// A stretch of the stream over which its mean stays the same.
type Phase { level: Int, length: u8 } where -90 <= level <= 90
type Phases = List<Phase> where it.size <= 6

test "the window agrees with the model on noisy steps" (phases: Phases, seed: Int) {
  var rng = random.new(seed), values = List<Int>()
  for phase in phases {
    for _ in 0..Int(phase.length) { values.push(phase.level - 10 + rng.below(21)) }
  }

  compare(values, each(0.1, 0.998))
}

test "the window agrees with the model on a slow drift" {
  compare(List.filled_by(2000, i => i / 10 - 100), 0.9)
}

test "the window agrees with the model on bounds that are wide, or far from zero" {
  scale = each(
    Scale { middle: Int.max_value() - 100, step: 1 },
    Scale { middle: Int.min_value() + 100, step: 1 },
    Scale { middle: 0, step: Int.max_value() / 100 },
  )

  var rng = random.new(1)
  levels = [-90, 90, 0, 70, -60]
  compare(List.filled_by(1000, i => levels[i / 200] - 10 + rng.below(21)), 0.998, scale)
}
