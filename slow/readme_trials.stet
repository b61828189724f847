// Runs the trials behind README.md's tables of delays and of false cuts. It prints each row, and
// fails if README.md doesn't have it. It takes a few minutes:
//
//     stet build slow/readme_trials.stet -o tmp/trials && tmp/trials

import adwin { TestKind, Window }
import random

const readme: [u8] = embed "../README.md"

const steady_count = 100_000
const patience = 500_000
const timeout = 30_000

// `latency` has this mean in ms, `errors` has this many in 1,000, and `timeouts` is a latency of
// 100 ms but for one in this many.
type Source = latency(Int) | errors(Int) | timeouts(Int)

fn Source.draw(self, edit rng: random.Rng) -> Int {
  match self {
    :latency(mean) => latency(mean, edit rng)
    :errors(rate) => Int(rng.below(1000) < rate)
    :timeouts(rarity) => if rng.below(rarity) == 0 { timeout } else { latency(100, edit rng) }
  }
}

// Half the mean is fixed, and the other half is an exponential wait.
fn latency(mean: Int, edit rng: random.Rng) -> Int {
  (F64(mean) / 2.0 * (1.0 - (1.0 - rng.float()).ln())).round().to_int(0, timeout)
    else panic("a wait is at most 37 times its mean")
}

fn Source.high(self) -> Int {
  if self is :errors(_) { 1 } else { timeout }
}

// `stray` takes the place of the steady value that's halfway to the shift.
type Shift { before: Source, after: Source, stray: Int? = none }

// How many values after the shift the first cut comes, or more than `patience` if none has by then.
fn delay(shift: Shift, test: TestKind, seed: Int) -> Int {
  var window = Window.new(0, shift.before.high(), test: test), rng = random.new(seed)
  for i in 0..steady_count {
    usual = shift.before.draw(edit rng)
    window.add(if i == steady_count / 2 { shift.stray else usual } else { usual })
  }

  for added in 1..=patience {
    if not window.add(shift.after.draw(edit rng)).is_empty() { return added }
  }

  patience + 1
}

fn median_delay(shift: Shift, test: TestKind) -> Text {
  median = List.filled_by(21, seed => delay(shift, test, seed)).sorted()[10]
  if median > patience { "not in {patience.with_commas()}" } else { median.with_commas() }
}

// The number of cuts in 100 steady streams.
fn false_cuts(source: Source, confidence: F64) -> Int {
  var cuts = 0
  for seed in 0..100 {
    var window = Window.new(0, source.high(), confidence, :spread), rng = random.new(seed)
    for _ in 0..steady_count { cuts += window.add(source.draw(edit rng)).size }
  }

  cuts
}

// Prints a row, and returns whether README.md has it.
fn report(heading: Str, cells: [Text]) -> Bool {
  row = "| {heading} | {cells.join(" | ")} |"
  Console.print(row)
  readme.utf8_lossy().lines().has(row)
}

fn main() {
  doubling = Shift { before: :latency(100), after: :latency(200) }
  shifts = [
    ("A latency of 100 ms goes to 1,000", Shift { ..doubling, after: :latency(1000) }),
    ("A latency of 100 ms goes to 200", doubling),
    ("A latency of 100 ms goes to 110", Shift { ..doubling, after: :latency(110) }),
    ("An error rate of 1% goes to 10%", Shift { before: :errors(10), after: :errors(100) }),
    ("An error rate of 1% goes to 2%", Shift { before: :errors(10), after: :errors(20) }),
    ("An error rate of 0.1% goes to 1%", Shift { before: :errors(1), after: :errors(10) }),
  ]

  sources: List<(Text, Source)> = [
    ("A fair coin", :errors(500)),
    ("An error rate of 0.1%", :errors(1)),
    ("A latency of 100 ms", :latency(100)),
    ("The same, but 1 in 1,000 takes 30,000 ms", :timeouts(1000)),
  ]

  var found = List<Bool>()
  for (heading, shift) in shifts {
    found.push(report(heading, TestKind.all.map(test => median_delay(shift, test))))
  }

  strays: List<Int?> = [none, 3000, 10_000, timeout]
  delays = strays.map(stray => median_delay(Shift { ..doubling, stray }, :spread))
  found.push(report("100 ms going to 200 is cut after", delays))

  for (heading, source) in sources {
    counts = [0.998, 0.9, 0.5].map(confidence => false_cuts(source, confidence).with_commas())
    found.push(report(heading, counts))
  }

  if found.has(false) { panic("README.md lacks some of those rows") }
}
