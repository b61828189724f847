# adwin
This package keeps an average that chooses its own window length. Use it to follow a stream of whole
numbers, such as latencies or errors, when you don't know how fast their level will change.

The window grows while the stream stays steady. When its older part's mean is significantly
different from the rest, it drops that part, which is called a *cut*. You get the current mean and
spread, the length that they rest on, and a record of each cut. The method is ADWIN (Bifet and
Gavaldà, "Learning from Time-Changing Data with Adaptive Windowing", 2007).

## Following a stream
Add the package to your project with `stet add PATH/TO/THIS/FOLDER stats/adwin`. Make a window with
*bounds*, which are the lowest and the highest value that it will accept, and add your values one at
a time. Put this in src/main.stet, and run it with `stet run`.

```stet
import stats/adwin { Window }

fn main() {
  var window = Window.new(0, 100)  // Every value will be from 0 to 100.
  for i in 0..1500 {
    for cut in window.add(if i < 1000 { 20 } else { 80 }) {
      Console.print("at {cut.kept.start}, the mean went from {cut.dropped.mean()} to {cut.kept.mean()}")
    }
  }

  if window.mean() is some(mean) { Console.print("the last {window.count()} average {mean}") }
}
```
```text
at 1000, the mean went from 20 to 80
the last 500 average 80
```
For a longer example, which follows a noisy error rate through an outage, run
`stet run demo/main.stet` in this folder. Read "Limits" before you act on cuts.

## How it decides to cut
The window doesn't keep each value. It summarizes them in *buckets* of 1, 2, 4, 8… values, which
grow larger with age. The place between two buckets is a *boundary*, and it divides the window into
an older and a newer side. The difference between those sides' means is the boundary's *gap*.

After each new value, every boundary is tested, and it fails if its gap is above a *threshold*. The
worst failing boundary is the one whose gap is the greatest multiple of its own threshold. All
that's older than it is dropped, and what's left is tested again.

You choose one of two tests, which differ in their thresholds. **The bounds test** is the default,
and measures a gap against the bounds. With `n0` values on the older side and `n1` on the newer, its
threshold is

    (high - low) * sqrt((1/n0 + 1/n1) / 2 * ln(4 * (n0 + n1) / (1 - confidence)))

**The spread test** measures a gap against the window's own values, and uses the bounds only to
refuse a value. If `r` is the window's highest value minus its lowest, and `s` is their standard
deviation, its threshold is

    min(r * sqrt(k / 2), s * sqrt(2 * k) + 2 * r * k / 3)
    where k = (1/n0 + 1/n1) * ln(4 * (n0 + n1) / (1 - confidence))

A higher *confidence* waits for more evidence. It's 1 minus the `delta` of the paper and of other
libraries, so their 0.002 is 0.998 here. By the paper's theorem, if the values are independent and
their mean is steady, the chance that one new value causes a cut under the bounds test is at most
`1 - confidence`. In practice it's far lower.

## Which test to choose
Choose the bounds test if your values fill much of their bounds, or if you need the confidence to be
a guarantee. Make its bounds tight, since it's slow to see a shift that's small beside them. This
table is for a million steady values and then a shift, at the default confidence.

| A shift of this much of the range | 50% | 20% | 10% | 5% | 1% |
|-|-:|-:|-:|-:|-:|
| is cut after this many values | 43 | 268 | 1,133 | 4,367 | 121,363 |

Choose the spread test if the bounds must allow for far more than usually comes, as with a latency,
or if you're counting rare events. Write `Window.new(0, 30_000, test: :spread)`.

The next table shows how many values each test took to cut after a shift, following 100,000 steady
ones. Each number is the median of 21 random streams, at the default confidence. A latency has
bounds of 0 to 30,000 ms, and is half fixed and half an exponential wait. An error rate is a stream
of 0s and 1s.

| The shift | Bounds test | Spread test |
|-|-:|-:|
| A latency of 100 ms goes to 1,000 | 12,398 | 37 |
| A latency of 100 ms goes to 200 | not in 500,000 | 115 |
| A latency of 100 ms goes to 110 | not in 500,000 | 2,250 |
| An error rate of 1% goes to 10% | 1,298 | 217 |
| An error rate of 1% goes to 2% | not in 500,000 | 6,252 |
| An error rate of 0.1% goes to 1% | not in 500,000 | 2,810 |

## The calls
| Call | What it does |
|-|-|
| `Window.new(low, high, confidence = 0.998, test = :bounds)` | It makes an empty window for Ints from `low` to `high`. `test` is a `TestKind`, either `:bounds` or `:spread`. It fails with `BadSetting` if `low > high`, or unless `0 < confidence < 1`. |
| `add(value)` | It adds the next value, and returns the list of `Cut`s that this caused, which is usually empty. It fails with `OutOfBounds` for a value outside the bounds. |
| `add_with_spreads(value)` | It does the same, but returns each cut as a `DetailedCut`. |
| `set_bounds(low, high)` | It changes the bounds, and returns the `DetailedCut`s that this caused. It can fail with `BadBounds` (see "Changing the bounds"). |
| `bounds()` | It returns the current bounds, as `(low, high)`. |
| `mean()`, `spread()` | They return the window's mean and its `Spread`, or none if nothing has been added. |
| `count()`, `sum()` | They return the window's length, and its sum as an i128. |
| `start()` | It returns the position of the window's oldest value, counting the accepted values from 0. |
| `bucket_count()` | It returns the number of buckets in use. |

- A `Cut` has the `dropped` and the `kept` side of its boundary, and the `threshold` that their gap
  exceeded. Each side is a `Run`, with a `start`, a `count`, a `sum` and a `mean()`.
- A `Spread` has the `lowest` and the `highest` of some values, and their standard `deviation`,
  dividing by the count.
- A `DetailedCut` has the `cut`, its `dropped_spread` and its `kept_spread`.

An `add` takes a microsecond or two under the bounds test, and about three under the spread test.
`set_bounds` takes about as long. A window of 50 million values has about 100 buckets, and takes
about 13 kilobytes.

## Changing the bounds
You can change a window's bounds as often as you like, under either test. It keeps its values,
positions, buckets, confidence and choice of test. It's tested at once under the new bounds, so
tighter ones may cut it. Wider ones don't bring back what was dropped.

```stet
import stats/adwin { Window }

fn main() {
  var window = Window.new(0, 30_000)  // These are so wide that they hide the shift.
  for i in 0..1536 { window.add(if i < 1024 { 100 } else { 200 }) }

  for found in window.set_bounds(0, 300) {
    Console.print("cut at {found.cut.kept.start}, keeping values up to {found.kept_spread.highest}")
  }

  window.set_bounds(0, 150) catch e { Console.print("refused: {e}") }

  (low, high) = window.bounds()
  Console.print("the bounds are {low} and {high}, and the window has {window.count()} values")
}
```
```text
cut at 1024, keeping values up to 200
refused: the bounds must cover the window's values, which are from 200 to 200
the bounds are 0 and 300, and the window has 512 values
```
The new bounds must cover the values that are in the window, or else the mean could leave them, and
the bounds test's confidence would be false. A change that leaves one out fails with
`:values_outside(spread)`, which has the window's spread. One with `low > high` fails with
`:low_above_high`.

## Limits
### A cut can be far from the real change
A cut can only fall between buckets, and old buckets are large. Even for a clean step it can be off,
either way, by up to a fifth of the number of values that have come since the change. Noise can take
it further. A cut that falls after the change drops a mix of both levels, so its `dropped` mean
isn't the old level. When 3,000 values of 100 were followed by 300,000 of 200, and the bounds were
only then tightened, the cut was at 32,768 and its dropped mean was 191.

### A shift may never be cut
The window has only so many values from before a shift to show the old mean. Under the bounds test,
after 1,000 steady values, no shift under 9% of the range is cut. After 100,000 that's 1%, and after
a million it's 0.3%. The mean then only drifts toward the new level, as new values outnumber the
old.

Soon after a cut or the window's start, even a large shift can go uncut, under either test. With
bounds of 0 to 100, a burst of 21 values of 80 among 20s had its start cut, and never its end. The
mean still comes back, so clear an alarm by `mean()`, and don't wait for another cut.

### A stray value can stay for good
Only a cut drops a value, and on a steady stream that cut never comes. So under either test, one
far-out value can stay as long as the window does. An ordinary clean step can leave one behind,
since its cut may fall just before it. A step from 20 to 80, with bounds of 0 to 100, left a 20
behind for 50 of the 100 lengths from 1,000 to 1,099.

Such a value blocks tighter bounds. It also slows the spread test, roughly in proportion to how far
out it is, and that doesn't fade with age. When an outage left one 30,000 among 100,000 values of
100, a move to 200 was cut after 4,413 values instead of 10. This table is for one among 100,000 of
the random latencies above.

| The far-out value, in ms | none | 3,000 | 10,000 | 30,000 |
|-|-:|-:|-:|-:|
| 100 ms going to 200 is cut after | 115 | 450 | 1,444 | 4,547 |

To see that it has happened, look at `spread()`. Its `lowest` or `highest` stays far from the values
that are coming now, even when `mean()` looks right. The only sure cure is a new window, which has
no history and counts positions from 0 again.

### The spread test's confidence is approximate
It takes the range and the deviation that it has seen for the true ones. This table has its false
cuts in 10 million steady, independent values of each kind, as 100 streams of 100,000. Values that
come in bursts aren't independent, and a burst may be cut as a shift.

| Cuts at a confidence of | 0.998 | 0.9 | 0.5 |
|-|-:|-:|-:|
| A fair coin | 0 | 3 | 23 |
| An error rate of 0.1% | 0 | 0 | 0 |
| A latency of 100 ms | 0 | 0 | 0 |
| The same, but 1 in 1,000 takes 30,000 ms | 0 | 0 | 0 |

### Values are whole, and some answers are rounded
For fractions, choose a unit that makes them whole, such as thousandths. Counts, sums, lowests and
highests are exact, but means, deviations and thresholds are floats.
- A `mean()` is right to 14 digits. A `deviation` is right to at least 9, however far the values are
  from zero, and so are the spread test's thresholds.
- The tests round too. A gap may go either way if it's within `1e-14 * (high - low)` of the bounds
  test's threshold, or matches the spread test's to 9 digits. So may the choice between two
  boundaries that fail by the same amount, or very nearly.
- If the values are close together and far from zero, a test can see a gap that the two `mean()`s
  are too coarse to show. Use the sums there.

### A window can't be saved
When your program restarts, the window's history is lost, and positions start from 0 again. Nor does
a window store its cuts, so keep the ones that you want.

### A module that says `must not panic` can't use a window
Adding a stream's 2^63rd value panics, and that's the one `panic` that `stet add` reports.
`must not panic` refuses it, and also refuses guards that rest on this package's claims. So such a
module can't add to a window or read its numbers. Write `must only panic explicitly` there instead.
A function that only reads a window can `claim never panics`.

## What's proved
These hold for any stream and any settings, under either test. What's said of `add` holds for
`add_with_spreads` too. "The bounds" are those that the window has at the time.

**The window**
- It's an unbroken run of the newest values, and the latest is always in it. Its count and sum are
  exactly theirs.
- Every value in it is within the bounds. So is its `mean()`, once the bounds are converted to
  floats.
- Its buckets' sizes are powers of two, with four or five of each size below the largest. In all,
  there are at most five for each binary digit of its count.

**Cuts**
- Values are dropped only by the cuts that `add` and `set_bounds` return. Each cut has the exact
  positions, counts and sums of the two sides of a boundary that failed the test.
- Both sides of a cut are within the bounds. A side's sum is from `low * count` to `high * count`.
  Its lowest and highest are from `low` to `high`. So is its `mean()`, once the bounds are converted
  to floats. You can prove this in your own program, as tests/importer.stet does.
- When `add` or `set_bounds` returns, every boundary passes the test.
- A window whose bounds are equal is never cut. Under the spread test, nor is one whose values are
  all equal.
- The spread test's `r` and `s` come from just the values that are in the window at the time. It
  makes no use of the bounds.

**Means and spreads,** of the window or of either side of a cut
- The lowest and highest are exact.
- The deviation comes from those values alone, and is exactly 0 if they're equal. How accurate it is
  otherwise is only tested.
- A `mean()` is right to 14 digits if the sum fits in an Int. For a larger sum that's only tested.
- Whatever the sum, a `mean()` is between the whole numbers on either side of the exact mean, once
  they're converted to floats.

**Refusals and changes of bounds**
- A value is refused exactly when it's outside the bounds, and then nothing changes.
- A change of bounds is refused exactly when its low is above its high or a value in the window is
  outside it, and then nothing changes.
- An accepted change sets the new bounds, keeps the confidence and the choice of test, and takes no
  position. It leaves the buckets as they were unless it cuts.
- A change never cuts under the spread test, or if the bounds are the same as before.

**Panics**
- `add` and `set_bounds` always end.
- `add` doesn't overflow or panic before a stream has 2^63 values. `Window.new`, `set_bounds` and
  the calls that read a window or a run never do.

**The formulas, in part.** Above, "the test" is the one that the code works out in floats. It's
proved to match its formula in "How it decides to cut" to 13 digits, for runs of any length. These
hold to that precision:
- A cut's gap is above both the formula and the cut's own `threshold`.
- Each cut is at the worst failing boundary.
- No gap that's left is above the formula.

That proof leaves two things to tests:
- It starts from the gap and `s` after they've been rounded to floats, and doesn't show how near
  those are to the exact ones.
- It assumes that the logarithm is from 1 to 100, that the range (`high - low` or `r`) is from 1 to
  1e20, and that the gap and `s` are from 0 to 1e20. The prover can't see inside `ln`, or follow a
  very large number into a float. A range of 0 needs no formula, since such a window is never cut.

## What's only tested
- The formulas' assumptions are tested at the extremes of the settings, counts and sums, and for the
  bounds test on generated ones too.
- The bounds test's rounding is judged by the exact gap, just where a boundary begins to fail, for
  counts up to 2^62 and for bounds as wide as an Int. Some of each test's thresholds are compared
  with ones worked out to 40 digits.
- A `mean()` whose sum is beyond an Int, a deviation, and the gap that the spread test sees are
  compared with exact fractions to 14 digits, for counts and values as large as an Int.
- Under each test, the window makes the same cuts and gives the same spreads as a slow ADWIN that
  keeps every value, on streams of up to 2,000 values, and on some whose bounds keep changing.
- `add` and `add_with_spreads` make the same cuts. Under the spread test, so do two windows with
  different bounds.
- A constant stream and a fair coin aren't cut, and a coin that changes is noticed soon. The bounds
  test's chance of a false cut is the paper's result, and isn't proved here.
- Code that was written before there were spreads can still build, compare, print and take apart a
  `Cut`. A new project that adds the package can prove its own claims about a cut's bounds.
- Tests check the numbers that "Limits" gives for a stray value, for how far a cut can be from a
  clean step, and for a burst whose end isn't cut.
- Scripts in test/ read this page's examples and its first table, and run them.
  slow/readme_trials.stet does the same for the other three tables of numbers. It takes five
  minutes, so it's only run by hand.

The time and the memory above were measured by hand, and nothing checks them. The small shifts that
are never cut were worked out from the formula, and only the one after 1,000 values is tested.

To run the checks, use `stet prove` and `stet test --scripts`. AGENTS.md says where the code and the
tests are.
