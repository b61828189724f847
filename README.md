# adwin
An average that chooses its own window length. The window grows while a stream of whole numbers
stays steady, and drops its older part once that part's mean is significantly different. You get the
current mean, the length that it rests on, and a record of each cut. The method is ADWIN (Bifet and
Gavaldà, "Learning from Time-Changing Data with Adaptive Windowing", 2007).

Add it to your project with `stet add PATH/TO/THIS/FOLDER stats/adwin`.

```stet
import stats/adwin { Window }

fn main() {
  var window = Window.new(0, 100)  // Every value will be from 0 to 100.
  for i in 0..1500 {
    for cut in window.add(if i < 1000 { 20 } else { 80 }) {
      Console.print("at {cut.kept.start}, the mean went from {cut.dropped.mean()} to {cut.kept.mean()}")
    }
  }

  if window.mean() is some(mean) { Console.print("the last {window.count()} average {mean}") }
}
```
```text
at 1000, the mean went from 20 to 80
the last 500 average 80
```
demo/main.stet follows a noisy error rate through an outage. Build and run it with
`stet run demo/main.stet`.

| Call | What it does |
|-|-|
| `Window.new(low, high, confidence = 0.998)` | Makes an empty window for Ints from `low` to `high`. It fails with `BadSetting` if `low > high`, or unless `0 < confidence < 1`. |
| `add(value)` | Adds the next value, and returns the list of cuts that it caused, which is usually empty. It fails with `OutOfBounds` for a value outside the bounds. |
| `mean()` | The window's mean, or none if nothing has been added. |
| `count()`, `sum()` | The window's length, and its exact sum as an i128. |
| `start()` | The position of the window's oldest value, counting the accepted values from 0. |
| `bucket_count()` | The number of buckets in use. |

A `Cut` has the `dropped` and the `kept` side of the boundary, each a `Run` with a `start`, `count`,
`sum` and `mean()`, and the `threshold` that the gap between those means exceeded. The window doesn't
store its cuts, so keep the ones that you want.

Counts and sums are exact, but means and thresholds are floats.
- A `mean()` is right to 14 digits. It's never outside the bounds, once they're converted to floats.
- The test rounds too, so a gap within `1e-14 * (high - low)` of its threshold may go either way.
  So may the choice between two boundaries that fail by the same amount, or very nearly.
- The test measures each mean from `low`. So if the bounds are close together and far from zero, it
  can see a gap that the two `mean()`s are too coarse to show. Use the sums there.

No call panics, except an `add` that would be the stream's 2^63rd value. That's the one `panic` that
`stet add` reports. Even so, a module that says `must not panic` can't add to a window or read its
numbers, since that line refuses the `panic`, and guards that rest on this package's claims. Write
`must only panic explicitly` there. A function that only reads a window can `claim never panics`.

## When it cuts
Values are kept in buckets of 1, 2, 4, 8… values, with at most five of each size. After each `add`,
every boundary between two buckets is tested. With `n0` values on its older side and `n1` on its
newer, it fails if their means are further apart than

    (high - low) * sqrt((1/n0 + 1/n1) / 2 * ln(4 * (n0 + n1) / (1 - confidence)))

The worst failing boundary is the one whose gap is the greatest multiple of that threshold. All
that's older than it is dropped, and the rest is tested again. A cut can only fall between buckets,
so it may be a little before or after the real change.

- **The confidence is 1 minus the `delta` of the paper** and of other libraries, so their 0.002 is
  0.998 here. By the paper's theorem, if the values are independent and their mean is steady, the
  chance that one `add` cuts is at most `1 - confidence`. In practice it's far lower.
- **Choose tight bounds,** since a shift is measured against `high - low`. For fractions, choose a
  unit that makes them whole, such as thousandths. After a million steady values, at the default
  confidence:

| A shift of this much of the range | 50% | 20% | 10% | 5% | 1% |
|-|-:|-:|-:|-:|-:|
| is cut after this many values | 43 | 268 | 1,133 | 4,367 | 121,363 |

A small shift may never be cut, since only so many values came before it to show the old mean. After
1,000 steady values, that's any shift under 9% of the range. After 100,000 it's 1%, and after a
million it's 0.3%. The mean then only drifts toward the new level, as new values outnumber the old.

An `add` takes a microsecond or two. A window of 50 million values has about 100 buckets, which take
a few kilobytes.

## What's proved
These hold for any stream and any settings.
- The window is an unbroken run of the newest values, and the latest is always in it. Its count and
  sum are exactly theirs.
- Values are dropped only by the cuts that `add` returns. Each cut has the exact positions, counts
  and sums of the two sides of a boundary that failed the test.
- When `add` returns, every boundary passes the test.
- A window whose bounds are equal is never cut.
- Buckets hold 1, 2, 4, 8… values. There are four or five of each size below the largest, and at
  most five for each binary digit of the window's count.
- The window's `mean()` is within the bounds. Every `mean()`, a cut's too, is between the whole
  numbers on either side of the exact mean. Both are said of those numbers as floats.
- A value is refused exactly when it's outside the bounds, and then nothing changes.
- `add` always ends, and doesn't overflow or panic before a stream has 2^63 values. `Window.new` and
  the calls that read a window or a run never do.

Two proofs stop short, because the prover can't see inside `ln`, or the conversion to a float of a
number that's beyond an Int.
- **The test is the formula above,** to 13 digits, for runs of any length. A cut's gap is above both
  the formula and the cut's own `threshold`, each cut is at the worst failing boundary, and no gap
  that's left is above the formula. This is about the gap and the formula as floats (formula.stet),
  for bounds that differ. It assumes that the logarithm is from 1 to 100, that the range is from 1
  to 1e20, and that the gap is at most 1e20.
- **A `mean()` is right to 14 digits,** if its sum fits in an Int.

## What's only tested
- Those assumptions, at the extremes of the settings, counts and sums, and on generated ones.
- That the test's rounding is within 1e-14 of the range. It's judged by the exact gap, just where a
  boundary begins to fail, for counts up to 2^62 and for bounds as wide as an Int. Some thresholds
  are also compared with ones worked out to 40 digits.
- That a `mean()` is as accurate when its sum is beyond an Int.
- That `add` as a whole makes the same cuts as a slow ADWIN that keeps every value, on streams of up
  to 2,000 values.
- That a constant stream and a fair coin aren't cut, and that a coin that changes is noticed soon.
  The chance of a false cut is the paper's result, and isn't proved here.
- This page's example, and its table of shifts. Scripts in test/ read them from here and run them.

The time and the memory above were measured by hand, and nothing checks them. The shifts that are
never cut were worked out from the formula, and only the one after 1,000 values is tested.
