# Reviews
The bug below has been fixed, and the owner has answered all five questions: the window goes on
doing what it does, and README.md gives each limit.

## 2027-01-07, a second look, at upgrading and at other builds
**One bug found.** It stops an importer's release, and gives no wrong answer.

### Bug: a program that never changes its bounds can no longer be released
The input is this program, which imports the package as README.md says:

```stet
import stats/adwin { Cut, Window }

fn last_cuts(values: [Int], last: Int) -> List<Cut> {
  claim if succeeds { every cut in result { cut.dropped.sum >= 0 } }

  var window = Window.new(0, 100)
  for value in values { window.add(value) }
  window.add(last)
}

fn main() { Console.print("{last_cuts([20], 80).size}") }
```
- **The right answer** is that `stet release` passes, as it does with the package from before bounds
  could be changed (799dda0). The claim is true, since every value is from 0 to 100. The program
  never calls `set_bounds`, so by the ticket's second rule and NOTES.md's rule 14 it must work as it
  did. The claim also proves with the package from before the spread test (db10e95), so rule 12 is
  broken too.
- **What it did** with today's package: `release: FAILED: the claim at src/main.stet:4 isn't
  proved.` That happens in a new project, and in one that had been released and then ran `stet add`
  again. `stet prove --thorough` fails too.
- `cut.kept.sum >= 0` and `cut.dropped.sum <= 100 * cut.dropped.count` also proved before and don't
  now. Nor does `prove cut.dropped.sum >= 0` in the loop of README.md's first example.
- The program still builds and prints the same. It proves again if its author adds
  `invariant every v in window.stream() { v >= 0 }` to the loop, but nothing tells them so.

### What was tried
All of it went through programs that import the package, and aren't committed.
- One old program on the package from before each of the last two tickets, and on today's. In 6
  million calls, the 5,264 cuts, their thresholds and every mean were the same to the bit.
  Changeable bounds cost no time on a steady stream, one that keeps cutting, or a million tiny
  windows.
- Seven functions with an importer's own claims, on the same three versions. Only the one above
  stopped proving.
- Optimized, development, JavaScript and WebAssembly builds of one caller, under both tests and with
  changing bounds. All 549 cuts and 677 spreads were the same to the last digit. That caller took 70
  times as long in JavaScript as in the optimized build, and twice as long in WebAssembly.
- Cuts of the largest values through JSON and back, eight tasks that add to one window and change
  its bounds, a window in an importer's own tests, and the package's own `stet release`.
- README.md's numbers that the gate doesn't check. slow/readme_trials.stet gives all three tables.
  The shifts that are "never cut" weren't cut in 6 to 40 million values, and ones a little larger
  were. A window of 50 million values had 104 buckets, and each copy of it took 13 kilobytes.
- 1,200 single steps, none of which was cut twice. Also ramps, square waves, sawteeth, and error
  rates that fall to 0 or rise from it.
- Six kinds of steady stream, a million values of each, heavy tails among them. There was no false
  cut under the spread test, or under the bounds test with the tightest bounds set before every add.

### For the owner to decide
The four questions in the review below still stand.

5. **Should a window be able to outlive its program?** Its cuts can be saved, but a record that
   holds a `Window` can't be `Json`, and no call gives its buckets or rebuilds it. So a service that
   restarts loses the history and counts positions from 0 again, which is the loss that the ticket
   complains of. The spec doesn't ask for this, and README.md doesn't warn of it.

## 2027-01-07, after bounds became changeable
**No bug found.**

### What was tried
All of it went through programs that import the package, and aren't committed.
- 2,000 random streams, against a separate model in exact whole numbers. They had 1.6 million calls,
  9,924 cuts (137 of them by `set_bounds`) and 25,125 refusals. They covered both tests, values at
  both ends of an Int and near 2^53, confidences from 5e-324 to just under 1, ties, drifts, far-out
  values, and bounds that were equal, reversed or as wide as an Int. Every refusal, position, count,
  sum, lowest and highest was exact, and every mean, deviation and threshold was right to 14 digits.
  Each cut was at the worst failing boundary, and no failing one was left.
- Steps with a known place, in streams of up to 10 million values, moving the step by one value at a
  time. Also bursts, bounds that were tightened long after a shift, and a copied window.
- Confidences of NaN, infinity, 0, 1 and 95, which are all refused.
- Time, at 5 million values. An add took 2 to 4 µs and a change of bounds 3 to 5, however large the
  values were.
- What README.md says of `must not panic`, `must only panic explicitly` and `claim never panics` in
  an importer, which is all so.

### For the owner to decide
These follow from the documented rules, so they aren't bugs, but each could hurt a user. The
confidence is 0.998, and positions count from 0.

1. **Should a cut be allowed to leave a value from before the shift?** README.md warns of one
   far-out value, but an ordinary clean step leaves one too, whenever the cut falls just before it.
   That happened for 50 of the 100 lengths from 1,000 to 1,099, in both cases below.
   - *It blocks a change of bounds.* This is the ticket's case 7 with one more 20: bounds test,
     bounds 0 to 100, 1,001 of 20 and then 500 of 80. One 20 stays, so `set_bounds(70, 90)` is
     refused. It's still refused after 5 million more 80s.
   - *It slows the spread test after an outage.* With bounds 0 to 30,000, add 1,001 of 30,000, then
     100,000 of 100, then 200s. One 30,000 stays, so the 100s show a highest of 30,000 and a
     deviation of 95, and the move to 200 is cut after 4,413 values. With 1,000 of 30,000 in place
     of 1,001, it's cut after 10.
2. **Should there be a way past one far-out value?** This is NOTES.md's open question. README.md
   says that such a value counts "until a cut drops it", but on a steady stream no cut comes, and
   the value itself holds off later ones. The only cure is a new window.
   - Bounds test, bounds 0 to 30,000. Add 1,000 of 100, one 30,000 and 5 million of 100.
     `set_bounds(0, 300)` is refused, so the bounds stay too wide, which is what the ticket set out
     to cure.
   - Spread test, bounds 0 to 2 billion. Add 1,000 of 100, one 2 billion, 100,000 of 100 and 10
     million of 200. Nothing is cut, and the mean is 397.
3. **Is "a little before or after the real change" warning enough?** If bounds are tightened long
   after a shift, its place is inside a large old bucket. Bounds test, bounds 0 to 30,000: add
   30,000 of 100 and 5 million of 200, then `set_bounds(0, 300)`. The cut is at 524,288, not near
   30,000, and says that the mean went from 194 to 200. With 1,000 of 100 and 100,000 of 200,
   there's no cut at all, and 100 stays the lowest.
4. **Should the end of a short burst be cut?** README.md says that a *small* shift may never be cut,
   but just after a cut a large one may not be. Bounds test, bounds 0 to 100: add 1,000 of 20, 21 of
   80 and a million of 20. The rise is cut and the fall never is, so a program that acts on cuts
   never hears that the burst ended. The mean does drift back to 20.
