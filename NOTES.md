# Notes

## Rules that must always hold
These hold under both the bounds test and the spread test.
1. The window is an unbroken run of my newest values, and the latest is always in it.
2. Its count and its sum are exactly those of the values in it.
3. Nothing is dropped unless a boundary failed the test at my confidence, and I get a true record of
   each cut.
4. No failing boundary is overlooked: once a value has been added or the bounds have been changed,
   every boundary passes.
5. The number of buckets grows only with the logarithm of the window's length.
6. A value outside my current bounds is refused, and changes nothing.
7. The mean that I'm given is never outside my current bounds, and is the exact mean but for
   rounding.
8. A lowest, highest or deviation describes just the values in that window or that side of a cut. A
   value that was dropped or refused leaves no trace in them, or in a later test.
9. The lowest and highest are exact. The deviation is exactly 0 if the values are all equal, and
   otherwise right to 9 digits, wherever the values lie.
10. A window whose values are all equal is never cut.
11. Under the spread test, the same accepted values give the same cuts whatever my bounds are.
12. A program that was written before the spread test works unchanged, with the same cuts,
    thresholds and means.
13. A change of bounds that's refused leaves the window just as it was, with its old bounds.
14. A program that never changes a window's bounds works as it did before they could be changed,
    with the same cuts, thresholds and speed.
15. Both sides of every cut lie within the bounds that the window has at the time, and a program
    that imports the package can prove that from the bounds that it chose.

## Other rules
- The two bounds may be equal.
- A change of bounds takes no position, and keeps the values, buckets, confidence and choice of
  test. The window is then tested at once, as after an add, and the cuts come with their spreads.
- A change is refused if its low is above its high, or else if a value in the window is outside it,
  even one that the change's own cuts would have dropped. Values that were already dropped don't
  count.
