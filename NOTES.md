# Notes

## Open questions
- **May `Cut` gain fields one day?** Every cut has to give its sides' spreads, and today's programs
  have to work unchanged. But any new field in `Cut` or `Run`, even one with a default, stops
  `Cut { dropped, kept, threshold } = cut` from compiling, and changes how cuts compare and print. So
  `add` returns what it always has, and `add_with_spreads` makes the same cuts and returns them with
  their spreads. If that break is acceptable, the two calls can become one.

## Rules that must always hold
These hold under both the bounds test and the spread test.
1. The window is an unbroken run of my newest values, and the latest is always in it.
2. Its count and its sum are exactly those of the values in it.
3. Nothing is dropped unless a boundary failed the test at my confidence, and I get a true record of
   each cut.
4. No failing boundary is overlooked: once a value has been added, every boundary passes.
5. The number of buckets grows only with the logarithm of the window's length.
6. A value outside my bounds is refused, and changes nothing.
7. The mean that I'm given is never outside my bounds, and is the exact mean but for rounding.
8. A lowest, highest or deviation describes just the values in that window or that side of a cut. A
   value that was dropped or refused leaves no trace in them, or in a later test.
9. The lowest and highest are exact. The deviation is exactly 0 if the values are all equal, and
   otherwise right to 9 digits, wherever the values lie.
10. A window whose values are all equal is never cut.
11. Under the spread test, the same accepted values give the same cuts whatever my bounds are.
12. A program that was written before the spread test works unchanged, with the same cuts,
    thresholds and means.

## Other rules
- The two bounds may be equal.
