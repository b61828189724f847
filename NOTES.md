# Notes

## Rules that must always hold
These hold under both the bounds test and the spread test. "The bounds" are those that the window
has at the time.
1. The window is an unbroken run of the newest values, and the latest is always in it. Its count and
   its sum are exactly those of the values in it.
2. Nothing is dropped unless a boundary failed the test at the chosen confidence, and the caller
   gets a true record of each cut.
3. No failing boundary is overlooked: once a value has been added or the bounds have been changed,
   every boundary passes.
4. A window whose values are all equal is never cut.
5. The number of buckets grows only with the logarithm of the window's length.
6. A value outside the bounds is refused. A refusal, of a value or of a change of bounds, leaves the
   window just as it was.
7. The window's mean is never outside the bounds, and is the exact mean but for rounding.
8. Both sides of every cut lie within the bounds, and a program that imports the package can prove
   that from the bounds that it chose.
9. A spread describes just the values in that window or that side of a cut, so a value that was
   dropped or refused leaves no trace in it, or in a later test. Its lowest and highest are exact.
   Its deviation is exactly 0 if the values are all equal, and otherwise right to 9 digits, wherever
   they lie.
10. Under the spread test, the same accepted values give the same cuts whatever the bounds are.

## Other rules
- If a low bound is above the high one, that's the failure that's given, whatever else is wrong.
- A value outside the new bounds blocks a change of bounds, even if that change's own cuts would
  have dropped it.
