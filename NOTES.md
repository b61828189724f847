# Notes

## Open questions
- **Which of ADWIN's two tests is meant?** The paper (Bifet and Gavaldà, 2007) has one from
  Hoeffding's bound, which needs only the values' range, and a quicker one that approximates by
  their variance. SPEC.md speaks of bounded values and a chosen confidence, so this is the first.
  It's slow to notice a shift that's small beside the range, and may never do so. An error rate that
  doubles from 1% to 2% after 100,000 requests usually isn't cut. The second suits such rare events,
  but its confidence is only approximate.
- **How much goes in a cut?** The paper drops one bucket and tests again. SPEC.md says that the
  window "drops its older part", so a cut here drops all that's older than the boundary that failed.
- **Who keeps the record of cuts?** The caller does: `add` returns each cut as it's made. A list
  inside the window would grow without limit.
- **Should an exact tie always go to the older boundary?** SPEC.md doesn't say. If two fail by just
  as much, the cut usually falls at the older, which drops less, but rounding can choose the newer.
  Either cut is justified. To always choose the older would take arithmetic far wider than an i128.
- **Does it have to work under `must not panic`?** SPEC.md doesn't say, and today it doesn't. `add`
  would need a second failure, for a stream of 2^63 values, and the facts that the buckets' guards
  rest on would have to be repeated in a `where`.

## Rules that must always hold
1. The window is an unbroken run of my newest values, and the latest is always in it.
2. Its count and its sum are exactly those of the values in it.
3. Nothing is dropped unless a boundary failed the test at my confidence, and I get a true record of
   each cut.
4. No failing boundary is overlooked: once a value has been added, every boundary passes.
5. The number of buckets grows only with the logarithm of the window's length.
6. A value outside my bounds is refused, and changes nothing.
7. The mean that I'm given is never outside my bounds, and is the exact mean but for rounding.

## Other rules
- The two bounds may be equal. Such a window is never cut.
