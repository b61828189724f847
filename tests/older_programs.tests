// Programs that were written for earlier versions of the package still have to work unchanged.

import adwin { BadSetting, Cut, Run, Window }
import ./feeding { repeated }

test "a program that knows nothing of spreads can still take apart, build, compare and print a cut" {
  var window = Window.new(0, 100)
  for value in repeated(20, 1000) + repeated(80, 20) { window.add(value) }

  [cut] = window.add(80) else panic("there should be one cut")
  Cut { dropped, kept, threshold } = cut
  Run { start, count, sum } = kept
  expect cut == Cut { dropped, kept: Run { start, count, sum }, threshold }
  expect "{cut}" == "Cut \{ dropped: {dropped}, kept: {kept}, threshold: {threshold} }"
  expect "{kept}" == "Run \{ start: 1000, count: 21, sum: 1680 }"
}

test "a program that never changes its bounds still has just two bad settings to match" {
  expect BadSetting.all == [:low_above_high, :confidence_out_of_range]
}
