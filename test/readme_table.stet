// Checks README.md's table of how soon a shift is cut, by running the built package.

import adwin { Window }

const readme: [u8] = embed "../README.md"

// Returns the numbers in the table's row that has this heading.
fn row(heading: Str) -> List<Int> {
  line = readme.utf8_lossy().lines().first_where(line => line.starts_with("| {heading} |"))
    else panic("README.md has no row for {heading}")

  line.split('|').filter_map(cell => cell.trim().trim_suffix("%").replace(",", "").to_int())
}

// Adds a value until there's a cut, and returns how many times that took.
fn values_until_cut(take window: Window, value: Int) -> Int {
  for added in 1..=1_000_000 {
    if not window.add(value).is_empty() { return added }
  }

  panic("a shift to {value} was never cut")
}

fn main() {
  var steady = Window.new(0, 100)
  for _ in 0..1_000_000 { steady.add(0) }

  shifts = row("A shift of this much of the range")
  promised = row("is cut after this many values")
  actual = shifts.map(percent => values_until_cut(copy steady, percent))
  if shifts.is_empty() or actual != promised {
    panic("shifts of {shifts} percent were cut after {actual} values, not {promised}")
  }
}
