// Whole numbers of up to 189 bits, which is room for a run's sum times an Int, or for the sum of
// its values' squares. Unlike a big.Integer, one never allocates, so there's time for a few at
// every boundary.

const base: i128 = 1 << 63
const float_base = F64(base)

// The number `high * base + low`.
pub type Wide { high: i128, low: Int } where -base * base <= high < base * base, low >= 0

pub spec fn Wide.value(self) -> Int { @high * base + @low }

pub spec fn fits(n: Int) -> Bool { -(1 << 189) <= n < 1 << 189 }

pub fn product(a: i128, b: Int) -> Wide {
  proved require -base * base < a < base * base

  claim result.value() == a * b

  (a_high, a_low) = (Int(a >> 63), Int(a & (base - 1)))
  with_carry(i128(a_high) * b, i128(a_low) * b)
}

pub fn Wide.plus(self, other: Wide) -> Wide {
  proved require fits(@value() + other.value())

  claim result.value() == @value() + other.value()

  with_carry(@high + other.high, i128(@low) + other.low)
}

fn with_carry(high: i128, low: i128) -> Wide {
  proved require fits(high * base + low)

  claim result.value() == high * base + low

  Wide { high: high + (low >> 63), low: Int(low & (base - 1)) }
}

// How far apart two numbers are. They're subtracted exactly, and only the answer is rounded.
pub fn distance(a: Wide, b: Wide) -> F64 {
  claim identical(result, rounded((a.value() - b.value()).abs()))

  (larger, smaller) = if (a.high, a.low) < (b.high, b.low) { (b, a) } else { (a, b) }
  low = larger.low - smaller.low
  high = larger.high - smaller.high + (low >> 63)
  F64(high) * float_base + F64(low & Int.max_value())
}

// A number that isn't negative, as a float. It's converted in two parts, which each fit an i128.
pub spec fn rounded(n: Int) -> F64 { float(n / base) * float_base + float(n % base) }

// A claim's numbers have no limit, but only one that fits an i128 can be converted.
pub spec fn float(n: Int) -> F64 {
  if -(1 << 127) <= n < 1 << 127 { F64(n) } else { F64.nan() }
}
