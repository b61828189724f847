// Comparisons that allow for rounding, for the claims that hold either test to its formula.

// How far apart two results may be because of rounding alone, as a share of either.
const tolerance = 1e-13

// These are `a > b` and `a <= b`, give or take rounding.
pub spec fn is_above(a: F64, b: F64) -> Bool { a > b * (1.0 - tolerance) }
pub spec fn is_at_most(a: F64, b: F64) -> Bool { a <= b * (1.0 + tolerance) }
