// Floats that keep to a range.

pub type Finite = F64 where it.is_finite(), "must be a finite number"
pub type Positive = F64 where it > 0.0 and it.is_finite(), "must be above 0"

// The nearest number from `low` to `high`. NaN gives `low`, whereas `clamp` would leave it as NaN.
pub inline fn keep_within(x: F64, low: F64, high: F64) -> F64 {
  x.max_ignoring_nan(low).min_ignoring_nan(high)
}

expect [-3.0, 1.5, F64.infinity()].map(x => keep_within(x, 1.0, 2.0)) == [1.0, 1.5, 2.0]
expect keep_within(F64.nan(), 1.0, 2.0) == 1.0
