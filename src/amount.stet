// How much smoke or heat a cell holds. Every step makes its amounts here, where it's proved that
// none is negative, infinite or NaN.
must not panic

import ./numbers { keep_within }

pub type Amount = F64 where 0.0 <= it <= F64.max_value(), "can't be negative"
pub type Share = F64 where 0.0 <= it <= 1.0, "must be from 0 to 1"

// The nearest number from 0 to 1. NaN gives 0.
pub inline fn saturate(x: F64) -> Share { keep_within(x, 0.0, 1.0) }

pub inline fn scaled(amount: Amount, share: Share) -> Amount {
  claim 0.0 <= result <= amount

  amount * share
}

// Keeps an interpolated value within the range of the four that it lies between.
pub inline fn limited(estimate: F64, a: Amount, b: Amount, c: Amount, d: Amount) -> Amount {
  claim result >= a or result >= b or result >= c or result >= d
  claim result <= a or result <= b or result <= c or result <= d
  claim if [a, b, c, d].any(x => x <= estimate) and [a, b, c, d].any(x => x >= estimate) {
    result == estimate
  }

  least = min(min(a, b), min(c, d))
  most = max(max(a, b), max(c, d))
  keep_within(estimate, least, most)
}

// The amount that's a share of the way from one to another. It weighs each end separately, because
// `from + (to - from) * share` can round to less when `from` grows.
pub inline fn blend(from: Amount, to: Amount, share: Share) -> Amount {
  claim min(from, to) <= result <= max(from, to)

  (least, most) = (from.min_ignoring_nan(to), from.max_ignoring_nan(to))
  keep_within(from * (1.0 - share) + to * share, least, most)
}

pub proof fn more_blends_to_more(
  from: Amount,
  to: Amount,
  more_from: Amount,
  more_to: Amount,
  share: Share,
) {
  require from <= more_from, to <= more_to

  claim blend(from, to, share) <= blend(more_from, more_to, share)

  rest = 1.0 - share
  prove 0.0 <= rest <= 1.0
  prove 0.0 <= from * rest <= more_from * rest
  prove 0.0 <= to * share <= more_to * share
  prove from * rest + to * share <= more_from * rest + to * share
  prove more_from * rest + to * share <= more_from * rest + more_to * share
}

expect blend(2.0, 6.0, 0.25) == 3.0
expect limited(-0.5, 0.0, 1.0, 2.0, 0.0) == 0.0
expect limited(2.5, 0.0, 1.0, 2.0, 0.0) == 2.0
expect limited(F64.nan(), 3.0, 1.0, 2.0, 3.0) == 1.0
