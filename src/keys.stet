// Keys, which change a value evenly from one frame to another.
import ./numbers { keep_within }

pub type Frame = Int where it >= 1

// Frame 1 has no key, since it has the source's or the obstacle's own values.
pub type KeyFrame = Int where it >= 2, "must be 2 or later"

pub trait Keyed { when(self) -> KeyFrame }

pub fn are_in_order<K: Keyed>(keys: [K]) -> Bool {
  every i in 1..keys.size { keys[i - 1].when() < keys[i].when() }
}

// How far a value has got from one key to the next: `done` frames out of `length`.
pub data Leg<T> { from: T, to: T, done: Int, length: Int } where 0 <= done < length

// The leg that starts at or before a frame, among the keys that name a value. After the last of
// them, it goes nowhere.
pub fn leg_at<K: Keyed, T: Plain>(keys: [K], frame: Frame, own: T, named: fn(K) -> T?) -> Leg<T> {
  var from = own, start: Frame = 1
  for key in keys {
    (value, end) = (named(key) else continue, key.when())
    if end > frame {
      return Leg { from, to: value, done: frame - start, length: end - start }
    }

    from = value
    start = end
  }

  Leg { from, to: from, done: 0, length: 1 }
}

// It never leaves the range of the two keys, so it keeps to any limit that they both do.
pub fn value_of(leg: Leg<F64>) -> F64 {
  claim if leg.from.is_finite() and leg.to.is_finite() {
    min(leg.from, leg.to) <= result <= max(leg.from, leg.to)
  }

  Leg { from, to, .. } = leg
  if leg.done == 0 { return from }

  // Multiplying first keeps round numbers exact, but it can overflow.
  (done, length) = (F64(leg.done), F64(leg.length))
  var value = from + (to - from) * done / length
  if not value.is_finite() { value = from * (1.0 - done / length) + to * (done / length) }
  keep_within(value, min(from, to), max(from, to))
}

// A half goes up. This is exact, since a float could land on the wrong side of a half.
pub fn nearest_whole(leg: Leg<i32>) -> Int {
  spec excess = result * leg.length - (leg.from * (leg.length - leg.done) + leg.to * leg.done)
  claim -leg.length < 2 * excess <= leg.length

  (distance, length) = (i128(leg.to) - leg.from, i128(leg.length))
  leg.from + Int((2 * distance * leg.done + length).floor_div(2 * length))
}

// The unrounded change from this frame to the next.
pub fn change_per_frame(leg: Leg<i32>) -> F64 { F64(Int(leg.to) - leg.from) / F64(leg.length) }

expect value_of(Leg { from: 0.0, to: 49.0, done: 1, length: 49 }) == 1.0
expect value_of(Leg { from: -1e308, to: 1e308, done: 1, length: 2 }) == 0.0

expect value_of(Leg { from: 1e20, to: 1.0, done: Int.max_value() - 1, length: Int.max_value() })
  == 1.0
