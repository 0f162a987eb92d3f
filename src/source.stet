// A source as the scene gives it, and the stroke that its keys make of it in each frame.
import json { Json }
import vectors { vec2 }
import ./amount { Amount, Share }
import ./flow { Vector }
import ./keys { Frame, KeyFrame, Keyed, are_in_order, leg_at, value_of }
import ./line { Line }
import ./numbers { Finite, Positive }
import ./stroke { Stroke }

// A disc that's strongest in its inner half, and fades toward its rim.
pub data Source is Json {
  x: Finite,
  y: Finite,
  radius: Positive,
  density: Amount = 1.0,
  heat: Amount = 1.0,
  velocity: (Finite, Finite)? = none,
  turbulence: Share = 0.7,
  first_frame: Frame = 1,
  last_frame: Frame? = none,
  keys: List<SourceKey> = [],
}
  where first_frame <= (last_frame else first_frame), "last_frame can't be before first_frame",
    are_in_order(keys), "each key's frame must be after the one before it",
    velocity is not none or keys.all(key => key.velocity is none),
    "a key can't name velocity unless the source has its own"

pub data SourceKey {
  frame: KeyFrame,
  x: Finite? = none,
  y: Finite? = none,
  radius: Positive? = none,
  density: Amount? = none,
  heat: Amount? = none,
  velocity: (Finite, Finite)? = none,
}

SourceKey is Json { null_is_none = false }

SourceKey is Keyed {
  fn when(self) -> KeyFrame { @frame }
}

pub fn Source.is_on(self, frame: Frame) -> Bool {
  @first_frame <= frame <= (@last_frame else frame)
}

fn Source.keyed(self, frame: Frame, own: F64, named: fn(SourceKey) -> F64?) -> F64 {
  value_of(leg_at(@keys, frame, own, named))
}

fn Source.center(self, frame: Frame) -> Vector {
  vec2(@keyed(frame, @x, key => key.x), @keyed(frame, @y, key => key.y))
}

pub fn Source.stroke(self, frame: Frame) -> Stroke {
  // With no keys, it's the source's own disc.
  claim if @keys.is_empty() {
    result.line == Line { from: vec2(@x, @y), to: vec2(@x, @y) }
      and (result.radius, result.density, result.heat) == (@radius, @density, @heat)
      and result.velocity == @velocity
  }

  since = if frame > 1 and @is_on(frame - 1) { frame - 1 } else { frame }
  Stroke {
    line: Line { from: @center(since), to: @center(frame) },
    radius: @keyed(frame, @radius, key => key.radius),
    widest: max(@radius, @keys.filter_map(key => key.radius).max() else @radius),
    density: @keyed(frame, @density, key => key.density),
    heat: @keyed(frame, @heat, key => key.heat),
    velocity: @velocity.map(((right, down)) => {
      (@keyed(frame, right, key => key.velocity?.0), @keyed(frame, down, key => key.velocity?.1))
    }),
    turbulence: @turbulence,
  }
}
