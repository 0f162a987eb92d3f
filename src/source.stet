// Sources, which put smoke and heat into the air.
import json { Json }
import vectors { vec2 }
import extra/perlin
import ./amount { Amount, Share, saturate, scaled }
import ./flow { Flow, Vector }
import ./grid { Grid, mix }
import ./space { Space }
import ./walls { is_out_of_solids }

pub type Finite = F64 where it.is_finite(), "must be a finite number"
pub type Positive = F64 where it > 0.0 and it.is_finite(), "must be above 0"
pub type Frame = Int where it >= 1

// A disc that's strongest in its inner half, and fades toward its rim.
pub data Source is Json {
  x: Finite,
  y: Finite,
  radius: Positive,
  density: Amount = 1.0,
  heat: Amount = 1.0,
  velocity: (Finite, Finite)? = none,
  turbulence: Share = 0.7,
  first_frame: Frame = 1,
  last_frame: Frame? = none,
} where first_frame <= (last_frame else first_frame), "last_frame can't be before first_frame"

pub fn Source.is_on(self, frame: Frame) -> Bool {
  @first_frame <= frame <= (@last_frame else frame)
}

// It goes by the nearest part of a cell, so a source that's smaller than a cell still fills one.
fn Source.strength(self, point: Vector) -> Share {
  gap = vec2(point.x - @x, point.y - @y).map(offset => max(offset.abs() - 0.5, 0.0))
  saturate(2.0 - 2.0 * gap.length() / @radius)
}

// Whether the disc reaches a cell. It does so even if there's a wall in between.
pub spec fn Source.covers(self, x: Int, y: Int) -> Bool {
  @strength(vec2(F64(x) + 0.5, F64(y) + 0.5)) > 0.0
}

// Whether each cell that has gained is one that the disc covers, and has at most `level`.
pub spec fn Source.only_tops_up(
  self,
  level: Amount,
  before: Grid<Amount>,
  after: Grid<Amount>,
) -> Bool {
  after.width == before.width and after.height == before.height and every y in 0..after.height {
    every x in 0..after.width {
      after.at(x, y) <= before.at(x, y) or (@covers(x, y) and after.at(x, y) <= level)
    }
  }
}

// Passes each place in the grid that the disc might reach.
fn Source.each_place(self, width: Int, height: Int, visit: fn(Int, Int)) {
  reach = @radius + 2.0
  for y in (@y - reach).to_int_clamped(0, height)..(@y + reach).to_int_clamped(0, height) {
    for x in (@x - reach).to_int_clamped(0, width)..(@x + reach).to_int_clamped(0, width) {
      visit(x, y)
    }
  }
}

const puffs_per_second = 2.5

// How much of its full amount the source gives at a place and time. Puffs are as wide as its
// radius.
fn Source.flicker(self, point: Vector, seconds: F64, seed: u64) -> Share {
  noise = perlin.Noise { grid_spacing: 1.0, seed, octaves: 3 }
  place = point / max(@radius, 1.0)
  lull = saturate(0.5 + 1.5 * noise.sample_3d(place.x, place.y, seconds * puffs_per_second))
  saturate(1.0 - @turbulence * lull)
}

// Raises each fluid cell to the source's level. A cell that already has more keeps it.
pub fn Source.emit(
  self,
  space: Space,
  edit density: Grid<Amount>,
  edit heat: Grid<Amount>,
  seconds: F64,
  seed: u64,
) {
  proved require is_out_of_solids(density, space) and is_out_of_solids(heat, space)

  claim is_out_of_solids(density, space) and is_out_of_solids(heat, space)
  claim @only_tops_up(@density, old density, density) and @only_tops_up(@heat, old heat, heat)

  @each_place(space.width(), space.height(), (x, y) => {
    invariant is_out_of_solids(density, space) and is_out_of_solids(heat, space)
    invariant @only_tops_up(@density, old density, density) and @only_tops_up(@heat, old heat, heat)

    if not space.is_fluid(x, y) { return }
    center = vec2(F64(x) + 0.5, F64(y) + 0.5)
    share = saturate(@strength(center) * @flicker(center, seconds, seed))
    prove @covers(x, y) or share == 0.0
    prove if share == 0.0 {
      scaled(@density, share) == 0.0 and scaled(@heat, share) == 0.0
    }

    density.set(x, y, max(density.at(x, y), scaled(@density, share)))
    heat.set(x, y, max(heat.at(x, y), scaled(@heat, share)))
  })
}

// Brings the air in the disc to the source's velocity, if it has one.
pub fn Source.blow(self, space: Space, edit flow: Flow) {
  proved require flow.stops_at_walls(space)

  claim flow.stops_at_walls(space)

  (right, down) = @velocity else return
  @each_place(flow.right.width, flow.right.height, (x, y) => {
    invariant flow.stops_at_walls(space)

    if not space.is_left_face_open(x, y) { return }
    strength = @strength(vec2(F64(x), F64(y) + 0.5))
    flow.right.set(x, y, mix(flow.right.at(x, y), right, strength))
  })

  @each_place(flow.down.width, flow.down.height, (x, y) => {
    if not space.is_top_face_open(x, y) { return }
    strength = @strength(vec2(F64(x) + 0.5, F64(y)))
    flow.down.set(x, y, mix(flow.down.at(x, y), down, strength))
  })
}
