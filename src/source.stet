// Sources, which put smoke and heat into the air.
import json { Json }
import vectors { vec2 }
import extra/perlin
import ./amount { Amount, Share, saturate, scaled }
import ./flow { Flow, Vector }
import ./grid { Extent, Grid, mix }
import ./space { Space }
import ./walls { is_out_of_solids }

pub type Finite = F64 where it.is_finite(), "must be a finite number"
pub type Positive = F64 where it > 0.0 and it.is_finite(), "must be above 0"
pub type Frame = Int where it >= 1

// A disc that's strongest in its inner half, and fades toward its rim.
pub data Source is Json {
  x: Finite,
  y: Finite,
  radius: Positive,
  density: Amount = 1.0,
  heat: Amount = 1.0,
  velocity: (Finite, Finite)? = none,
  turbulence: Share = 0.7,
  first_frame: Frame = 1,
  last_frame: Frame? = none,
} where first_frame <= (last_frame else first_frame), "last_frame can't be before first_frame"

pub fn Source.is_on(self, frame: Frame) -> Bool {
  @first_frame <= frame <= (@last_frame else frame)
}

// It goes by the nearest part of a cell, so a source that's smaller than a cell still fills one.
fn Source.strength(self, point: Vector) -> Share {
  gap = vec2(point.x - @x, point.y - @y).map(offset => max(offset.abs() - 0.5, 0.0))
  saturate(2.0 - 2.0 * gap.length() / @radius)
}

fn center_of(x: Int, y: Int) -> Vector { vec2(F64(x) + 0.5, F64(y) + 0.5) }

// Whether the disc overlaps a cell, even if there's a wall in between.
pub fn Source.covers(self, x: Int, y: Int) -> Bool { @strength(center_of(x, y)) > 0.0 }

// Whether each cell that has gained is one that the disc covers, and has at most `level`.
pub spec fn Source.only_tops_up(
  self,
  level: Amount,
  before: Grid<Amount>,
  after: Grid<Amount>,
) -> Bool {
  after.width == before.width and after.height == before.height and every y in 0..after.height {
    every x in 0..after.width {
      after.at(x, y) <= before.at(x, y) or (@covers(x, y) and after.at(x, y) <= level)
    }
  }
}

// The range of places that the disc might overlap, along one axis.
fn Source.span(self, center: F64, size: Extent) -> (Int, Int) {
  margin = @radius + 2.0
  ((center - margin).to_int_clamped(0, size), (center + margin).to_int_clamped(0, size))
}

// Passes each place in the grid that the disc might overlap, row by row from the top left.
fn Source.each_place(self, width: Extent, height: Extent, visit: fn(Int, Int)) {
  ((left, right), (top, bottom)) = (@span(@x, width), @span(@y, height))
  for y in top..bottom {
    for x in left..right { visit(x, y) }
  }
}

// It asks which side of the line between them the source is on, since the two distances themselves
// would round to the same number for a source that's far off the grid.
fn Source.is_nearer(self, point: Vector, other: Vector) -> Bool {
  (point - other).dot(vec2(@x, @y) - (point + other) * 0.5) > 0.0
}

// The nearest fluid cell that the disc overlaps. A tie goes to the uppermost, then the leftmost.
pub fn Source.start(self, space: Space) -> (Int, Int)? {
  var nearest: (Int, Int)? = none
  @each_place(space.width(), space.height(), (x, y) => {
    if nearest is some((i, j)) and not @is_nearer(center_of(x, y), center_of(i, j)) { return }
    if space.is_fluid(x, y) and @covers(x, y) { nearest = (x, y) }
  })

  nearest
}

// The cells that a source acts on. They're marked in a rectangle whose top left is (`left`, `top`).
data Reach { left: Int, top: Int, marks: Grid<Bool> }

fn Reach.has(self, x: Int, y: Int) -> Bool {
  @marks.contains(x - @left, y - @top) and @marks.at(x - @left, y - @top)
}

// Spreads from the start across faces, through the fluid cells that the disc overlaps.
fn Source.reach(self, space: Space) -> Reach? {
  start = try @start(space)
  ((left, right), (top, bottom)) = (@span(@x, space.width()), @span(@y, space.height()))
  var reach = Reach { left, top, marks: Grid.filled(right - left, bottom - top, false) }
  var waiting: List<(Int, Int)> = [start]
  reach.marks.set(start.0 - left, start.1 - top, true)
  while waiting.pop() is some((i, j)) {
    for (x, y) in [(i, j - 1), (i, j + 1), (i - 1, j), (i + 1, j)] {
      if not reach.marks.contains(x - left, y - top) or reach.has(x, y) { continue }
      if not space.is_fluid(x, y) or not @covers(x, y) { continue }
      reach.marks.set(x - left, y - top, true)
      waiting.push((x, y))
    }
  }

  reach
}

const puffs_per_second = 2.5

// How much of its full amount the source gives at a place and time. Puffs are as wide as its
// radius.
fn Source.flicker(self, point: Vector, seconds: F64, seed: u64) -> Share {
  noise = perlin.Noise { grid_spacing: 1.0, seed, octaves: 3 }
  place = point / max(@radius, 1.0)
  lull = saturate(0.5 + 1.5 * noise.sample_3d(place.x, place.y, seconds * puffs_per_second))
  saturate(1.0 - @turbulence * lull)
}

// Raises each cell that the source reaches to its level. A cell that already has more keeps it.
pub fn Source.emit(
  self,
  space: Space,
  edit density: Grid<Amount>,
  edit heat: Grid<Amount>,
  seconds: F64,
  seed: u64,
) {
  proved require is_out_of_solids(density, space) and is_out_of_solids(heat, space)

  claim is_out_of_solids(density, space) and is_out_of_solids(heat, space)
  claim @only_tops_up(@density, old density, density) and @only_tops_up(@heat, old heat, heat)

  reach = @reach(space) else return
  @each_place(space.width(), space.height(), (x, y) => {
    invariant is_out_of_solids(density, space) and is_out_of_solids(heat, space)
    invariant @only_tops_up(@density, old density, density) and @only_tops_up(@heat, old heat, heat)

    if not reach.has(x, y) { return }
    center = center_of(x, y)
    share = saturate(@strength(center) * @flicker(center, seconds, seed))
    prove @covers(x, y) or share == 0.0
    prove if share == 0.0 {
      scaled(@density, share) == 0.0 and scaled(@heat, share) == 0.0
    }

    density.set(x, y, max(density.at(x, y), scaled(@density, share)))
    heat.set(x, y, max(heat.at(x, y), scaled(@heat, share)))
  })
}

// Brings the air to the source's velocity, if it has one, at each face of the cells it reaches.
pub fn Source.blow(self, space: Space, edit flow: Flow) {
  proved require flow.stops_at_walls(space)

  claim flow.stops_at_walls(space)

  (right, down) = @velocity else return
  reach = @reach(space) else return
  @each_place(flow.right.width, flow.right.height, (x, y) => {
    invariant flow.stops_at_walls(space)

    if not space.is_left_face_open(x, y) { return }
    if not reach.has(x - 1, y) and not reach.has(x, y) { return }
    strength = @strength(vec2(F64(x), F64(y) + 0.5))
    flow.right.set(x, y, mix(flow.right.at(x, y), right, strength))
  })

  @each_place(flow.down.width, flow.down.height, (x, y) => {
    if not space.is_top_face_open(x, y) { return }
    if not reach.has(x, y - 1) and not reach.has(x, y) { return }
    strength = @strength(vec2(F64(x) + 0.5, F64(y)))
    flow.down.set(x, y, mix(flow.down.at(x, y), down, strength))
  })
}
