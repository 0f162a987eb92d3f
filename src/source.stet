// Sources, which put smoke and heat into the air.
import json { Json }
import vectors { vec2 }
import extra/perlin
import ./amount { Amount, Share, saturate, scaled }
import ./flow { Flow, Vector }
import ./grid { Extent, Grid, mix }
import ./keys { Frame, KeyFrame, Keyed, are_in_order, leg_at, value_of }
import ./line { Line }
import ./numbers { Finite, Positive }
import ./space { Space }
import ./walls { Cells, is_out_of_solids, is_walled_off }

// A disc that's strongest in its inner half, and fades toward its rim.
pub data Source is Json {
  x: Finite,
  y: Finite,
  radius: Positive,
  density: Amount = 1.0,
  heat: Amount = 1.0,
  velocity: (Finite, Finite)? = none,
  turbulence: Share = 0.7,
  first_frame: Frame = 1,
  last_frame: Frame? = none,
  keys: List<SourceKey> = [],
}
  where first_frame <= (last_frame else first_frame), "last_frame can't be before first_frame",
    are_in_order(keys), "each key's frame must be after the one before it",
    velocity is not none or keys.all(key => key.velocity is none),
    "a key can't name velocity unless the source has its own"

pub data SourceKey {
  frame: KeyFrame,
  x: Finite? = none,
  y: Finite? = none,
  radius: Positive? = none,
  density: Amount? = none,
  heat: Amount? = none,
  velocity: (Finite, Finite)? = none,
}

SourceKey is Json { null_is_none = false }

SourceKey is Keyed {
  fn when(self) -> KeyFrame { @frame }
}

pub fn Source.is_on(self, frame: Frame) -> Bool {
  @first_frame <= frame <= (@last_frame else frame)
}

// What a source draws in one frame: its disc, along the line from its old center to its new one.
pub data Stroke {
  line: Line,
  radius: Positive,
  widest: Positive,  // the greatest radius that the source has in any frame
  density: Amount,
  heat: Amount,
  velocity: (Finite, Finite)?,
  turbulence: Share,
}

fn Source.keyed(self, frame: Frame, own: F64, named: fn(SourceKey) -> F64?) -> F64 {
  value_of(leg_at(@keys, frame, own, named))
}

fn Source.center(self, frame: Frame) -> Vector {
  vec2(@keyed(frame, @x, key => key.x), @keyed(frame, @y, key => key.y))
}

pub fn Source.stroke(self, frame: Frame) -> Stroke {
  // With no keys, it's the source's own disc.
  claim if @keys.is_empty() {
    result.line == Line { from: vec2(@x, @y), to: vec2(@x, @y) }
      and (result.radius, result.density, result.heat) == (@radius, @density, @heat)
      and result.velocity == @velocity
  }

  since = if frame > 1 and @is_on(frame - 1) { frame - 1 } else { frame }
  Stroke {
    line: Line { from: @center(since), to: @center(frame) },
    radius: @keyed(frame, @radius, key => key.radius),
    widest: max(@radius, @keys.filter_map(key => key.radius).max() else @radius),
    density: @keyed(frame, @density, key => key.density),
    heat: @keyed(frame, @heat, key => key.heat),
    velocity: @velocity.map(((right, down)) => {
      (@keyed(frame, right, key => key.velocity?.0), @keyed(frame, down, key => key.velocity?.1))
    }),
    turbulence: @turbulence,
  }
}

// The greatest that the disc gives a cell or a face, anywhere along the line. It goes by the
// nearest part of a cell, so a source that's smaller than a cell still fills one.
inline fn Stroke.strength(self, point: Vector) -> Share {
  gap = (point - @line.nearest_to_square(point)).map(offset => max(offset.abs() - 0.5, 0.0))
  saturate(2.0 - 2.0 * gap.length() / @radius)
}

fn center_of(x: Int, y: Int) -> Vector { vec2(F64(x) + 0.5, F64(y) + 0.5) }

// Whether the stroke overlaps a cell, even if there's a wall in between.
pub fn Stroke.covers(self, x: Int, y: Int) -> Bool { @strength(center_of(x, y)) > 0.0 }

pub spec fn Stroke.starts_in(self, space: Space, room: Cells) -> Bool {
  @start(space) is some(cell) and room.has(cell)
}

// Whether a cell is in the stroke, and no wall shuts it off from the source's start.
pub spec fn Stroke.may_fill(self, space: Space, x: Int, y: Int) -> Bool {
  space.is_fluid(x, y) and @covers(x, y) and every room: Cells {
    if is_walled_off(room, space) and room.has((x, y)) { @starts_in(space, room) }
  }
}

// Whether each cell that has more than before is one that the source may fill, and has at most
// `level`.
pub spec fn Stroke.only_tops_up(
  self,
  space: Space,
  level: Amount,
  before: Grid<Amount>,
  after: Grid<Amount>,
) -> Bool {
  after.width == before.width and after.height == before.height and every y in 0..after.height {
    every x in 0..after.width {
      after.at(x, y) <= before.at(x, y) or (@may_fill(space, x, y) and after.at(x, y) <= level)
    }
  }
}

// Whether the air is as it was at each face of every room but the one that the source starts in.
spec fn Stroke.only_blows_own_room(self, space: Space, before: Flow, after: Flow) -> Bool {
  before.fits(space) and after.fits(space) and every room: Cells {
    if is_walled_off(room, space) and not @starts_in(space, room) {
      every (x, y) in room {
        identical(after.speeds_around(x, y), before.speeds_around(x, y))
      }
    }
  }
}

// The range of places that the stroke might overlap, along one axis.
fn Stroke.span(self, from: F64, to: F64, size: Extent) -> (Int, Int) {
  margin = @radius + 2.0
  (low, high) = (min(from, to) - margin, max(from, to) + margin)
  (low.to_int_clamped(0, size), high.to_int_clamped(0, size))
}

fn Stroke.spans(self, width: Extent, height: Extent) -> ((Int, Int), (Int, Int)) {
  (@span(@line.from.x, @line.to.x, width), @span(@line.from.y, @line.to.y, height))
}

// Passes each place in the grid that the stroke might overlap, row by row from the top left.
fn Stroke.each_place(self, width: Extent, height: Extent, visit: fn(Int, Int)) {
  ((left, right), (top, bottom)) = @spans(width, height)
  for y in top..bottom {
    for x in left..right { visit(x, y) }
  }
}

// Whether `point` is nearer to the new center than `other` is. It asks which side of their midpoint
// that's on, since from far off the grid, the two distances would round to the same number.
fn Stroke.is_nearer(self, point: Vector, other: Vector) -> Bool {
  (point - other).dot(@line.to - (point + other) * 0.5) > 0.0
}

// The nearest fluid cell that the stroke overlaps. A tie goes to the uppermost, then the leftmost.
fn Stroke.start(self, space: Space) -> (Int, Int)? {
  claim never panics
  claim terminates
  claim if result is some((x, y)) { space.is_fluid(x, y) and @covers(x, y) }

  var nearest: (Int, Int)? = none
  @each_place(space.width(), space.height(), (x, y) => {
    if nearest is some((i, j)) and not @is_nearer(center_of(x, y), center_of(i, j)) { return }
    if space.is_fluid(x, y) and @covers(x, y) { nearest = (x, y) }
  })

  nearest
}

// The cells that a source acts on. They're marked in a rectangle whose top left is (`left`, `top`).
data Reach { left: Size, top: Size, marks: Grid<Bool> }

fn Reach.has(self, x: Int, y: Int) -> Bool {
  @left <= x < @left + @marks.width
    and @top <= y < @top + @marks.height
    and @marks.at(x - @left, y - @top)
}

fn Reach.add(edit self, x: Int, y: Int) {
  claim every i: Int, j: Int { @has(i, j) == ((old self).has(i, j) or (i == x and j == y)) }

  @marks.set(x - @left, y - @top, true)
}

// Spreads from the start across faces, through the fluid cells that the stroke overlaps.
fn Stroke.reach(self, space: Space) -> Reach? {
  claim if result is some(found) {
    every x: Int, y: Int {
      if found.has(x, y) { @may_fill(space, x, y) }
    }
  }

  start = try @start(space)
  ((left, right), (top, bottom)) = @spans(space.width(), space.height())
  var reach = Reach { left, top, marks: Grid.filled(right - left, bottom - top, false) }
  var waiting: List<(Int, Int)> = [start]
  reach.add(start.0, start.1)
  while waiting.pop() is some((i, j)) {
    invariant every (x, y) in waiting { @may_fill(space, x, y) }
    invariant every x: Int, y: Int {
      if reach.has(x, y) { @may_fill(space, x, y) }
    }

    for (x, y) in [(i, j - 1), (i, j + 1), (i - 1, j), (i + 1, j)] {
      if not reach.marks.contains(x - left, y - top) or reach.has(x, y) { continue }
      if not space.is_fluid(x, y) or not @covers(x, y) { continue }
      prove @may_fill(space, x, y)
      reach.add(x, y)
      waiting.push((x, y))
    }
  }

  reach
}

const puffs_per_second = 2.5

// How much of its full amount the source gives at a place and time. Puffs are as wide as its
// radius.
fn Stroke.flicker(self, point: Vector, seconds: F64, seed: u64) -> Share {
  noise = perlin.Noise { grid_spacing: 1.0, seed, octaves: 3 }

  // Puffs grow and shrink about the center, which keeps the place in the noise that it has when the
  // source is widest. Otherwise, a new radius would sweep them past a source that's far out.
  (width, widest) = (max(@radius, 1.0), max(@widest, 1.0))
  place = point / width + (@line.to / widest - @line.to / width)
  lull = saturate(0.5 + 1.5 * noise.sample_3d(place.x, place.y, seconds * puffs_per_second))
  saturate(1.0 - @turbulence * lull)
}

// Raises each cell that the source reaches to its level. A cell that already has more keeps it.
pub fn Stroke.emit(
  self,
  space: Space,
  edit density: Grid<Amount>,
  edit heat: Grid<Amount>,
  seconds: F64,
  seed: u64,
) {
  proved require is_out_of_solids(density, space) and is_out_of_solids(heat, space)

  claim is_out_of_solids(density, space) and is_out_of_solids(heat, space)
  claim @only_tops_up(space, @density, old density, density)
    and @only_tops_up(space, @heat, old heat, heat)

  reach = @reach(space) else return
  @each_place(space.width(), space.height(), (x, y) => {
    invariant @only_tops_up(space, @density, old density, density)
      and @only_tops_up(space, @heat, old heat, heat)

    if not reach.has(x, y) { return }
    center = center_of(x, y)
    share = saturate(@strength(center) * @flicker(center, seconds, seed))
    density.set(x, y, max(density.at(x, y), scaled(@density, share)))
    heat.set(x, y, max(heat.at(x, y), scaled(@heat, share)))
  })
}

// Brings the air to the source's velocity, if it has one, at each face of the cells it reaches.
pub fn Stroke.blow(self, space: Space, edit flow: Flow) {
  proved require flow.stops_at_walls(space)

  claim flow.stops_at_walls(space)
  claim @only_blows_own_room(space, old flow, flow)

  (right, down) = @velocity else return
  reach = @reach(space) else return
  @each_place(flow.right.width, flow.right.height, (x, y) => {
    invariant flow.stops_at_walls(space)
    invariant @only_blows_own_room(space, old flow, flow)

    if not space.is_left_face_open(x, y) { return }
    if not reach.has(x - 1, y) and not reach.has(x, y) { return }
    strength = @strength(vec2(F64(x), F64(y) + 0.5))
    flow.right.set(x, y, mix(flow.right.at(x, y), right, strength))
  })

  @each_place(flow.down.width, flow.down.height, (x, y) => {
    invariant flow.stops_at_walls(space)
    invariant @only_blows_own_room(space, old flow, flow)

    if not space.is_top_face_open(x, y) { return }
    if not reach.has(x, y - 1) and not reach.has(x, y) { return }
    strength = @strength(vec2(F64(x) + 0.5, F64(y)))
    flow.down.set(x, y, mix(flow.down.at(x, y), down, strength))
  })
}
