// The forces on the air. Each gives a cell a boost, which is its change of velocity in one step.
import vectors { vec2 }
import ./amount { Amount }
import ./flow { Flow, Vector }
import ./grid { Grid }
import ./scene { Air }
import ./space { Space }

// Heat lifts the air, and smoke weighs it down.
pub fn add_buoyancy(
  edit flow: Flow,
  space: Space,
  density: Grid<Amount>,
  heat: Grid<Amount>,
  air: Air,
  seconds: F64,
) {
  proved require flow.stops_at_walls(space)

  claim flow.stops_at_walls(space)

  boosts = Grid.filled_by(space.width(), space.height(), (x, y) => {
    vec2(0.0, (air.weight * density.at(x, y) - air.buoyancy * heat.at(x, y)) * seconds)
  })

  accelerate(edit flow, space, boosts)
}

// One step adds at most this share of an eddy's spin. More would outrun what a step wears away, and
// a low frame rate would blow the flow up.
const max_swirl_gain = 0.5

// Nor does a step speed the air up by more than this many cells a frame. A gust that crosses its
// whole room in a step may lose nothing, so any share of its spin would compound.
const max_swirl_boost = 4.0

// The share of its spin that a step adds to a cell's air. Slow air wears little away, so it gets
// little back. More would build on itself, until the faintest stir was a gale.
inline fn swirl_gain(flow: Flow, x: Int, y: Int, swirl: Amount, seconds: F64) -> F64 {
  [left, right, top, bottom] = flow.speeds_around(x, y)
  cells_moved = vec2(left + right, top + bottom) * (0.5 * seconds)
  min(min(swirl * seconds, max_swirl_gain), cells_moved.length_squared() / 4.0)
}

// Vorticity confinement. Interpolation wears eddies down, so this spins each one back up, by
// pushing the air around the place where it turns fastest.
pub fn add_swirl(edit flow: Flow, space: Space, swirl: Amount, seconds: F64) {
  proved require flow.stops_at_walls(space)

  claim flow.stops_at_walls(space)

  (width, height) = (space.width(), space.height())

  // How fast the air turns clockwise at each corner. A wall's corners count as still.
  spins = Grid.filled_by(width + 1, height + 1, (x, y) => {
    is_clear = space.is_fluid(x - 1, y - 1)
      and space.is_fluid(x, y - 1)
      and space.is_fluid(x - 1, y)
      and space.is_fluid(x, y)
    if not is_clear { return 0.0 }
    (flow.down.at(x, y) - flow.down.at(x - 1, y)) - (flow.right.at(x, y) - flow.right.at(x, y - 1))
  })

  boosts = Grid.filled_by(width, height, (x, y) => {
    (a, b) = (spins.at(x, y), spins.at(x + 1, y))
    (c, d) = (spins.at(x, y + 1), spins.at(x + 1, y + 1))
    inward = vec2(b.abs() + d.abs() - a.abs() - c.abs(), c.abs() + d.abs() - a.abs() - b.abs())
    if inward.length() == 0.0 { return Vector.zero() }
    gain = swirl_gain(flow, x, y, swirl, seconds)
    (wanted, most) = ((a + b + c + d) / 4.0 * gain, max_swirl_boost / seconds)
    vec2(inward.y, -inward.x) / inward.length() * min(max(wanted, -most), most)
  })

  accelerate(edit flow, space, boosts)
}

// Each open face speeds up by the mean of the boosts on its two sides. The air outside gets none.
fn accelerate(edit flow: Flow, space: Space, boosts: Grid<Vector>) {
  proved require flow.stops_at_walls(space)

  claim flow.stops_at_walls(space)

  for y in 0..space.height() {
    for x in 0..space.width() {
      half = boosts.at(x, y) * 0.5
      for side in 0..=1 {
        // Without this, the proof needs the longer search.
        invariant flow.stops_at_walls(space)

        if space.is_left_face_open(x + side, y) { grid.add(edit flow.right, x + side, y, half.x) }
        if space.is_top_face_open(x, y + side) { grid.add(edit flow.down, x, y + side, half.y) }
      }
    }
  }
}
