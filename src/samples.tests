// Random spaces and flows, for the tests of several modules.
import random
import ./flow { Flow }
import ./space { Side, Space }

pub type Small = Int where 1 <= it <= 12
pub type Percent = Int where 0 <= it <= 100

pub data Maze {
  width: Small,
  height: Small,
  open_sides: List<Side>,
  percent_solid: Percent,
  seed: u64,
}

pub fn Maze.space(self) -> Space {
  var space = Space.empty(@width, @height, @open_sides), rng = random.new(@seed)
  for edit is_solid in space.solid.values { is_solid = rng.below(100) < @percent_solid }
  space
}

// A flow with no pattern, and with speeds up to `top_speed`.
pub fn gusts(space: Space, top_speed: F64) -> Flow {
  Flow.filled_by(
    space,
    point => top_speed * (point.x * 12.9 + point.y * point.x * 7.3 + point.y).sin(),
    point => top_speed * (point.y * 31.7 + point.y * point.x * 3.1 + point.x).cos(),
  )
}
