// Sample spaces, flows and sources, for the tests of several modules.
import random
import ./amount { Amount }
import ./flow { Flow, Vector }
import ./grid { Grid }
import ./source { Source, SourceKey }
import ./space { Side, Space }

pub type Small = Int where 1 <= it <= 12
pub type Percent = Int where 0 <= it <= 100

pub data Maze {
  width: Small,
  height: Small,
  open_sides: List<Side>,
  percent_solid: Percent,
  seed: u64,
}

pub fn Maze.space(self) -> Space {
  var space = Space.empty(@width, @height, @open_sides), rng = random.new(@seed)
  for edit is_solid in space.solid.values { is_solid = rng.below(100) < @percent_solid }
  space
}

pub fn Maze.mask(self) -> List<Text> {
  space = @space()
  List.filled_by(@height, y => {
    List.filled_by(@width, x => if space.is_fluid(x, y) { "." } else { "#" }).join("")
  })
}

// The cells that can be reached from one of them, by crossing faces.
pub fn room_around(space: Space, x: Int, y: Int) -> Set<(Int, Int)> {
  var room = Set<(Int, Int)>(), waiting: List<(Int, Int)> = [(x, y)]
  while waiting.pop() is some((i, j)) {
    if room.has((i, j)) or not space.is_fluid(i, j) { continue }
    room.add((i, j))
    waiting.extend([(i - 1, j), (i + 1, j), (i, j - 1), (i, j + 1)])
  }

  room
}

pub fn rooms_of(space: Space) -> List<Set<(Int, Int)>> {
  space.rooms().map(room => room_around(space, room.cells[0].0, room.cells[0].1))
}

// It's counted in a unit, so that it can be more than the largest float.
pub fn total_in(room: Set<(Int, Int)>, amounts: Grid<Amount>, unit: F64) -> F64 {
  room.keys().sum(((x, y)) => amounts.at(x, y) / unit)
}

// A flow with no pattern, and with speeds up to `top_speed`.
pub fn gusts(space: Space, top_speed: F64) -> Flow {
  Flow.filled_by(
    space,
    point => top_speed * (point.x * 12.9 + point.y * point.x * 7.3 + point.y).sin(),
    point => top_speed * (point.y * 31.7 + point.y * point.x * 3.1 + point.x).cos(),
  )
}

// The flow that's `inside` on each face of the room's cells, and `outside` on the other faces.
pub fn spliced(room: Set<(Int, Int)>, inside: Flow, outside: Flow) -> Flow {
  var flow = copy outside
  for (x, y) in room {
    for side in 0..=1 {
      flow.right.set(x + side, y, inside.right.at(x + side, y))
      flow.down.set(x, y + side, inside.down.at(x, y + side))
    }
  }

  flow
}

pub const steady = Source { x: 8.0, y: 8.0, radius: 4.0, density: 2.0, heat: 3.0, turbulence: 0.0 }

// A source that's at `from` in frame 1, and at `to` in frame 2.
pub fn thrown(source: Source, from: Vector, to: Vector) -> Source {
  Source { ..source, x: from.x, y: from.y, keys: [SourceKey { frame: 2, x: to.x, y: to.y }] }
}
