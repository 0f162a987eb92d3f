// Semi-Lagrangian advection: each place takes the value from where its air was one step ago.
import math
import vectors { vec2 }
import ./amount { Amount, Share, saturate, scaled }
import ./flow { Flow, Vector }
import ./grid { Extent, Grid }
import ./sampling { Place, amount_at, down_at, right_at }
import ./space { Room, Space }
import ./walls {
  Cells, is_at_most, is_nowhere_more, is_out_of_solids, is_walled_off, no_peak_rises,
}

// Where some air came from. `inside_share` is how much of it was on the grid. The rest came in by
// an open side, and is clean, cold and still.
data Origin { place: Place, inside_share: Share }

// Follows the flow backward, at the speed that it has halfway along. A wall stops the way to that
// point too, or the trace would take its speed from the wind on the other side.
fn trace_back(space: Space, flow: Flow, from: Vector, seconds: F64) -> Origin {
  // Whatever the velocity, even infinite or NaN, the trace ends in a cell of the grid.
  claim 0 <= result.place.x <= space.width() - 1 and 0 <= result.place.y <= space.height() - 1
  claim every room: Cells {
    if is_walled_off(room, space) and room.has(cell_at(space, from)) { result.place.is_in(room) }
  }

  // This can't reach another room. `from` is the middle of a fluid cell or of an open face, so it
  // takes speeds only from that cell's faces, or from those of the two cells that the face joins.
  velocity = flow.velocity_through_walls(from)
  halfway = place_toward(space, from, from - velocity * (0.5 * seconds))
  to = from - vec2(right_at(space, flow, halfway), down_at(space, flow, halfway)) * seconds
  place = place_toward(space, from, to)
  (x, y) = (place.x, place.y)

  var beyond = 0.0
  if x == 0 and space.is_open(:left) { beyond = max(beyond, min(from.x, 0.5) - to.x) }
  if y == 0 and space.is_open(:top) { beyond = max(beyond, min(from.y, 0.5) - to.y) }
  if x == space.width() - 1 and space.is_open(:right) {
    beyond = max(beyond, to.x - max(from.x, F64(x) + 0.5))
  }

  if y == space.height() - 1 and space.is_open(:bottom) {
    beyond = max(beyond, to.y - max(from.y, F64(y) + 0.5))
  }

  Origin { place, inside_share: saturate(1.0 - beyond) }
}

// As near to a point as the walls and the grid's sides allow.
fn place_toward(space: Space, from: Vector, to: Vector) -> Place {
  claim space.solid.contains(result.x, result.y)
  claim every room: Cells {
    if is_walled_off(room, space) and room.has(cell_at(space, from)) { result.is_in(room) }
  }

  (x, y) = walk(space, cell_at(space, from), cell_at(space, to))
  Place { x, y, point: vec2(F64(x) + saturate(to.x - F64(x)), F64(y) + saturate(to.y - F64(y))) }
}

inline fn cell_at(space: Space, point: Vector) -> (Int, Int) {
  (point.x.to_int_clamped(0, space.width() - 1), point.y.to_int_clamped(0, space.height() - 1))
}

// Goes from one cell toward another, crossing one face at a time, so that even a fast wind can't
// carry anything through a thin wall. When a solid stops one axis, it slides along the other.
fn walk(space: Space, from: (Int, Int), to: (Int, Int)) -> (Int, Int) {
  require space.solid.contains(from.0, from.1), space.solid.contains(to.0, to.1)

  claim space.solid.contains(result.0, result.1)
  claim if space.is_fluid(from.0, from.1) { space.is_fluid(result.0, result.1) }
  claim every room: Cells {
    if is_walled_off(room, space) and room.has(from) { room.has(result) }
  }

  var x = from.0, y = from.1, goal_x = to.0, goal_y = to.1
  (width, height) = ((goal_x - x).abs(), (goal_y - y).abs())
  while x != goal_x or y != goal_y {
    is_behind_across = (goal_x - x).abs() * height >= (goal_y - y).abs() * width
    if x != goal_x and is_behind_across {
      next = x + (goal_x - x).sign()
      if space.is_fluid(next, y) { x = next } else { goal_x = x }
    } else {
      next = y + (goal_y - y).sign()
      if space.is_fluid(x, next) { y = next } else { goal_y = y }
    }
  }

  (x, y)
}

// Returns the smoke or heat after the flow has carried it for a time. Solids hold none.
pub fn carry(
  space: Space,
  rooms: [Room],
  flow: Flow,
  amounts: Grid<Amount>,
  seconds: F64,
) -> Grid<Amount> {
  require amounts.width == space.width(), amounts.height == space.height()

  claim is_out_of_solids(result, space)

  // No flow takes smoke through a wall: a room gets no thicker than its own thickest cell.
  claim no_peak_rises(space, amounts, result)

  // Cells copy from one another, so a room can come out with more than it had. It's thinned evenly.
  var carried = copy_along(space, flow, amounts, seconds)
  for room in rooms {
    share = share_to_keep(room, amounts, carried)
    if share < 1.0 { thin(edit carried, room, share) }
  }

  carried
}

// A room has fewer than 2^32 cells, so in this unit, the total of the largest amounts is finite.
const huge_unit = 4_294_967_296.0

// How much of what a room has now would bring its total back down to what it was.
fn share_to_keep(room: Room, before: Grid<Amount>, after: Grid<Amount>) -> Share {
  var had = total(room, before, 1.0), has = total(room, after, 1.0)
  if not has.is_finite() {
    had = total(room, before, huge_unit)
    has = total(room, after, huge_unit)
  }

  if has > had { saturate(had / has) } else { 1.0 }
}

inline fn total(room: Room, amounts: Grid<Amount>, unit: F64) -> F64 {
  math.sum_of(room.cells, ((x, y)) => amounts.at(x, y) / unit)
}

fn thin(edit amounts: Grid<Amount>, room: Room, share: Share) {
  claim is_nowhere_more(amounts, old amounts)

  for (x, y) in room.cells { amounts.set(x, y, scaled(amounts.at(x, y), share)) }
}

// Gives each fluid cell the amount from where its air was.
fn copy_along(space: Space, flow: Flow, amounts: Grid<Amount>, seconds: F64) -> Grid<Amount> {
  require amounts.width == space.width(), amounts.height == space.height()

  claim is_out_of_solids(result, space)
  claim no_peak_rises(space, amounts, result)

  carried = Grid.filled_by<Amount>(space.width(), space.height(), (x, y) => {
    if space.is_fluid(x, y) { arriving(space, flow, amounts, x, y, seconds) } else { 0.0 }
  })

  // Without these steps, the search finds the proof only some of the time.
  prove every room: Cells, most: Amount {
    if is_walled_off(room, space) and is_at_most(amounts, room, most) {
      every (x, y) in room { carried.at(x, y) <= most }
    }
  } by {
    // Each cell of the room is fluid, so it has what arrives there, which comes from the room.
    prove every (x, y) in room { carried.at(x, y) <= most } by {
      prove space.is_fluid(x, y) and room.has((x, y))
      prove carried.at(x, y) == arriving(space, flow, amounts, x, y, seconds)
      prove arriving(space, flow, amounts, x, y, seconds) <= most
    }
  }

  carried
}

// What the flow brings to a fluid cell.
fn arriving(
  space: Space,
  flow: Flow,
  amounts: Grid<Amount>,
  x: Int,
  y: Int,
  seconds: F64,
) -> Amount {
  require amounts.width == space.width(), amounts.height == space.height()
  require space.is_fluid(x, y)

  claim every room: Cells, most: Amount {
    if is_walled_off(room, space) and is_at_most(amounts, room, most) and room.has((x, y)) {
      result <= most
    }
  }

  center = vec2(F64(x) + 0.5, F64(y) + 0.5)
  proof center_is_in_cell(x, space.width())
  proof center_is_in_cell(y, space.height())
  origin = trace_back(space, flow, center, seconds)
  scaled(amount_at(space, amounts, origin.place), origin.inside_share)
}

proof fn center_is_in_cell(cell: Int, size: Extent) {
  require 0 <= cell < size

  claim (F64(cell) + 0.5).to_int_clamped(0, size - 1) == cell
}

// Returns the flow after it has carried itself for a time.
pub fn carry_flow(space: Space, flow: Flow, seconds: F64) -> Flow {
  claim result.stops_at_walls(space)

  Flow.filled_by(
    space,
    face => {
      origin = trace_back(space, flow, face, seconds)
      right_at(space, flow, origin.place) * origin.inside_share
    },
    face => {
      origin = trace_back(space, flow, face, seconds)
      down_at(space, flow, origin.place) * origin.inside_share
    },
  )
}
