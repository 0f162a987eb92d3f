// How moving obstacles push the air.
import ./flow { Flow, Vector }
import ./grid { Grid }
import ./space { Room, Side, Space }

// Whether the air's speed is 0 at each wall, unless that's a face between a fluid cell and a cell
// of the grid that moves along the face's axis.
pub spec fn stops_at_still_walls(flow: Flow, space: Space, velocities: Grid<Vector>) -> Bool {
  flow.fits(space)
    and every y in 0..flow.right.height {
      every x in 0..flow.right.width {
        space.is_left_face_open(x, y)
          or flow.right.at(x, y) == 0.0
          or (space.is_fluid(x, y) and velocity_at(velocities, x - 1, y).x != 0.0)
          or (space.is_fluid(x - 1, y)
            and x < space.width()
            and velocity_at(velocities, x, y).x != 0.0)
      }
    }
    and every y in 0..flow.down.height {
      every x in 0..flow.down.width {
        space.is_top_face_open(x, y)
          or flow.down.at(x, y) == 0.0
          or (space.is_fluid(x, y) and velocity_at(velocities, x, y - 1).y != 0.0)
          or (space.is_fluid(x, y - 1)
            and y < space.height()
            and velocity_at(velocities, x, y).y != 0.0)
      }
    }
}

// Gives each face between a room and a moving obstacle its speed. `velocities` has the obstacle's
// for each solid cell, and 0 for each fluid one.
pub fn push_air(edit flow: Flow, space: Space, room: Room, velocities: Grid<Vector>) {
  require velocities.width == space.width(), velocities.height == space.height()
  require room.cells.all(((x, y)) => space.is_fluid(x, y))
  proved require stops_at_still_walls(flow, space, velocities)

  claim stops_at_still_walls(flow, space, velocities)

  pushes = pushes_on(room, velocities)

  // Air can't be squeezed, so as much has to leave a sealed room as enters it.
  excess = if room.is_sealed { average(pushes.map(push => push.inward)) } else { 0.0 }
  for Push { x, y, side, inward } in pushes {
    match side {
      :left => flow.right.set(x, y, inward - excess)
      :right => flow.right.set(x + 1, y, excess - inward)
      :top => flow.down.set(x, y, inward - excess)
      :bottom => flow.down.set(x, y + 1, excess - inward)
    }
  }
}

// One side of a fluid cell, and the speed at which an obstacle there comes toward the cell.
data Push { x: Int, y: Int, side: Side, inward: F64 }

// Leaves out the faces whose speed is 0.
fn pushes_on(room: Room, velocities: Grid<Vector>) -> List<Push> {
  claim every push in result {
    room.cells.any(((x, y)) => push.x == x and push.y == y)
      and inward_speed(velocities, push.x, push.y, push.side) != 0.0
  }

  var pushes = List<Push>()
  for (i, j) in room.cells {
    (x, y) = (Int(i), Int(j))
    for side in Side.all {
      inward = inward_speed(velocities, x, y, side)
      if inward != 0.0 { pushes.push(Push { x, y, side, inward }) }
    }
  }

  pushes
}

fn inward_speed(velocities: Grid<Vector>, x: Int, y: Int, side: Side) -> F64 {
  match side {
    :left => velocity_at(velocities, x - 1, y).x
    :right => -velocity_at(velocities, x + 1, y).x
    :top => velocity_at(velocities, x, y - 1).y
    :bottom => -velocity_at(velocities, x, y + 1).y
  }
}

// What's off the grid pushes nothing.
fn velocity_at(velocities: Grid<Vector>, x: Int, y: Int) -> Vector {
  if velocities.contains(x, y) { velocities.at(x, y) } else { Vector.zero() }
}

// Rounding can't take it out of the speeds' range, so a lone piston pushes exactly nothing.
fn average(speeds: [F64]) -> F64 {
  (some(least), some(most)) = (speeds.min(), speeds.max()) else return 0.0
  min(max(speeds.sum() / F64(speeds.size), least), most)
}

// The step relies on this for its projection, without naming it.
pub proof fn projecting_keeps_walls_still(
  before: Flow,
  after: Flow,
  space: Space,
  velocities: Grid<Vector>,
) {
  require stops_at_still_walls(before, space, velocities), after.agrees_at_walls(before, space)

  about stops_at_still_walls(before, space, velocities), after.agrees_at_walls(before, space)
  claim stops_at_still_walls(after, space, velocities)
}
