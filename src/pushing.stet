// How moving obstacles push the air.
import ./flow { Flow, Vector }
import ./grid { Grid }
import ./space { Room, Side }

// Gives each face between a room and a moving obstacle its speed. `velocities` has the obstacle's
// for each solid cell, and 0 for each fluid one.
pub fn push_air(edit flow: Flow, room: Room, velocities: Grid<Vector>) {
  pushes = pushes_on(room, velocities)

  // Air can't be squeezed, so as much has to leave a sealed room as enters it.
  excess = if room.is_sealed { average(pushes.map(push => push.inward)) } else { 0.0 }
  for Push { x, y, side, inward } in pushes {
    match side {
      :left => flow.right.set(x, y, inward - excess)
      :right => flow.right.set(x + 1, y, excess - inward)
      :top => flow.down.set(x, y, inward - excess)
      :bottom => flow.down.set(x, y + 1, excess - inward)
    }
  }
}

// One side of a fluid cell, and the speed at which an obstacle there comes toward the cell.
data Push { x: Int, y: Int, side: Side, inward: F64 }

// Leaves out the faces whose speed is 0.
fn pushes_on(room: Room, velocities: Grid<Vector>) -> List<Push> {
  var pushes = List<Push>()
  for (i, j) in room.cells {
    (x, y) = (Int(i), Int(j))
    for side in Side.all {
      inward = inward_speed(velocities, x, y, side)
      if inward != 0.0 { pushes.push(Push { x, y, side, inward }) }
    }
  }

  pushes
}

fn inward_speed(velocities: Grid<Vector>, x: Int, y: Int, side: Side) -> F64 {
  match side {
    :left => velocity_at(velocities, x - 1, y).x
    :right => -velocity_at(velocities, x + 1, y).x
    :top => velocity_at(velocities, x, y - 1).y
    :bottom => -velocity_at(velocities, x, y + 1).y
  }
}

// What's off the grid pushes nothing.
fn velocity_at(velocities: Grid<Vector>, x: Int, y: Int) -> Vector {
  if velocities.contains(x, y) { velocities.at(x, y) } else { Vector.zero() }
}

// Rounding can't take it out of the speeds' range, so a lone piston pushes exactly nothing.
fn average(speeds: [F64]) -> F64 {
  (some(least), some(most)) = (speeds.min(), speeds.max()) else return 0.0
  min(max(speeds.sum() / F64(speeds.size), least), most)
}
