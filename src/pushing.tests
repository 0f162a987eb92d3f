import random
import vectors { vec2 }
import ./projection { Quality }
import ./samples { Maze, gusts, room_around }
import ./space { Space }

fn pushed(take flow: Flow, space: Space, velocities: Grid<Vector>) -> Flow {
  for room in space.rooms() { push_air(edit flow, space, room, velocities) }
  flow
}

// Each solid cell has its own velocity, which is often 0 along an axis.
fn velocities_in(maze: Maze) -> Grid<Vector> {
  var velocities = Grid.filled(maze.width, maze.height, vec2(0.0, 0.0))
  var rng = random.new(maze.seed +% 1)
  for at, is_solid in maze.space().solid.values {
    if is_solid {
      velocities.values[at] = vec2(F64(rng.below(4) - 1), F64(rng.below(4) - 2))
    }
  }

  velocities
}

// A slow model of the face between a cell and the one that's `across` and `down` from it.
fn own_speed(
  space: Space,
  velocities: Grid<Vector>,
  x: Int,
  y: Int,
  across: Int,
  down: Int,
) -> F64 {
  (i, j) = (x + across, y + down)
  if not space.solid.contains(i, j) or space.is_fluid(i, j) { return 0.0 }
  if across != 0 { velocities.at(i, j).x } else { velocities.at(i, j).y }
}

const around = [(-1, 0), (1, 0), (0, -1), (0, 1)]

test "a face has its obstacle's speed, less the average if its room is sealed" (maze: Maze) {
  (space, velocities) = (maze.space(), velocities_in(maze))
  var wanted = gusts(space, 5.0)
  found = pushed(wanted, space, velocities)
  for room in space.rooms() {
    var faces = List<(Int, Int, Int, Int, F64)>()
    for (x, y) in room_around(space, room.cells[0].0, room.cells[0].1) {
      for (across, down) in around {
        speed = own_speed(space, velocities, x, y, across, down)
        if speed != 0.0 { faces.push((x, y, across, down, speed)) }
      }
    }

    outward = faces.sum(((_, _, across, down, speed)) => F64(across + down) * speed)
    for (x, y, across, down, speed) in faces {
      excess = if room.is_sealed { F64(across + down) * outward / F64(faces.size) } else { 0.0 }
      edit speeds = if across != 0 { wanted.right } else { wanted.down }
      speeds.set(x + max(across, 0), y + max(down, 0), speed - excess)
    }
  }

  expect found == wanted
}

test "no pushing makes a frame fail, and the solver leaves the pushed faces alone" (maze: Maze) {
  (space, velocities) = (maze.space(), velocities_in(maze))
  var flow = pushed(gusts(space, 5.0), space, velocities)
  report = projection.project(edit flow, space, space.rooms(), Quality { tolerance: 1e-8 })
  expect report.is_converged
  expect flow == pushed(flow, space, velocities)
}

test "a lone piston pushes exactly nothing" {
  height = each(1..=12)
  var space = Space.empty(3, height, [])
  space.solid = Grid.filled_by(3, height, (x, _) => x == 1)
  velocities = Grid.filled_by(3, height, (x, _) => vec2(if x == 1 { 0.1 } else { 0.0 }, 0.0))
  expect pushed(Flow.still(space), space, velocities) == Flow.still(space)
}
