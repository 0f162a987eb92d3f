// Nothing gets through a wall that stands still, so what goes on in one room never changes another.
import ../obstacle { Obstacle }
import ../projection { Quality }
import ../samples { Maze, room_around, rooms_of, spliced }
import ../scene { Air, Scene }
import ../simulation { Simulation }
import ../source { Source }
import ./helpers {
  finished, is_outside_jar, jar_with, jet_in, maze_with, scene_of, slanted_mask, solid,
}

test "nothing passes a slanted wall that's one cell thick" {
  jet = Source { x: 3.0, y: 13.0, radius: 2.0, velocity: (each(30.0, 3000.0), -300.0) }
  air = Air { spread: each(0.0, 24.0) }
  wall = solid(slanted_mask(16))
  simulation =
    finished(Scene { ..scene_of(jet, air), height: 16, obstacles: [wall], open_sides: [:left] })
  expect simulation.density.at(3, 13) > 0.0
  for y in 0..16 {
    for x in y..16 {
      expect simulation.density.at(x, y) == 0.0 and simulation.heat.at(x, y) == 0.0
      expect simulation.flow.right.at(x, y) == 0.0 and simulation.flow.down.at(x, y) == 0.0
    }
  }
}

test "a sealed jar keeps the smoke of a source whose disc stops at its floor" {
  jet = Source { x: 8.0, y: 10.0, radius: 3.0, velocity: (0.0, each(-3000.0, 0.0, 3000.0)) }
  simulation = finished(jar_with(jet))
  expect simulation.density.at(8, 11) > 0.0
  for y in 0..24 {
    for x in 0..16 {
      if not is_outside_jar(x, y) { continue }
      expect simulation.density.at(x, y) == 0.0 and simulation.heat.at(x, y) == 0.0
    }
  }
}

test "a fire under a sealed jar leaves the air in it still" {
  // The solver used to leave a breath in this jar, which swirl spun up to 20 cells a second.
  var scene = jar_with(Source { x: 8.0, y: 19.0, radius: 3.0 })
  scene.obstacles[0] = Obstacle { ..scene.obstacles[0], x: 2, y: 2 }
  flow = finished(scene).flow
  for y in 3..=10 {
    for x in 3..=10 {
      expect flow.right.at(x, y) == 0.0 and flow.down.at(x, y) == 0.0
    }
  }
}

test "a fire in one sealed room doesn't change the smoke in the next" {
  wall = Obstacle { ..solid(["#"], x: 8), height: 24 }
  fire = Source { x: 4.0, y: 20.0, radius: 2.0 }
  scene = Scene { ..scene_of(fire), open_sides: [], obstacles: [wall] }
  alone = finished(scene).density
  beside = finished(Scene { ..scene, sources: [fire, Source { ..fire, x: 13.0 }] }).density
  expect beside.at(13, 20) > 0.0
  for y in 0..24 {
    for x in 0..8 { expect beside.at(x, y) == alone.at(x, y) }
  }
}

test "a jet in one room of a maze leaves the others clear and still" (maze: Maze) {
  (x, y) = (maze.width / 2, maze.height / 2)
  air = Air { spread: each(0.0, 12.0) }
  solver = Quality { max_iterations: each(1, 200) }
  scene = Scene { ..maze_with(maze, [jet_in(x, y, 90.0)], frames: 3), air, solver }
  simulation = finished(scene, may_fail: true)
  Simulation { space, flow, density, heat, .. } = simulation
  expect (density.at(x, y) > 0.0) == space.is_fluid(x, y)
  room = room_around(space, x, y)
  for j in 0..maze.height {
    for i in 0..maze.width {
      if room.has((i, j)) { continue }
      expect density.at(i, j) == 0.0 and heat.at(i, j) == 0.0
      expect flow.right.at(i, j) == 0.0 and flow.right.at(i + 1, j) == 0.0
      expect flow.down.at(i, j) == 0.0 and flow.down.at(i, j + 1) == 0.0
    }
  }
}

test "a room's take is the same to the last bit, whatever goes on in the others" (maze: Maze) {
  rooms = rooms_of(maze.space())
  room = rooms.max_by(cells => cells.size) else return
  solver = Quality { max_iterations: each(1, 200) }
  speed = each(-700.0, 1e15, F64.max_value())
  var own = List<Source>(), others = List<Source>()
  for y in 0..maze.height {
    for x in 0..maze.width {
      if not room.has((x, y)) {
        others.push(jet_in(x, y, speed))
      } else if (x + y) % 3 == 0 {
        own.push(jet_in(x, y, 90.0))
      }
    }
  }

  scene = Scene { ..maze_with(maze, own, frames: 3), air: Air { spread: each(0.0, 12.0) }, solver }
  alone = finished(scene, may_fail: true)
  beside = finished(Scene { ..scene, sources: own + others }, may_fail: true)
  expect spliced(room, beside.flow, alone.flow) == alone.flow
  for (x, y) in room {
    expect beside.density.at(x, y) == alone.density.at(x, y)
    expect beside.heat.at(x, y) == alone.heat.at(x, y)
  }
}
