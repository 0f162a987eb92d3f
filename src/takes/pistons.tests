// How a moving obstacle pushes the air.
import server/scenarios
import ../obstacle { Obstacle, ObstacleKey }
import ../samples { room_around, spliced }
import ../scene { Scene }
import ../simulation { Simulation }
import ../source { Source }
import ./helpers {
  calm, expect_unsolved, finished, haze_at, jet_in, piston, plain_box, slanted_mask, solid,
}

// A piston in a pipe that's open at both ends. It goes a cell a frame, until frame 3.
fn pipe_with(sources: List<Source>) -> Scene {
  obstacles: List<Obstacle> = [piston(1, 3, frame: 3)]
  Scene { ..plain_box(8, 1), fps: 4.0, open_sides: [:left, :right], sources, obstacles, air: calm }
}

test "a piston pushes the air at its own speed until it stops, whatever a fan blows" {
  var simulation = Simulation.new(pipe_with([Source { ..jet_in(4, 0, -90.0), radius: 9.0 }]))
  for speed in [4.0, 4.0, 0.0] {
    expect simulation.step().is_converged
    expect simulation.flow.right.values.all(found => (found - speed).abs() < 0.001)
  }
}

test "smoke moves ahead of a piston" {
  speck = Source { ..haze_at(3.5, 0.5), radius: 0.1 }
  expect finished(Scene { ..pipe_with([speck]), frames: 3 }).density.at(5, 0) > 0.999
}

test "an obstacle that stands still, and is later in the list, hides one that moves" {
  var scene = pipe_with([])
  scene.obstacles.push(Obstacle { ..scene.obstacles[0], keys: [] })
  expect finished(scene).flow.right.values.all(speed => speed == 0.0)
}

// At 8 frames a second, the first goes at 16 cells a second, and the second at 2.
test "the last of two obstacles that overlap gives the speed" with scenarios {
  obstacles: List<Obstacle> = [piston(2, 4, frame: 2), piston(2, 3, frame: 5)]
  scene = Scene { ..plain_box(5, 1), fps: 8.0, open_sides: [:left, :right], obstacles }
  expect_unsolved(scene, [2.0])
}

// They go at 4 and 2 cells a second. Each is alone in the room at its own end, and pushes nothing
// there.
test "two pistons in a sealed pipe push the air between them at their mean speed" with scenarios {
  obstacles: List<Obstacle> = [piston(1, 2, frame: 2), piston(4, 5, frame: 3)]
  expect_unsolved(Scene { ..plain_box(8, 1), fps: 4.0, obstacles }, [(4.0 + 2.0) / 2.0])
}

// The piston changes the average in its room, and so the speeds on that side of the wall.
test "a piston in one room doesn't change the next, through a slanted wall that moves" {
  keys: List<ObstacleKey> = [ObstacleKey { frame: 20, x: 1, y: -1 }]
  (wall, pusher) = (solid(slanted_mask(8), keys: keys), solid(["#"], x: 7, keys: keys))
  jet = Source { x: 2.0, y: 6.0, radius: 2.0, velocity: (30.0, -20.0) }
  scene = Scene {
    width: 8,
    height: 8,
    frames: 5,
    open_sides: [],
    sources: [jet],
    obstacles: [wall],
  }

  (alone, beside) = (finished(scene), finished(Scene { ..scene, obstacles: [wall, pusher] }))
  expect spliced(room_around(alone.space, 0, 7), beside.flow, alone.flow) == alone.flow
  expect beside.density == alone.density
}
