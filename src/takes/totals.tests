// Being carried by the air never raises a room's total of smoke or of heat.
import server/scenarios
import ../amount { Amount }
import ../obstacle { ObstacleKey }
import ../projection { Quality }
import ../samples { Maze, rooms_of, total_in }
import ../scene { Air, Scene }
import ../simulation { Simulation }
import ../source { Source }
import ../space { Length }
import ./helpers {
  Weighed, expect_unsolved, fan_at, finished, haze_at, lasting, maze_with, solid, speck_in,
  stirring, weighing,
}

test "a small puff on the floor only fades after its last frame" {
  source = Source { x: 16.5, y: 31.5, radius: 1.0, turbulence: 0.0, last_frame: 1 }
  var simulation =
    finished(Scene { width: 33, height: 32, frames: 1, open_sides: [], sources: [source] })
  for frame in 2..=240 {
    (smoke, heat) = (simulation.density.values.sum(), simulation.heat.values.sum())
    _ = simulation.step()
    expect simulation.density.values.sum() < smoke and simulation.heat.values.sum() < heat
    if frame == 96 { expect simulation.density.at(16, 31) < 0.1 }
  }
}

// The maze may creep, which pushes the air but takes it to no other cell.
test "with no source on and no obstacle changing place, no room's totals rise" (
  maze: Maze,
  is_creeping: Bool,
  spread: Amount,
) {
  (most, top_speed) = each((1.0, 30.0), (1.0, 900.0), (1e-300, 90.0), (F64.max_value(), 90.0))
  keys: List<ObstacleKey> = if is_creeping { [ObstacleKey { frame: 20, x: 1 }] } else { [] }
  var simulation = Simulation.new(Scene {
    ..maze_with(maze, stirring(maze, most, top_speed), frames: 5),
    obstacles: [solid(maze.mask(), keys: keys)],
    air: Air { ..lasting, buoyancy: 100.0 / most, weight: 4.0 / most, spread: each(0.0, spread) },
    solver: Quality { max_iterations: each(0, 200) },
  })

  _ = simulation.step()
  rooms = rooms_of(simulation.space)
  for _ in 2..=5 {
    (density, heat) = (simulation.density, simulation.heat)
    _ = simulation.step()
    for (before, after) in [(density, simulation.density), (heat, simulation.heat)] {
      for room in rooms {
        expect total_in(room, after, most) <= total_in(room, before, most) + 1e-12
      }
    }
  }
}

// A speck in a room that's two cells tall, and a fan that blows down it in frame 1. No solver evens
// that wind out, so in frame 2 the cell that's downwind copies the other.
fn blown_speck(x: Int, y: Int, amount: Amount, wind: F64) -> List<Source> {
  [speck_in(x, y, amount), Source { ..fan_at(F64(x) + 0.5, 0.5, 16.0, (0.0, wind)), last_frame: 1 }]
}

// Column 0 is one such room, and any column 2 is another. A room's one open face shows the wind in
// frame 1, and in frame 2 gains half of the room's total.
fn narrow_rooms(weighed: Weighed, width: Length, sources: List<Source>) -> Scene {
  Scene { ..weighing(weighed, width, 2, sources), obstacles: [solid(["#", "#"], x: 1)] }
}

// The copy alone would double each total.
test "a wind makes no smoke or heat, even in a frame that fails" with scenarios {
  (scene, total) = each(
    (narrow_rooms(:smoke, 1, blown_speck(0, 0, 8.0, 8.0)), 8.0),
    (narrow_rooms(:heat, 1, blown_speck(0, 1, 32.0, -8.0)), 32.0),
  )

  expect_unsolved(scene, [8.0, 8.0 + total / 2.0])
}

test "each room keeps a total of its own" with scenarios {
  haze = Source { ..haze_at(2.5, 0.5), radius: 16.0, density: 40.0, heat: 40.0 }
  (sources, divergence) = each(
    // The haze in the second room isn't thinned for what the first would gain.
    (blown_speck(0, 0, 8.0, 8.0) + [haze], (40.0 + 40.0) / 2.0),

    // The second room loses its speck, which is downwind. The first still can't keep its copy.
    (blown_speck(0, 0, 32.0, 8.0) + blown_speck(2, 1, 32.0, 8.0), 8.0 + 32.0 / 2.0),
  )

  expect_unsolved(narrow_rooms(:smoke, 3, sources), [8.0, divergence])
}
