// Where a moving obstacle stands, what it leaves behind it, and that nothing gets through it.
import random
import server/scenarios
import ../amount { Amount }
import ../grid { Grid }
import ../keys { KeyFrame }
import ../numbers { Positive }
import ../obstacle { Obstacle, ObstacleKey }
import ../scene { Air, Scene }
import ../simulation { Simulation }
import ../source { Source, SourceKey }
import ../space { Side }
import ./helpers {
  calm, expect_rows, expect_unsolved, fan_at, finished, haze_at, is_outside_jar, jar_mask, jar_with,
  lasting, piston, plain_box, scene_of, solid,
}

test "each frame shows an obstacle where it then stands" with scenarios {
  input = `
    {"width": 3, "height": 1, "frames": 3, "sources": [],
     "obstacles": [{"mask": ["#"], "keys": [{"frame": 3, "x": 2}]}],
     "look": {"obstacle": "#313233", "top": "#78797a", "bottom": "#78797a"}}
    `

  expect_rows(input, ["123xyzxyz", "xyz123xyz", "xyzxyz123"])
}

// The fan's wind of 2 shows for as long as it has two cells to blow between. In frame 2, the
// obstacle's place is 1.5.
test "an obstacle that's halfway between two cells stands in the right one" with scenarios {
  (fan, wall) = (fan_at(0.5, 0.5, 16.0, (2.0, 0.0)), piston(2, 1, frame: 3))
  scene = Scene { ..plain_box(3, 1), fps: 4.0, sources: [fan], obstacles: [wall] }
  expect_unsolved(scene, [2.0, 2.0, 0.0])
}

// The obstacle uncovers a pit. The cell over it copies a smoke of 1 from its left, and there's none
// in the pit, so the face between them gets half of 16 * 1 / 4.
test "smoke fills in behind an obstacle, and weighs on the air there" with scenarios {
  scene = Scene {
    ..plain_box(6, 2),
    fps: 4.0,
    sources: [Source { ..haze_at(1.5, 0.5), radius: 16.0, heat: 0.0 }],
    obstacles: [solid(["###.##"], y: 1), piston(3, 5, frame: 2)],
    air: Air { swirl: 0.0, weight: 16.0, fading: 0.0 },
  }

  expect_unsolved(scene, [0.0, 2.0])
}

test "a source acts after the obstacles have moved" {
  source = Source { ..haze_at(2.5, 0.5), first_frame: 2, last_frame: 2 }
  scene = Scene {
    width: 5,
    height: 1,
    frames: 2,
    sources: [source],
    obstacles: [piston(1, 3, frame: 2)],
  }

  expect finished(scene).density.values == [1.0, 1.0, 1.0, 0.0, 0.0]
}

test "no wind gets through a wall that jumps" {
  obstacles: List<Obstacle> = [Obstacle { ..piston(2, 12, frame: 2), height: 24 }]
  fan = Source { x: 8.0, y: 12.0, radius: 4.0, velocity: (9.0, -30.0), last_frame: 1 }
  flow = finished(Scene { ..scene_of(fan), frames: 2, open_sides: [], obstacles }).flow
  expect flow.speeds_around(each(0, 3, 8, 11), each(3, 12)) == [0.0; 4]
  expect flow.down.at(13, 12) != 0.0
}

// The jar of `jar_with`, carried from its place in frame 1 to another in frame 12.
fn carried_jar(source: Source, x: i32, y: i32) -> Scene {
  var scene = Scene { ..jar_with(source), width: 24, air: lasting, open_sides: [] }
  scene.obstacles[0].keys = [ObstacleKey { frame: 12, x, y }]
  scene
}

test "a full jar that's carried gently stays full, and spills nothing" {
  (x, y) = each((13, 3), (3, 12), (12, 9), (1, 1))
  simulation = finished(carried_jar(haze_at(8.0, 8.0), i32(x), i32(y)))
  Simulation { density, heat, .. } = simulation
  inside = Grid.filled_by(24, 24, (i, j) => not is_outside_jar(i - x + 3, j - y + 3))
  expect density.values == inside.values.map(is_inside => if is_inside { 1.0 } else { 0.0 })
  expect heat.values == inside.values.map(is_inside => if is_inside { 0.5 } else { 0.0 })
}

test "a clear jar that's carried through smoke stays clear, and leaves no hole" {
  density = finished(carried_jar(haze_at(0.5, 0.5), 12, 9)).density
  expect density == Grid.filled_by<Amount>(24, 24, (x, y) => if 12 <= x < 22 and 9 <= y < 19 {
    0.0
  } else {
    1.0
  })
}

// The jar's inside starts at (8, 8), and it goes by the same move in each step.
fn jar_on_a_trip(source: Source, width: Int, height: Int, right: Int, down: Int) -> Scene {
  keys: List<ObstacleKey> = [ObstacleKey { frame: 3, x: i32(7 + 2 * right), y: i32(7 + 2 * down) }]
  Scene {
    width: 10 + width + 2 * right.abs(),
    height: 10 + height + 2 * down.abs(),
    frames: 3,
    sources: [source],
    obstacles: [solid(jar_mask(width, height), 7, 7, keys)],
    air: calm,
  }
}

test "a full jar stays full if each move is shorter than its inside, and otherwise is emptied" {
  (width, height, right, down) = (each(1, 3), each(1, 2), each(-3..=3), each(-2..=2))
  density = finished(jar_on_a_trip(haze_at(8.5, 8.5), width, height, right, down)).density
  is_gentle = right.abs() < width and down.abs() < height
  expect density.values.sum() == if is_gentle { F64(width * height) } else { 0.0 }
}

// The puff has 7 clear cells in front of it, so at that speed the front wall's wake copies its
// edge. The gain is a measured one, which README.md gives as a fifth.
test "a carried puff keeps its total, unless it's within a move of the front wall" {
  (right, gain) = each((1, 1.0), (6, 1.0), (7, 1.23))
  scene = jar_on_a_trip(Source { ..haze_at(20.0, 20.0), radius: 5.0 }, 24, 24, right, 0)
  at_first = finished(Scene { ..scene, frames: 1 }).density.values.sum()
  expect (finished(scene).density.values.sum() / at_first - gain).abs() < 0.01
}

test "lifting a lid makes no frame fail, and lets the smoke out" {
  var scene = Scene { ..jar_with(haze_at(8.0, 8.0)), frames: 30 }
  scene.obstacles[0].mask[0] = ".".repeat(10)
  keys: List<ObstacleKey> = [ObstacleKey { frame: 3, y: 3 }, ObstacleKey { frame: 20, y: -2 }]
  scene.obstacles.push(Obstacle { ..solid(["#"], 3, 3, keys), width: 10 })
  expect finished(Scene { ..scene, frames: 4 }).density.at(8, 2) == 0.0
  expect finished(scene).density.at(8, 2) > 0.0
}

// Takes a mask to a new place every frame or few, on the grid and off it, by steps and by leaps.
fn wandering(mask: List<Text>, edit rng: random.Rng) -> Obstacle {
  var keys = List<ObstacleKey>(), frame = 1
  for _ in 0..6 {
    frame += 1 + rng.below(3)
    keys.push(ObstacleKey { frame, x: i32(rng.below(16) - 5), y: i32(rng.below(16) - 5) })
  }

  solid(mask, 4, 4, keys)
}

// The jar's wall is one cell thick and has no corners, and a paddle passes through it.
test "no smoke or heat gets into or out of a sealed jar, however it's thrown" (
  seed: u64,
  open_sides: List<Side>,
) {
  var rng = random.new(seed)
  (width, height) = (1 + rng.below(5), 1 + rng.below(5))
  jar = wandering(jar_mask(width, height, corner: "."), edit rng)
  is_full = each(false, true)
  source = if is_full { haze_at(5.5, 5.5) } else { haze_at(0.5, 0.5) }
  var simulation = Simulation.new(Scene {
    width: 12,
    height: 12,
    frames: 8,
    open_sides,
    sources: [Source { ..source, velocity: (70.0, -50.0) }],
    obstacles: [Obstacle { ..wandering(["###"], edit rng), y: 0 }, jar],
    air: Air { spread: each(0.0, 12.0) },
  })

  for frame in 1..=8 {
    expect simulation.step().is_converged
    (left, top) = jar.place(frame)
    for at, amount in simulation.density.values {
      is_inside = left < at % 12 <= left + width and top < at / 12 <= top + height
      if is_inside != is_full { expect amount == 0.0 and simulation.heat.values[at] == 0.0 }
      if is_inside and is_full and frame == 1 { expect amount == 1.0 }
    }
  }
}

test "any moves keep the density in range and out of solids, with a true report" (
  from: (i32, i32),
  to: (i32, i32),
  last: KeyFrame,
  key: SourceKey,
  rate: Positive?,
) {
  keys: List<ObstacleKey> = [ObstacleKey { frame: last, x: to.0, y: to.1 }]
  train = Obstacle {
    ..solid(["##.", "#.#"], from.0, from.1, keys),
    width: each(3, 65_535),
    height: 4,
  }

  flare = Source { x: 1.0, y: 1.0, radius: 2.0, velocity: (1.0, 2.0), keys: [key] }
  fps = rate else 24.0
  var simulation = Simulation.new(Scene {
    width: 5,
    height: 4,
    frames: 3,
    fps,
    sources: [flare],
    obstacles: [train],
  })

  for _ in 0..3 {
    report = simulation.step()
    expect report.is_converged == (report.worst_divergence < 0.0001)
    for at, amount in simulation.density.values {
      most = if simulation.space.solid.values[at] { 0.0 } else { max(1.0, key.density else 0.0) }
      expect 0.0 <= amount <= most
    }
  }
}
