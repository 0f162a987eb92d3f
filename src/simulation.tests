import random
import ./keys { KeyFrame }
import ./obstacle { Obstacle, ObstacleKey }
import ./projection { Quality }
import ./samples { Maze, room_around, rooms_of, spliced, total_in }
import ./scene { Air }
import ./source { Positive, Source, SourceKey }
import ./space { Side }
import ./takes/helpers { finished, is_outside_jar, jar_with, jet_in, puff, scene_of }

fn mean_y(density: Grid<Amount>) -> F64 {
  var moment = 0.0, total = 0.0
  for at, amount in density.values {
    moment += amount * (F64(at / density.width) + 0.5)
    total += amount
  }

  moment / total
}

test "hot smoke rises, and cold smoke sinks" {
  expect mean_y(finished(scene_of(puff)).density) < 11.0
  expect mean_y(finished(scene_of(Source { ..puff, heat: 0.0 }, Air { weight: 60.0 })).density)
    > 13.0
}

test "with no forces, smoke stays put and decays at the scene's rates" {
  air = Air { buoyancy: 0.0, weight: 0.0, fading: 1.0, cooling: 3.0 }
  fps = each(2, 10)
  scene = Scene {
    ..scene_of(Source { ..puff, turbulence: 0.0 }, air),
    fps: F64(fps),
    frames: fps + 1,
  }

  simulation = finished(scene)
  expect simulation.density.at(8, 12).is_near((-1.0).exp(), 1e-12)
  expect simulation.heat.at(8, 12).is_near((-3.0).exp(), 1e-12)
}

test "a step advects, decays, spreads, emits, adds the scene's forces and projects, in that order" {
  spread = each(0.0, 3.0)
  air = Air { buoyancy: 70.0, weight: 9.0, swirl: 3.0, cooling: 2.0, fading: 0.5, spread }
  jet = Source { x: 6.0, y: 18.0, radius: 3.0, density: 2.0, velocity: (20.0, -5.0) }
  scene = Scene { ..scene_of(jet, air), fps: 8.0, frames: 3, sources: [jet, jet] }
  var simulation = finished(scene)
  Simulation { space, flow: last_flow, .. } = copy simulation

  var density = advection.carry(space, space.rooms(), last_flow, simulation.density, 0.125)
  var heat = advection.carry(space, space.rooms(), last_flow, simulation.heat, 0.125)
  var flow = advection.carry_flow(space, last_flow, 0.125)
  decay(edit density, 0.5 / 8.0)
  decay(edit heat, 2.0 / 8.0)
  if spread > 0.0 {
    spreading.spread(edit density, space, 3.0 / 8.0)
    spreading.spread(edit heat, space, 3.0 / 8.0)
  }

  for seed in 0..2 {
    jet.stroke(4).emit(space, edit density, edit heat, 0.5, u64(seed))
    jet.stroke(4).blow(space, edit flow)
  }

  forces.add_swirl(edit flow, space, 3.0, 0.125)
  forces.add_buoyancy(edit flow, space, density, heat, air, 0.125)
  report = projection.project(edit flow, space, space.rooms(), scene.solver)

  expect simulation.step() == report
  expect simulation.density == density and simulation.heat == heat and simulation.flow == flow
}

test "more swirl leaves a fast flow livelier, up to half of the frame rate" {
  gust = Source { ..puff, velocity: (30.0, -90.0) }
  energies =
    [0.0, 4.0, 12.0, 500.0].map(swirl => { energy(finished(scene_of(gust, Air { swirl })).flow) })

  expect energies[0] < energies[1] < energies[2] and energies[2] == energies[3]
}

// Doubling is exact in floats, so the frames have to be the same to the last bit.
test "every rate is per second: twice the pace at twice the frame rate gives the same frames" {
  jet = Source { x: 6.0, y: 18.0, radius: 3.0, velocity: (20.0, -5.0), turbulence: 0.0 }
  spread = each(0.0, 3.0)
  air = Air { buoyancy: 70.0, weight: 9.0, swirl: 3.0, cooling: 2.0, fading: 0.5, spread }
  slow = Scene { ..scene_of(jet, air), fps: 10.0, solver: Quality { tolerance: 0.001 } }
  fast = Scene {
    ..slow,
    fps: 20.0,
    sources: [Source { ..jet, velocity: (40.0, -10.0) }],
    air: Air {
      buoyancy: 280.0,
      weight: 36.0,
      swirl: 6.0,
      cooling: 4.0,
      fading: 1.0,
      spread: 2.0 * spread,
    },
    solver: Quality { tolerance: 0.002 },
  }

  (first, second) = (finished(slow), finished(fast))
  expect first.density == second.density and first.heat == second.heat
}

test "a scene repeats exactly, and another seed changes it" {
  scene = scene_of(puff)
  expect finished(scene).density == finished(scene).density
  expect finished(scene).density != finished(Scene { ..scene, seed: 1 }).density
}

test "a very long step is stable" {
  simulation = finished(Scene { ..scene_of(Source { ..puff, last_frame: none }), fps: 0.1 })
  expect simulation.density.values.all(amount => amount <= 1.0)
}

test "strong swirl doesn't blow up a sealed room, at any frame rate" {
  gust = Source { ..puff, velocity: (30.0, -90.0) }
  scene = scene_of(each(puff, gust), Air { swirl: 1000.0 })
  fps = each(0.5, 24.0)
  flow = finished(Scene { ..scene, fps, frames: 150, open_sides: [] }).flow
  expect flow.down.values.all(speed => speed.abs() / fps < 24.0)
}

test "any sources, air and frame rate keep the density in range" (
  sources: List<Source>,
  air: Air,
  rate: Positive?,
) {
  fps = rate else 24.0
  var simulation = Simulation.new(Scene { width: 5, height: 4, frames: 3, fps, sources, air })
  keyed = sources.flat_map(source => source.keys.filter_map(key => key.density))
  most = (sources.map(source => source.density) + keyed).max() else 0.0
  for _ in 0..3 {
    report = simulation.step()
    expect report.is_converged == (report.worst_divergence < 0.0001)
    expect simulation.density.values.all(amount => 0.0 <= amount <= most)
  }
}

test "the report is true of the flow that a step keeps, even while a fan blows" {
  solver = Quality { tolerance: each(0.5, 1e-7), max_iterations: each(1, 200) }
  fan = Source { ..puff, velocity: (40.0, -10.0), last_frame: none }
  var simulation = Simulation.new(Scene { ..scene_of(fan), solver })
  for _ in 0..3 {
    report = simulation.step()
    left = Grid.filled_by(16, 24, (x, y) => simulation.flow.divergence(x, y).abs())
    expect left.values.max() == report.worst_divergence
    expect report.is_converged == left.values.all(divergence => divergence < solver.tolerance)
    if solver.max_iterations == 200 { expect report.is_converged }
  }
}

// A source that fills the whole of its room evenly, in the first frame.
fn haze_at(x: F64, y: F64) -> Source {
  Source { x, y, radius: 1000.0, heat: 0.5, turbulence: 0.0, last_frame: 1 }
}

const lasting = Air { cooling: 0.0, fading: 0.0 }

// The jar of `jar_with`, carried from its place in frame 1 to another in frame 12.
fn carried_jar(source: Source, x: i32, y: i32) -> Scene {
  var scene = Scene { ..jar_with(source), width: 24, air: lasting, open_sides: [] }
  scene.obstacles[0].keys = [ObstacleKey { frame: 12, x, y }]
  scene
}

test "a full jar that's carried gently stays full, and spills nothing" {
  (x, y) = each((13, 3), (3, 12), (12, 9), (1, 1))
  Simulation { density, heat, .. } = finished(carried_jar(haze_at(8.0, 8.0), i32(x), i32(y)))
  inside = Grid.filled_by(24, 24, (i, j) => not is_outside_jar(i - x + 3, j - y + 3))
  expect density.values == inside.values.map(is_inside => if is_inside { 1.0 } else { 0.0 })
  expect heat.values == inside.values.map(is_inside => if is_inside { 0.5 } else { 0.0 })
}

// The jar's inside starts at (8, 8), and it goes by the same move in each step.
fn jar_on_a_trip(source: Source, width: Int, height: Int, right: Int, down: Int) -> Scene {
  lid: List<Text> = ["#".repeat(width + 2)]
  mask = lid + List.filled_by(height, _ => "#" + ".".repeat(width) + "#") + lid
  keys: List<ObstacleKey> = [ObstacleKey { frame: 3, x: i32(7 + 2 * right), y: i32(7 + 2 * down) }]
  Scene {
    width: 10 + width + 2 * right.abs(),
    height: 10 + height + 2 * down.abs(),
    frames: 3,
    sources: [source],
    obstacles: [Obstacle { mask, x: 7, y: 7, width: none, height: none, keys }],
    air: calm,
  }
}

test "a full jar stays full if each move is shorter than its inside, and otherwise is emptied" {
  (width, height, right, down) = (each(1, 3), each(1, 2), each(-3..=3), each(-2..=2))
  density = finished(jar_on_a_trip(haze_at(8.5, 8.5), width, height, right, down)).density
  is_gentle = right.abs() < width and down.abs() < height
  expect density.values.sum() == if is_gentle { F64(width * height) } else { 0.0 }
}

test "a carried puff keeps its total, unless it's within a move of the front wall" {
  (right, gain) = each((1, 1.0), (6, 1.0), (7, 1.23))
  scene = jar_on_a_trip(Source { ..haze_at(20.0, 20.0), radius: 5.0 }, 24, 24, right, 0)
  at_first = finished(Scene { ..scene, frames: 1 }).density.values.sum()
  expect (finished(scene).density.values.sum() / at_first - gain).abs() < 0.01
}

test "a clear jar that's carried through smoke stays clear, and leaves no hole" {
  Simulation { density, .. } = finished(carried_jar(haze_at(0.5, 0.5), 12, 9))
  expect density == Grid.filled_by<Amount>(24, 24, (x, y) => if 12 <= x < 22 and 9 <= y < 19 {
    0.0
  } else {
    1.0
  })
}

test "a source acts after the obstacles have moved" {
  wall = Obstacle { mask: ["#"], x: 1, width: none, height: none }
  scene = Scene {
    width: 5,
    height: 1,
    frames: 2,
    sources: [Source { ..haze_at(2.5, 0.5), first_frame: 2, last_frame: 2 }],
    obstacles: [Obstacle { ..wall, keys: [ObstacleKey { frame: 2, x: 3 }] }],
  }

  expect finished(scene).density.values == [1.0, 1.0, 1.0, 0.0, 0.0]
}

test "no wind gets through a wall that jumps" {
  wall = Obstacle { mask: ["#"], x: 2, width: none, height: 24 }
  fan = Source { x: 8.0, y: 12.0, radius: 4.0, velocity: (9.0, -30.0), last_frame: 1 }
  obstacles: List<Obstacle> = [Obstacle { ..wall, keys: [ObstacleKey { frame: 2, x: 12 }] }]
  flow = finished(Scene { ..scene_of(fan), frames: 2, open_sides: [], obstacles }).flow
  expect flow.speeds_around(each(0, 3, 8, 11), each(3, 12)) == [0.0; 4]
  expect flow.down.at(13, 12) != 0.0
}

// Takes a mask to a new place every frame or few, on the grid and off it, by steps and by leaps.
fn wandering(mask: List<Text>, edit rng: random.Rng) -> Obstacle {
  var keys = List<ObstacleKey>(), frame = 1
  for _ in 0..6 {
    frame += 1 + rng.below(3)
    keys.push(ObstacleKey { frame, x: i32(rng.below(16) - 5), y: i32(rng.below(16) - 5) })
  }

  Obstacle { mask, x: 4, y: 4, width: none, height: none, keys }
}

// The jar's wall is one cell thick and has no corners, and a paddle passes through it.
test "no smoke or heat gets into or out of a sealed jar, however it's thrown" (
  seed: u64,
  open_sides: List<Side>,
) {
  var rng = random.new(seed)
  (width, height) = (1 + rng.below(5), 1 + rng.below(5))
  lid: List<Text> = ["." + "#".repeat(width) + "."]
  jar = wandering(lid + List.filled_by(height, _ => "#" + ".".repeat(width) + "#") + lid, edit rng)
  is_full = each(false, true)
  source = if is_full { haze_at(5.5, 5.5) } else { haze_at(0.5, 0.5) }
  var simulation = Simulation.new(Scene {
    width: 12,
    height: 12,
    frames: 8,
    open_sides,
    sources: [Source { ..source, velocity: (70.0, -50.0) }],
    obstacles: [Obstacle { ..wandering(["###"], edit rng), y: 0 }, jar],
    air: Air { spread: each(0.0, 12.0) },
  })

  for frame in 1..=8 {
    expect simulation.step().is_converged
    (left, top) = jar.place(frame)
    for at, amount in simulation.density.values {
      is_inside = left < at % 12 <= left + width and top < at / 12 <= top + height
      if is_inside != is_full { expect amount == 0.0 and simulation.heat.values[at] == 0.0 }
      if is_inside and is_full and frame == 1 { expect amount == 1.0 }
    }
  }
}

// A piston in a pipe that's open at both ends. It goes a cell a frame, until frame 3.
fn pipe_with(sources: List<Source>) -> Scene {
  keys: List<ObstacleKey> = [ObstacleKey { frame: 3, x: 3 }]
  obstacles: List<Obstacle> = [Obstacle { mask: ["#"], x: 1, width: none, height: none, keys }]
  air = Air { ..lasting, buoyancy: 0.0, weight: 0.0 }
  Scene {
    width: 8,
    height: 1,
    frames: 1,
    fps: 4.0,
    open_sides: [:left, :right],
    sources,
    obstacles,
    air,
  }
}

test "a piston pushes the air at its own speed until it stops, whatever a fan blows" {
  var simulation = Simulation.new(pipe_with([Source { ..jet_in(4, 0, -90.0), radius: 9.0 }]))
  for speed in [4.0, 4.0, 0.0] {
    expect simulation.step().is_converged
    expect simulation.flow.right.values.all(found => (found - speed).abs() < 0.001)
  }
}

test "smoke moves ahead of a piston" {
  speck = Source { ..haze_at(3.5, 0.5), radius: 0.1 }
  expect finished(Scene { ..pipe_with([speck]), frames: 3 }).density.at(5, 0) > 0.999
}

test "an obstacle that stands still, and is later in the list, hides one that moves" {
  var scene = pipe_with([])
  scene.obstacles.push(Obstacle { ..scene.obstacles[0], keys: [] })
  expect finished(scene).flow.right.values.all(speed => speed == 0.0)
}

test "lifting a lid makes no frame fail, and lets the smoke out" {
  var scene = Scene { ..jar_with(haze_at(8.0, 8.0)), frames: 30 }
  scene.obstacles[0].mask[0] = ".".repeat(10)
  keys: List<ObstacleKey> = [ObstacleKey { frame: 3, y: 3 }, ObstacleKey { frame: 20, y: -2 }]
  scene.obstacles.push(Obstacle { mask: ["#"], x: 3, y: 3, width: 10, height: none, keys })
  expect finished(Scene { ..scene, frames: 4 }).density.at(8, 2) == 0.0
  expect finished(scene).density.at(8, 2) > 0.0
}

// The piston changes the average in its room, and so the speeds on that side of the wall.
test "a piston in one room doesn't change the next, through a slanted wall that moves" {
  mask: List<Text> = List.filled_by(8, y => ".".repeat(y) + "#" + ".".repeat(7 - y))
  keys: List<ObstacleKey> = [ObstacleKey { frame: 20, x: 1, y: -1 }]
  wall = Obstacle { mask, width: none, height: none, keys }
  piston = Obstacle { mask: ["#"], x: 7, width: none, height: none, keys }
  jet = Source { x: 2.0, y: 6.0, radius: 2.0, velocity: (30.0, -20.0) }
  scene = Scene {
    width: 8,
    height: 8,
    frames: 5,
    open_sides: [],
    sources: [jet],
    obstacles: [wall],
  }

  (alone, beside) = (finished(scene), finished(Scene { ..scene, obstacles: [wall, piston] }))
  expect spliced(room_around(alone.space, 0, 7), beside.flow, alone.flow) == alone.flow
  expect beside.density == alone.density
}

test "any moves keep the density in range and out of solids, with a true report" (
  from: (i32, i32),
  to: (i32, i32),
  last: KeyFrame,
  key: SourceKey,
  rate: Positive?,
) {
  keys: List<ObstacleKey> = [ObstacleKey { frame: last, x: to.0, y: to.1 }]
  train = Obstacle {
    mask: ["##.", "#.#"],
    x: from.0,
    y: from.1,
    width: each(3, 65_535),
    height: 4,
    keys,
  }

  flare = Source { x: 1.0, y: 1.0, radius: 2.0, velocity: (1.0, 2.0), keys: [key] }
  fps = rate else 24.0
  var simulation = Simulation.new(Scene {
    width: 5,
    height: 4,
    frames: 3,
    fps,
    sources: [flare],
    obstacles: [train],
  })

  for _ in 0..3 {
    report = simulation.step()
    expect report.is_converged == (report.worst_divergence < 0.0001)
    for at, amount in simulation.density.values {
      most = if simulation.space.solid.values[at] { 0.0 } else { max(1.0, key.density else 0.0) }
      expect 0.0 <= amount <= most
    }
  }
}

const calm = Air { ..lasting, buoyancy: 0.0, weight: 0.0 }

test "in calm air, smoke and heat spread by spread / fps, or all the way, and the air stays still" {
  (spread, middle, beside) =
    each((0.0, 72.0, 0.0), (12.0, 40.0, 4.0), (24.0, 8.0, 8.0), (1e300, 8.0, 8.0))
  speck = Source { ..haze_at(8.5, 8.5), radius: 0.25, density: 72.0, heat: 36.0 }
  Simulation { density, heat, flow, space, .. } =
    finished(Scene { ..scene_of(speck, Air { ..calm, spread }), frames: 2 })
  expect density.at(8, 8) == middle and density.at(7, 8) == beside and density.at(9, 9) == beside
  expect density.values.sum() == 72.0
  expect heat.values == density.values.map(amount => amount / 2.0)
  expect flow == Flow.still(space)
}

test "a speck ends as a haze of the same total, from a corner or from the middle" {
  at = each(0.5, 4.5)
  speck = Source { ..haze_at(at, at), radius: 0.25, density: 81.0, heat: 81.0 }
  air = Air { ..calm, spread: 24.0 }
  Simulation { density, heat, .. } =
    finished(Scene { width: 9, height: 9, frames: 300, sources: [speck], air })
  expect (density.values.sum() - 81.0).abs() < 1e-9 and heat == density
  expect density.values.all(amount => (amount - 1.0).abs() < 0.001)
}

test "a puff in a quiet room thins into an even haze" {
  scene = Scene { ..scene_of(puff, Air { ..calm, spread: 24.0 }), height: 16, open_sides: [] }
  var simulation = finished(Scene { ..scene, frames: 1 })
  for _ in 0..600 {
    thickest = simulation.density.values.max() else panic("it has no cells")
    _ = simulation.step()
    expect simulation.density.values.all(amount => amount <= thickest)
  }

  haze = simulation.density.at(0, 0)
  expect haze > 0.01 and simulation.density.values.all(amount => amount.is_near(haze, 0.001))
}

test "a small puff on the floor only fades after its last frame" {
  source = Source { x: 16.5, y: 31.5, radius: 1.0, turbulence: 0.0, last_frame: 1 }
  var simulation =
    finished(Scene { width: 33, height: 32, frames: 1, open_sides: [], sources: [source] })
  for frame in 2..=240 {
    (smoke, heat) = (simulation.density.values.sum(), simulation.heat.values.sum())
    _ = simulation.step()
    expect simulation.density.values.sum() < smoke and simulation.heat.values.sum() < heat
    if frame == 96 { expect simulation.density.at(16, 31) < 0.1 }
  }
}

// Fills and blows about a third of a maze's cells in frame 1, each in its own way.
fn stirring(maze: Maze, most: Amount, top_speed: F64) -> List<Source> {
  var sources = List<Source>(), rng = random.new(maze.seed +% 1)
  for at in 0..maze.width * maze.height {
    if rng.below(3) > 0 { continue }
    sources.push(Source {
      ..jet_in(at % maze.width, at / maze.width, 0.0),
      density: most * rng.float(),
      heat: most * rng.float(),
      velocity: (top_speed * (rng.float() - 0.5), top_speed * (rng.float() - 0.5)),
      last_frame: 1,
    })
  }

  sources
}

// The maze may creep, which pushes the air but takes it to no other cell.
test "with no source on and no obstacle changing place, no room's totals rise" (
  maze: Maze,
  is_creeping: Bool,
  spread: Amount,
) {
  Maze { width, height, open_sides, .. } = maze
  (most, top_speed) = each((1.0, 30.0), (1.0, 900.0), (1e-300, 90.0), (F64.max_value(), 90.0))
  keys: List<ObstacleKey> = if is_creeping { [ObstacleKey { frame: 20, x: 1 }] } else { [] }
  var simulation = Simulation.new(Scene {
    width,
    height,
    frames: 5,
    open_sides,
    sources: stirring(maze, most, top_speed),
    obstacles: [Obstacle { mask: maze.mask(), width: none, height: none, keys }],
    air: Air { ..lasting, buoyancy: 100.0 / most, weight: 4.0 / most, spread: each(0.0, spread) },
    solver: Quality { max_iterations: each(0, 200) },
  })

  _ = simulation.step()
  rooms = rooms_of(simulation.space)
  for _ in 2..=5 {
    Simulation { density, heat, .. } = copy simulation
    _ = simulation.step()
    for (before, after) in [(density, simulation.density), (heat, simulation.heat)] {
      for room in rooms {
        expect total_in(room, after, most) <= total_in(room, before, most) + 1e-12
      }
    }
  }
}

// How far each cell stands out from the two beside it, as a share of all the smoke.
fn roughness(density: Grid<Amount>) -> F64 {
  var found = 0.0
  for y in 0..density.height {
    for x in 1..density.width - 1 {
      found += (2.0 * density.at(x, y) - density.at(x - 1, y) - density.at(x + 1, y)).abs()
    }
  }

  found / density.values.sum()
}

test "cold fog lies on the floor, and isn't combed into stripes" {
  set_time_limit(120s)
  keys: List<SourceKey> = [SourceKey { frame: 2, x: 96.0 }]
  fog = Source { x: 0.0, y: 96.0, radius: 12.0, heat: 0.0, last_frame: 2, keys }
  var simulation =
    Simulation.new(Scene { width: 96, height: 96, frames: 240, open_sides: [], sources: [fog] })
  for frame in 1..=240 {
    _ = simulation.step()
    expect simulation.density.values[..96 * 72].sum() < 0.01 * simulation.density.values.sum()

    // With no swirl it's 0.08, and stripes take it to 0.27.
    if frame >= 72 { expect roughness(simulation.density) < 0.1 }
  }
}

fn energy(flow: Flow) -> F64 {
  (flow.right.values + flow.down.values).sum(speed => speed * speed)
}

test "air that's nearly calm, and that nothing pushes, never gets livelier" (maze: Maze) {
  Maze { width, height, open_sides, .. } = maze
  mask = Maze { ..maze, percent_solid: maze.percent_solid / 4 }.mask()
  (fps, swirl, cells_a_frame) =
    each((24.0, 6.0, 0.2), (24.0, 12.0, 0.002), (4.0, 1000.0, 0.2), (120.0, 1000.0, 0.1))
  var simulation = finished(Scene {
    width,
    height,
    frames: 1,
    fps,
    open_sides,
    sources: stirring(maze, 0.0, cells_a_frame * fps),
    obstacles: [Obstacle { mask, width: none, height: none }],
    air: Air { swirl },
    solver: Quality { tolerance: 1e-9 },
  })

  at_first = energy(simulation.flow)
  for _ in 0..30 {
    _ = simulation.step()
    expect energy(simulation.flow) <= at_first + 1e-12
  }
}

// Carrying can copy the fastest face's speed to all the others, so the energy may rise that far.
test "no gust runs away, however far it goes in a step" (maze: Maze) {
  Maze { width, height, open_sides, .. } = maze
  mask = Maze { ..maze, percent_solid: maze.percent_solid / 4 }.mask()
  (fps, swirl, cells_a_frame) = each((0.5, 6.0, 1e3), (24.0, 6.0, 1e6), (24.0, 1000.0, 1e4))
  var simulation = Simulation.new(Scene {
    width,
    height,
    frames: 60,
    fps,
    open_sides,
    sources: stirring(maze, 0.0, cells_a_frame * fps),
    obstacles: [Obstacle { mask, width: none, height: none }],
    air: Air { swirl },
  })

  faces = F64(simulation.flow.right.values.size + simulation.flow.down.values.size)
  for _ in 0..60 {
    expect simulation.step().is_converged
    expect energy(simulation.flow) <= faces * (cells_a_frame * fps).powi(2)
  }
}
