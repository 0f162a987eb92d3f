import ./obstacle { Obstacle }
import ./projection { Quality }
import ./samples { Maze }
import ./scene { Air }
import ./source { Positive, Source, SourceKey }
import ./takes/helpers { stirring, finished, puff, scene_of }

fn mean_y(density: Grid<Amount>) -> F64 {
  var moment = 0.0, total = 0.0
  for at, amount in density.values {
    moment += amount * (F64(at / density.width) + 0.5)
    total += amount
  }

  moment / total
}

test "hot smoke rises, and cold smoke sinks" {
  expect mean_y(finished(scene_of(puff)).density) < 11.0
  expect mean_y(finished(scene_of(Source { ..puff, heat: 0.0 }, Air { weight: 60.0 })).density)
    > 13.0
}

test "with no forces, smoke stays put and decays at the scene's rates" {
  air = Air { buoyancy: 0.0, weight: 0.0, fading: 1.0, cooling: 3.0 }
  fps = each(2, 10)
  scene = Scene {
    ..scene_of(Source { ..puff, turbulence: 0.0 }, air),
    fps: F64(fps),
    frames: fps + 1,
  }

  simulation = finished(scene)
  expect simulation.density.at(8, 12).is_near((-1.0).exp(), 1e-12)
  expect simulation.heat.at(8, 12).is_near((-3.0).exp(), 1e-12)
}

test "a step advects, decays, spreads, emits, adds the scene's forces and projects, in that order" {
  spread = each(0.0, 3.0)
  air = Air { buoyancy: 70.0, weight: 9.0, swirl: 3.0, cooling: 2.0, fading: 0.5, spread }
  jet = Source { x: 6.0, y: 18.0, radius: 3.0, density: 2.0, velocity: (20.0, -5.0) }
  scene = Scene { ..scene_of(jet, air), fps: 8.0, frames: 3, sources: [jet, jet] }
  var simulation = finished(scene)
  Simulation { space, flow: last_flow, .. } = copy simulation

  var density = advection.carry(space, space.rooms(), last_flow, simulation.density, 0.125)
  var heat = advection.carry(space, space.rooms(), last_flow, simulation.heat, 0.125)
  var flow = advection.carry_flow(space, last_flow, 0.125)
  decay(edit density, 0.5 / 8.0)
  decay(edit heat, 2.0 / 8.0)
  if spread > 0.0 {
    spreading.spread(edit density, space, 3.0 / 8.0)
    spreading.spread(edit heat, space, 3.0 / 8.0)
  }

  for seed in 0..2 {
    jet.stroke(4).emit(space, edit density, edit heat, 0.5, u64(seed))
    jet.stroke(4).blow(space, edit flow)
  }

  forces.add_swirl(edit flow, space, 3.0, 0.125)
  forces.add_buoyancy(edit flow, space, density, heat, air, 0.125)
  report = projection.project(edit flow, space, space.rooms(), scene.solver)

  expect simulation.step() == report
  expect simulation.density == density and simulation.heat == heat and simulation.flow == flow
}

test "more swirl leaves a fast flow livelier, up to half of the frame rate" {
  gust = Source { ..puff, velocity: (30.0, -90.0) }
  energies =
    [0.0, 4.0, 12.0, 500.0].map(swirl => { energy(finished(scene_of(gust, Air { swirl })).flow) })

  expect energies[0] < energies[1] < energies[2] and energies[2] == energies[3]
}

// Doubling is exact in floats, so the frames have to be the same to the last bit.
test "every rate is per second: twice the pace at twice the frame rate gives the same frames" {
  jet = Source { x: 6.0, y: 18.0, radius: 3.0, velocity: (20.0, -5.0), turbulence: 0.0 }
  spread = each(0.0, 3.0)
  air = Air { buoyancy: 70.0, weight: 9.0, swirl: 3.0, cooling: 2.0, fading: 0.5, spread }
  slow = Scene { ..scene_of(jet, air), fps: 10.0, solver: Quality { tolerance: 0.001 } }
  fast = Scene {
    ..slow,
    fps: 20.0,
    sources: [Source { ..jet, velocity: (40.0, -10.0) }],
    air: Air {
      buoyancy: 280.0,
      weight: 36.0,
      swirl: 6.0,
      cooling: 4.0,
      fading: 1.0,
      spread: 2.0 * spread,
    },
    solver: Quality { tolerance: 0.002 },
  }

  (first, second) = (finished(slow), finished(fast))
  expect first.density == second.density and first.heat == second.heat
}

test "a scene repeats exactly, and another seed changes it" {
  scene = scene_of(puff)
  expect finished(scene).density == finished(scene).density
  expect finished(scene).density != finished(Scene { ..scene, seed: 1 }).density
}

test "a very long step is stable" {
  simulation = finished(Scene { ..scene_of(Source { ..puff, last_frame: none }), fps: 0.1 })
  expect simulation.density.values.all(amount => amount <= 1.0)
}

test "strong swirl doesn't blow up a sealed room, at any frame rate" {
  gust = Source { ..puff, velocity: (30.0, -90.0) }
  scene = scene_of(each(puff, gust), Air { swirl: 1000.0 })
  fps = each(0.5, 24.0)
  flow = finished(Scene { ..scene, fps, frames: 150, open_sides: [] }).flow
  expect flow.down.values.all(speed => speed.abs() / fps < 24.0)
}

test "any sources, air and frame rate keep the density in range" (
  sources: List<Source>,
  air: Air,
  rate: Positive?,
) {
  fps = rate else 24.0
  var simulation = Simulation.new(Scene { width: 5, height: 4, frames: 3, fps, sources, air })
  keyed = sources.flat_map(source => source.keys.filter_map(key => key.density))
  most = (sources.map(source => source.density) + keyed).max() else 0.0
  for _ in 0..3 {
    report = simulation.step()
    expect report.is_converged == (report.worst_divergence < 0.0001)
    expect simulation.density.values.all(amount => 0.0 <= amount <= most)
  }
}

test "the report is true of the flow that a step keeps, even while a fan blows" {
  solver = Quality { tolerance: each(0.5, 1e-7), max_iterations: each(1, 200) }
  fan = Source { ..puff, velocity: (40.0, -10.0), last_frame: none }
  var simulation = Simulation.new(Scene { ..scene_of(fan), solver })
  for _ in 0..3 {
    report = simulation.step()
    left = Grid.filled_by(16, 24, (x, y) => simulation.flow.divergence(x, y).abs())
    expect left.values.max() == report.worst_divergence
    expect report.is_converged == left.values.all(divergence => divergence < solver.tolerance)
    if solver.max_iterations == 200 { expect report.is_converged }
  }
}

// How far each cell stands out from the two beside it, as a share of all the smoke.
fn roughness(density: Grid<Amount>) -> F64 {
  var found = 0.0
  for y in 0..density.height {
    for x in 1..density.width - 1 {
      found += (2.0 * density.at(x, y) - density.at(x - 1, y) - density.at(x + 1, y)).abs()
    }
  }

  found / density.values.sum()
}

test "cold fog lies on the floor, and isn't combed into stripes" {
  set_time_limit(120s)
  keys: List<SourceKey> = [SourceKey { frame: 2, x: 96.0 }]
  fog = Source { x: 0.0, y: 96.0, radius: 12.0, heat: 0.0, last_frame: 2, keys }
  var simulation =
    Simulation.new(Scene { width: 96, height: 96, frames: 240, open_sides: [], sources: [fog] })
  for frame in 1..=240 {
    _ = simulation.step()
    expect simulation.density.values[..96 * 72].sum() < 0.01 * simulation.density.values.sum()

    // With no swirl it's 0.08, and stripes take it to 0.27.
    if frame >= 72 { expect roughness(simulation.density) < 0.1 }
  }
}

fn energy(flow: Flow) -> F64 {
  (flow.right.values + flow.down.values).sum(speed => speed * speed)
}

test "air that's nearly calm, and that nothing pushes, never gets livelier" (maze: Maze) {
  Maze { width, height, open_sides, .. } = maze
  mask = Maze { ..maze, percent_solid: maze.percent_solid / 4 }.mask()
  (fps, swirl, cells_a_frame) =
    each((24.0, 6.0, 0.2), (24.0, 12.0, 0.002), (4.0, 1000.0, 0.2), (120.0, 1000.0, 0.1))
  var simulation = finished(Scene {
    width,
    height,
    frames: 1,
    fps,
    open_sides,
    sources: stirring(maze, 0.0, cells_a_frame * fps),
    obstacles: [Obstacle { mask, width: none, height: none }],
    air: Air { swirl },
    solver: Quality { tolerance: 1e-9 },
  })

  at_first = energy(simulation.flow)
  for _ in 0..30 {
    _ = simulation.step()
    expect energy(simulation.flow) <= at_first + 1e-12
  }
}

// Carrying can copy the fastest face's speed to all the others, so the energy may rise that far.
test "no gust runs away, however far it goes in a step" (maze: Maze) {
  Maze { width, height, open_sides, .. } = maze
  mask = Maze { ..maze, percent_solid: maze.percent_solid / 4 }.mask()
  (fps, swirl, cells_a_frame) = each((0.5, 6.0, 1e3), (24.0, 6.0, 1e6), (24.0, 1000.0, 1e4))
  var simulation = Simulation.new(Scene {
    width,
    height,
    frames: 60,
    fps,
    open_sides,
    sources: stirring(maze, 0.0, cells_a_frame * fps),
    obstacles: [Obstacle { mask, width: none, height: none }],
    air: Air { swirl },
  })

  faces = F64(simulation.flow.right.values.size + simulation.flow.down.values.size)
  for _ in 0..60 {
    expect simulation.step().is_converged
    expect energy(simulation.flow) <= faces * (cells_a_frame * fps).powi(2)
  }
}
