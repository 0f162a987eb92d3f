// The step as a whole. src/takes has the tests of each subject.
import ./numbers { Positive }
import ./projection { Quality }
import ./scene { Air }
import ./source { Source }
import ./takes/helpers { finished, puff, scene_of }

test "a step advects, decays, spreads, emits, adds the scene's forces and projects, in that order" {
  spread = each(0.0, 3.0)
  air = Air { buoyancy: 70.0, weight: 9.0, swirl: 3.0, cooling: 2.0, fading: 0.5, spread }
  jet = Source { x: 6.0, y: 18.0, radius: 3.0, density: 2.0, velocity: (20.0, -5.0) }
  scene = Scene { ..scene_of(jet, air), fps: 8.0, frames: 3, sources: [jet, jet] }
  var simulation = finished(scene)
  Simulation { space, flow: last_flow, .. } = copy simulation

  var density = advection.carry(space, space.rooms(), last_flow, simulation.density, 0.125)
  var heat = advection.carry(space, space.rooms(), last_flow, simulation.heat, 0.125)
  var flow = advection.carry_flow(space, last_flow, 0.125)
  decay(edit density, 0.5 / 8.0)
  decay(edit heat, 2.0 / 8.0)
  if spread > 0.0 {
    spreading.spread(edit density, space, 3.0 / 8.0)
    spreading.spread(edit heat, space, 3.0 / 8.0)
  }

  for seed in 0..2 {
    emitting.emit(jet.stroke(4), space, edit density, edit heat, 0.5, u64(seed))
    emitting.blow(jet.stroke(4), space, edit flow)
  }

  forces.add_swirl(edit flow, space, 3.0, 0.125)
  forces.add_buoyancy(edit flow, space, density, heat, air, 0.125)
  report = projection.project(edit flow, space, space.rooms(), scene.solver)

  expect simulation.step() == report
  expect simulation.density == density and simulation.heat == heat and simulation.flow == flow
}

test "with no forces, smoke stays put and decays at the scene's rates" {
  air = Air { buoyancy: 0.0, weight: 0.0, fading: 1.0, cooling: 3.0 }
  fps = each(2, 10)
  scene = Scene {
    ..scene_of(Source { ..puff, turbulence: 0.0 }, air),
    fps: F64(fps),
    frames: fps + 1,
  }

  simulation = finished(scene)
  expect simulation.density.at(8, 12).is_near((-1.0).exp(), 1e-12)
  expect simulation.heat.at(8, 12).is_near((-3.0).exp(), 1e-12)
}

// Doubling is exact in floats, so the frames have to be the same to the last bit.
test "every rate is per second: twice the pace at twice the frame rate gives the same frames" {
  jet = Source { x: 6.0, y: 18.0, radius: 3.0, velocity: (20.0, -5.0), turbulence: 0.0 }
  spread = each(0.0, 3.0)
  air = Air { buoyancy: 70.0, weight: 9.0, swirl: 3.0, cooling: 2.0, fading: 0.5, spread }
  slow = Scene { ..scene_of(jet, air), fps: 10.0, solver: Quality { tolerance: 0.001 } }
  fast = Scene {
    ..slow,
    fps: 20.0,
    sources: [Source { ..jet, velocity: (40.0, -10.0) }],
    air: Air {
      buoyancy: 280.0,
      weight: 36.0,
      swirl: 6.0,
      cooling: 4.0,
      fading: 1.0,
      spread: 2.0 * spread,
    },
    solver: Quality { tolerance: 0.002 },
  }

  (first, second) = (finished(slow), finished(fast))
  expect first.density == second.density and first.heat == second.heat
}

test "a scene repeats exactly, and another seed changes it" {
  scene = scene_of(puff)
  expect finished(scene).density == finished(scene).density
  expect finished(scene).density != finished(Scene { ..scene, seed: 1 }).density
}

test "the report is true of the flow that a step keeps, even while a fan blows" {
  solver = Quality { tolerance: each(0.5, 1e-7), max_iterations: each(1, 200) }
  fan = Source { ..puff, velocity: (40.0, -10.0), last_frame: none }
  var simulation = Simulation.new(Scene { ..scene_of(fan), solver })
  for _ in 0..3 {
    report = simulation.step()
    left = Grid.filled_by(16, 24, (x, y) => simulation.flow.divergence(x, y).abs())
    expect left.values.max() == report.worst_divergence
    expect report.is_converged == left.values.all(divergence => divergence < solver.tolerance)
    if solver.max_iterations == 200 { expect report.is_converged }
  }
}

test "a very long step is stable" {
  simulation = finished(Scene { ..scene_of(Source { ..puff, last_frame: none }), fps: 0.1 })
  expect simulation.density.values.all(amount => amount <= 1.0)
}

test "any sources, air and frame rate keep the density in range" (
  sources: List<Source>,
  air: Air,
  rate: Positive?,
) {
  fps = rate else 24.0
  var simulation = Simulation.new(Scene { width: 5, height: 4, frames: 3, fps, sources, air })
  keyed = sources.flat_map(source => source.keys.filter_map(key => key.density))
  most = (sources.map(source => source.density) + keyed).max() else 0.0
  for _ in 0..3 {
    report = simulation.step()
    expect report.is_converged == (report.worst_divergence < 0.0001)
    expect simulation.density.values.all(amount => 0.0 <= amount <= most)
  }
}
