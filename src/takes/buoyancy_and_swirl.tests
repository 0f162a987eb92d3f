// Heat lifts the air and smoke weighs it down. Swirl keeps its eddies turning, but never runs away.
import server/scenarios
import ../amount { Amount }
import ../flow { Flow }
import ../grid { Grid }
import ../numbers { Positive }
import ../projection { Quality }
import ../samples { Maze }
import ../scene { Air, Scene }
import ../simulation { Simulation }
import ../source { Source, SourceKey }
import ./helpers {
  expect_unsolved, fan_at, finished, maze_with, plain_box, puff, scene_of, stirring,
}

fn mean_y(density: Grid<Amount>) -> F64 {
  var moment = 0.0, total = 0.0
  for at, amount in density.values {
    moment += amount * (F64(at / density.width) + 0.5)
    total += amount
  }

  moment / total
}

fn energy(flow: Flow) -> F64 {
  (flow.right.values + flow.down.values).sum(speed => speed * speed)
}

// How far each cell stands out from the two beside it, as a share of all the smoke.
fn roughness(density: Grid<Amount>) -> F64 {
  var found = 0.0
  for y in 0..density.height {
    for x in 1..density.width - 1 {
      found += (2.0 * density.at(x, y) - density.at(x - 1, y) - density.at(x + 1, y)).abs()
    }
  }

  found / density.values.sum()
}

test "hot smoke rises, and cold smoke sinks" {
  expect mean_y(finished(scene_of(puff)).density) < 11.0
  expect mean_y(finished(scene_of(Source { ..puff, heat: 0.0 }, Air { weight: 60.0 })).density)
    > 13.0
}

test "cold fog lies on the floor, and isn't combed into stripes" {
  set_time_limit(120s)
  keys: List<SourceKey> = [SourceKey { frame: 2, x: 96.0 }]
  fog = Source { x: 0.0, y: 96.0, radius: 12.0, heat: 0.0, last_frame: 2, keys }
  var simulation =
    Simulation.new(Scene { width: 96, height: 96, frames: 240, open_sides: [], sources: [fog] })
  for frame in 1..=240 {
    _ = simulation.step()
    expect simulation.density.values[..96 * 72].sum() < 0.01 * simulation.density.values.sum()

    // With no swirl it's 0.08, and stripes take it to 0.27.
    if frame >= 72 { expect roughness(simulation.density) < 0.1 }
  }
}

// A wind of 4 blows along the upper of two rows. Its middle cell has a spin of 2, and its air moves
// a cell in the step, so it gets a quarter of that. Each of its two faces takes half.
test "the default swirl speeds up a wind beside still air" with scenarios {
  fans = [0.5, 1.5, 2.5].map(x => fan_at(x, 0.5, 0.25, (4.0, 0.0)))
  expect_unsolved(Scene { ..plain_box(3, 2), fps: 4.0, sources: fans, air: Air {} }, [4.0 + 0.25])
}

test "more swirl leaves a fast flow livelier, up to half of the frame rate" {
  gust = Source { ..puff, velocity: (30.0, -90.0) }
  energies =
    [0.0, 4.0, 12.0, 500.0].map(swirl => { energy(finished(scene_of(gust, Air { swirl })).flow) })

  expect energies[0] < energies[1] < energies[2] and energies[2] == energies[3]
}

test "strong swirl doesn't blow up a sealed room, at any frame rate" {
  gust = Source { ..puff, velocity: (30.0, -90.0) }
  scene = scene_of(each(puff, gust), Air { swirl: 1000.0 })
  fps = each(0.5, 24.0)
  flow = finished(Scene { ..scene, fps, frames: 150, open_sides: [] }).flow
  expect flow.down.values.all(speed => speed.abs() / fps < 24.0)
}

// Clear air that's stirred in frame 1, in a maze with a quarter of its solids, so eddies have room.
fn stirred(maze: Maze, fps: Positive, swirl: Amount, cells_a_frame: F64) -> Scene {
  roomy = Maze { ..maze, percent_solid: maze.percent_solid / 4 }
  Scene {
    ..maze_with(roomy, stirring(maze, 0.0, cells_a_frame * fps), frames: 1),
    fps,
    air: Air { swirl },
  }
}

test "air that's nearly calm, and that nothing pushes, never gets livelier" (maze: Maze) {
  (fps, swirl, cells_a_frame) =
    each((24.0, 6.0, 0.2), (24.0, 12.0, 0.002), (4.0, 1000.0, 0.2), (120.0, 1000.0, 0.1))
  scene = Scene { ..stirred(maze, fps, swirl, cells_a_frame), solver: Quality { tolerance: 1e-9 } }
  var simulation = finished(scene)
  at_first = energy(simulation.flow)
  for _ in 0..30 {
    _ = simulation.step()
    expect energy(simulation.flow) <= at_first + 1e-12
  }
}

// Carrying can copy the fastest face's speed to all the others, so the energy may rise that far.
test "no gust runs away, however far it goes in a step" (maze: Maze) {
  (fps, swirl, cells_a_frame) = each((0.5, 6.0, 1e3), (24.0, 6.0, 1e6), (24.0, 1000.0, 1e4))
  var simulation = Simulation.new(stirred(maze, fps, swirl, cells_a_frame))
  faces = F64(simulation.flow.right.values.size + simulation.flow.down.values.size)
  for _ in 0..60 {
    expect simulation.step().is_converged
    expect energy(simulation.flow) <= faces * (cells_a_frame * fps).powi(2)
  }
}
