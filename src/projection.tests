import ./samples { Maze, gusts, rooms_of, spliced }

fn projected(take flow: Flow, space: Space, quality: Quality) -> (Flow, Report) {
  report = project(edit flow, space, space.rooms(), quality)
  (flow, report)
}

// Adds each face's speed to the cell that it leaves, and takes it from the cell that it enters.
fn worst_leak(flow: Flow, space: Space) -> F64 {
  var leaks = Map<(Int, Int), F64>(), worst = 0.0
  for at, speed in flow.right.values {
    (x, y) = (at % flow.right.width, at / flow.right.width)
    leaks.get_or_insert((x - 1, y), 0.0) += speed
    leaks.get_or_insert((x, y), 0.0) -= speed
  }

  for at, speed in flow.down.values {
    (x, y) = (at % flow.down.width, at / flow.down.width)
    leaks.get_or_insert((x, y - 1), 0.0) += speed
    leaks.get_or_insert((x, y), 0.0) -= speed
  }

  for (x, y), leak in leaks {
    if space.solid.contains(x, y) { worst = max(worst, leak.abs()) }
  }

  worst
}

test "any maze converges, and no air crosses its walls" (maze: Maze) {
  space = maze.space()
  (flow, report) = projected(gusts(space, 100.0), space, Quality { tolerance: 1e-8 })
  expect report.is_converged
  expect worst_leak(flow, space) < 1e-8
  for y in 0..space.height() {
    for x in 0..space.width() {
      if not space.is_left_face_open(x, y) { expect flow.right.at(x, y) == 0.0 }
      if not space.is_top_face_open(x, y) { expect flow.down.at(x, y) == 0.0 }
    }
  }
}

test "a search that's cut short reports what's really left" (maze: Maze) {
  space = maze.space()
  quality = Quality { max_iterations: each(0..=2) }
  (flow, report) = projected(gusts(space, 100.0), space, quality)
  expect report.worst_divergence.is_near(worst_leak(flow, space), 1e-12)
  expect report.is_converged or report.iterations == quality.max_iterations
}

test "a tolerance that floats can't reach leaves a good flow" (maze: Maze) {
  space = maze.space()
  quality = Quality { tolerance: 1e-300, max_iterations: 10_000 }
  (_, report) = projected(gusts(space, 100.0), space, quality)
  expect report.worst_divergence < 1e-9
  expect report.iterations < 200
}

test "the search stops once only rounding is left" (maze: Maze) {
  space = maze.space()
  iterations = [1e-20, 1e-300].map(tolerance => {
    projected(gusts(space, 100.0), space, Quality { tolerance }).1.iterations
  })

  expect iterations[0] == iterations[1]
}

test "rounding in a sealed room doesn't derail the search" {
  // The second runs away unless the room is balanced again after each iteration.
  space = each(
    Maze { width: 11, height: 6, open_sides: [], percent_solid: 15, seed: 16 },
    Maze { width: 11, height: 7, open_sides: [], percent_solid: 6, seed: 3 },
  ).space()
  (_, report) = projected(gusts(space, 100.0), space, Quality { tolerance: 1e-300 })
  expect report.worst_divergence < 1e-9
}

test "air in a pipe takes its mean speed" {
  space = Space.empty(3, 1, [:left, :right])
  uneven = Flow.filled_by(space, point => point.x * point.x, _ => 0.0)
  (flow, _) = projected(uneven, space, Quality { tolerance: 1e-12 })
  for speed in flow.right.values { expect speed.is_near((0.0 + 1.0 + 4.0 + 9.0) / 4.0, 1e-9) }
}

test "a whirl is kept, and a squeeze on top of it is removed" {
  space = Space.empty(2, 2, [])
  mixed =
    Flow.filled_by(space, point => 3.0 + 2.0 * (point.y - 1.0), point => 2.0 * (1.0 - point.x))
  (flow, _) = projected(mixed, space, Quality { tolerance: 1e-12 })
  expect flow.right.at(1, 0).is_near(-1.0, 1e-9) and flow.right.at(1, 1).is_near(1.0, 1e-9)
  expect flow.down.at(0, 1).is_near(1.0, 1e-9) and flow.down.at(1, 1).is_near(-1.0, 1e-9)
}

test "a divergence that equals the tolerance has failed" {
  space = Space.empty(1, 1, [:right])
  flow = Flow.filled_by(space, _ => 0.5, _ => 0.0)
  (_, report) = projected(flow, space, Quality { tolerance: 0.5, max_iterations: 0 })
  expect report == Report { worst_divergence: 0.5, iterations: 0, is_converged: false }
}

test "a flow that has overflowed is marked as failed" {
  space = Space.empty(3, 3, [:top])
  var flow = Flow.still(space)
  flow.right.set(1, 1, each(F64.nan(), F64.infinity()))
  expect not projected(flow, space, Quality {}).1.is_converged
}

test "a larger grid takes few more iterations" {
  size = each(16, 50, 129)
  space = Space.empty(size, size, [:top])
  (_, report) = projected(gusts(space, 100.0), space, Quality {})
  expect report.is_converged and report.iterations <= 10
}

test "each room gets the whole limit, and the report counts the one that took most" (maze: Maze) {
  space = maze.space()
  quality = Quality { max_iterations: each(2, 200) }
  gust = gusts(space, 100.0)
  (flow, report) = projected(gust, space, quality)
  var most = 0
  for room in rooms_of(space) {
    (alone, own) = projected(spliced(room, gust, Flow.still(space)), space, quality)
    expect spliced(room, alone, flow) == flow
    most = max(most, own.iterations)
  }

  expect report.iterations == most
}
