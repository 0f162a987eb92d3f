// How far smoke and heat spread, and when in the step.
import server/scenarios
import ../amount { Amount }
import ../flow { Flow }
import ../obstacle { ObstacleKey }
import ../scene { Air, Scene }
import ../simulation { Simulation }
import ../source { Source }
import ../space { Length, Side }
import ./helpers {
  Weighed, calm, expect_unsolved, finished, haze_at, puff, scene_of, solid, speck_in, weighing,
}

// At a full share, each of the eight neighbors gets a ninth of 72. At half of that, each gets 4.
test "in calm air, smoke and heat spread by spread / fps, or all the way, and the air stays still" {
  (spread, middle, beside) =
    each((0.0, 72.0, 0.0), (12.0, 40.0, 4.0), (24.0, 8.0, 8.0), (1e300, 8.0, 8.0))
  speck = Source { ..speck_in(8, 8, 72.0), heat: 36.0 }
  simulation = finished(Scene { ..scene_of(speck, Air { ..calm, spread }), frames: 2 })
  Simulation { density, heat, flow, space, .. } = simulation
  expect density.at(8, 8) == middle and density.at(7, 8) == beside and density.at(9, 9) == beside
  expect density.values.sum() == 72.0
  expect heat.values == density.values.map(amount => amount / 2.0)
  expect flow == Flow.still(space)
}

test "a speck ends as a haze of the same total, from a corner or from the middle" {
  at = each(0, 4)
  speck = speck_in(at, at, 81.0)
  air = Air { ..calm, spread: 24.0 }
  simulation = finished(Scene { width: 9, height: 9, frames: 300, sources: [speck], air })
  Simulation { density, heat, .. } = simulation
  expect (density.values.sum() - 81.0).abs() < 1e-9 and heat == density
  expect density.values.all(amount => (amount - 1.0).abs() < 0.001)
}

test "a puff in a quiet room thins into an even haze" {
  scene = Scene { ..scene_of(puff, Air { ..calm, spread: 24.0 }), height: 16, open_sides: [] }
  var simulation = finished(Scene { ..scene, frames: 1 })
  for _ in 0..600 {
    thickest = simulation.density.values.max() else panic("it has no cells")
    _ = simulation.step()
    expect simulation.density.values.all(amount => amount <= thickest)
  }

  haze = simulation.density.at(0, 0)
  expect haze > 0.01 and simulation.density.values.all(amount => amount.is_near(haze, 0.001))
}

// The rest weigh what one step of spreading leaves, at 4 frames a second. With faces that have the
// mean of their two cells, a cell's divergence is half of the difference between the cells above
// and below it. On a floor or under a ceiling, it's half of the sum of the cell and the next one.

// The grid's sides are the usual ones, so only its floor is a wall.
fn open_square(weighed: Weighed, size: Length, source: Source) -> Scene {
  Scene { ..weighing(weighed, size, size, [source]), open_sides: [:left, :right, :top] }
}

fn spreading_at(spread: Amount, scene: Scene) -> Scene {
  Scene { ..scene, air: Air { ..scene.air, spread } }
}

// The speck keeps 40 at half a share, and 8 at a full one. Two cells above it, there's nothing.
test "smoke weighs on the air where it has spread to, which is at most all the way" with scenarios {
  (spread, kept) = each((2.0, 40.0), (100.0, 8.0))
  scene = spreading_at(spread, open_square(:smoke, 5, speck_in(2, 2, 72.0)))
  expect_unsolved(scene, [0.0, kept / 2.0])
}

// At a quarter of a share, three neighbors get 2 each, and it keeps 66. Two cells below, there's
// nothing.
test "heat in a corner loses none to the places off the grid" with scenarios {
  expect_unsolved(spreading_at(1.0, open_square(:heat, 4, speck_in(0, 0, 72.0))), [0.0, 66.0 / 2.0])
}

// At half a share, three neighbors get 8 each, and it keeps 120. It's on the floor.
test "heat on the floor loses none by an open side" with scenarios {
  scene = Scene { ..weighing(:heat, 3, 3, [speck_in(0, 2, 144.0)]), open_sides: [:left, :right] }
  expect_unsolved(spreading_at(2.0, scene), [0.0, (120.0 + 8.0) / 2.0])
}

// Its one neighbor gets 8, and it keeps 64. It's under the ceiling.
test "smoke at the end of a pipe gives a ninth to the next cell" with scenarios {
  scene = spreading_at(4.0, weighing(:smoke, 1, 3, [speck_in(0, 0, 72.0)]))
  expect_unsolved(scene, [0.0, (64.0 + 8.0) / 2.0])
}

// Five neighbors get 8 each, and it keeps 32. It's on top of a solid.
test "smoke gives nothing to a cell that it only touches between two solids" with scenarios {
  scene = Scene {
    ..weighing(:smoke, 3, 3, [speck_in(1, 1, 72.0)]),
    obstacles: [solid(["...", "..#", ".#."])],
  }

  expect_unsolved(spreading_at(4.0, scene), [0.0, (32.0 + 8.0) / 2.0])
}

// Five neighbors get 280 each, and it keeps 1,120. It's on top of the solids.
test "smoke loses none to the solids beside it" with scenarios {
  scene = Scene {
    ..open_square(:smoke, 5, speck_in(2, 2, 2520.0)),
    obstacles: [solid(["###"], 1, 3)],
  }

  expect_unsolved(spreading_at(4.0, scene), [0.0, (1120.0 + 280.0) / 2.0])
}

// Its own cell has 72 of each again, which cancel. That leaves the 4 in each neighbor.
test "a source tops up its cells after they've spread" with scenarios {
  source = Source { ..speck_in(2, 2, 72.0), last_frame: none }
  expect_unsolved(spreading_at(2.0, open_square(:smoke, 5, source)), [0.0, 4.0 / 2.0])
}

// At three quarters of a share, each neighbor gets 6. The rest is lost under the obstacle.
test "smoke spreads before an obstacle lands on it" with scenarios {
  falling = solid(["#"], 2, -1, [ObstacleKey { frame: 2, y: 2 }])
  scene = Scene { ..open_square(:smoke, 5, speck_in(2, 2, 72.0)), obstacles: [falling] }
  expect_unsolved(spreading_at(3.0, scene), [0.0, 6.0 / 2.0])
}

// The cell on top of the solids still has 6, and so has the one above it.
test "an even haze stays even beside solids and open sides" with scenarios {
  haze = Source { ..haze_at(2.5, 1.5), radius: 100.0, density: 6.0, heat: 6.0 }
  scene = Scene {
    ..weighing(:smoke, 5, 4, [haze]),
    open_sides: Side.all,
    obstacles: [solid(["#", "#"], 2, 2)],
  }

  expect_unsolved(spreading_at(3.0, scene), [0.0, (6.0 + 6.0) / 2.0])
}
