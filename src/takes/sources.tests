// When and where a source acts, and how a wall stops it.
import server/scenarios
import ../numbers { Finite }
import ../obstacle { Obstacle }
import ../scene { Air, Scene }
import ../simulation { Simulation }
import ../source { Source, SourceKey }
import ./helpers {
  expect_rows, expect_unsolved, fan_at, finished, jar_with, plain_box, puff, scene_of, solid,
}

test "there's no smoke before a source's first frame" {
  var simulation = Simulation.new(scene_of(Source { ..puff, first_frame: 3, last_frame: 3 }))
  for frame in 1..=4 {
    _ = simulation.step()
    expect simulation.density.values.any(amount => amount > 0.0) == (frame >= 3)
  }
}

// The wind shows at the one face between the two cells.
test "a fan's wind follows the keys that name it" with scenarios {
  keys: List<SourceKey> = [
    SourceKey { frame: 3, velocity: (4.0, 0.0) },
    SourceKey { frame: 4, radius: 20.0 },
    SourceKey { frame: 5, velocity: (2.0, 0.0) },
  ]

  fan = Source { ..fan_at(1.0, 0.5, 16.0, (0.0, 0.0)), keys }
  scene = Scene { ..plain_box(2, 1), fps: 4.0, sources: [fan] }
  expect_unsolved(scene, [0.0, 2.0, 4.0, 3.0, 2.0, 2.0])
}

test "a jar's floor stops a source whose disc reaches past it, even if the jar has no lid" {
  var scene = Scene { ..jar_with(Source { x: 8.0, y: 10.5, radius: 3.0 }), frames: 1 }
  if each(false, true) { scene.obstacles[0].mask[0] = "#........#" }
  simulation = finished(scene)
  Simulation { density, heat, .. } = simulation
  expect density.at(8, 11) > 0.0
  for y in 12..24 {
    for x in 0..16 { expect density.at(x, y) == 0.0 and heat.at(x, y) == 0.0 }
  }
}

test "the sky stays clear behind a wall that a source's disc spans" with scenarios {
  input = `
    {"width": 5, "height": 1, "frames": 1, "open_sides": [],
     "sources": [{"x": 1.5, "y": 0.5, "radius": 3, "density": 50, "heat": 0, "turbulence": 0}],
     "obstacles": [{"x": 2, "mask": ["#"]}],
     "look": {"smoke": "#414243", "obstacle": "#313233", "top": "#78797a", "bottom": "#78797a"}}
    `

  expect_rows(input, ["ABCABC123xyzxyz"])
}

// The fire's own room is one cell, which has no open face.
test "a fire lifts no air behind a wall" with scenarios {
  fire = Source { x: 0.5, y: 0.5, radius: 8.0, turbulence: 0.0 }
  scene = Scene { ..plain_box(1, 4), sources: [fire], obstacles: [solid(["#"], y: 1)] }
  expect_unsolved(scene, [0.0])
}

// Above the wall is one row, where only the wind across shows. Below it are two, so a corner there
// shows the sum of the speeds across and down.
test "a fan blows on its own side of a wall, and round it only within its disc" with scenarios {
  (wall, y, radius, down, divergence) = each(
    ("##", 1.5, 16.0, 3.0, 1.0),  // It's in the middle of the wall, so the upper side wins.
    ("##", 1.75, 16.0, -1.0, 1.0 + 1.0),  // It's nearer to the lower side.
    ("##", -2.0, 16.0, 3.0, 1.0),  // It's above the grid.
    ("#######.", 0.5, 4.0, 3.0, 1.0),  // Its disc doesn't reach the gap.
    ("#######.", 0.5, 16.0, 3.0, 1.0 + 3.0),  // This one does.
  )

  fan = fan_at(1.0, y, radius, (1.0, down))
  scene = Scene { ..plain_box(wall.size, 4), sources: [fan], obstacles: [solid([wall], y: 1)] }
  expect_unsolved(scene, [divergence])
}

// The gap becomes two cells wide, so it has a face to blow across.
test "a fan blows in the gap of an enlarged mask" with scenarios {
  (fan, wall) = (fan_at(4.0, 0.5, 16.0, (2.0, 0.0)), Obstacle { ..solid(["###.###"]), width: 8 })
  expect_unsolved(Scene { ..plain_box(8, 1), sources: [fan], obstacles: [wall] }, [2.0])
}

// The mask's one # is in the second of its four cells. That leaves the stronger fan a room of one
// cell, with no face to blow across.
test "a shrunken mask's thin wall keeps two fans apart" with scenarios {
  fans: List<Source> = [fan_at(3.5, 0.5, 16.0, (2.0, 0.0)), fan_at(0.5, 0.5, 16.0, (5.0, 0.0))]
  wall = Obstacle { ..solid(["....#..........."]), width: 4 }
  expect_unsolved(Scene { ..plain_box(4, 1), sources: fans, obstacles: [wall] }, [2.0])
}

// A small source starts at the left end of a corridor that's nine cells long. Air can only go up or
// down by a pit in the middle of the floor.
fn corridor_with(keys: List<SourceKey>, velocity: (Finite, Finite)? = none) -> Scene {
  source = Source { ..fan_at(0.5, 0.5, 0.25, velocity), keys }
  Scene { ..plain_box(9, 2), fps: 4.0, sources: [source], obstacles: [solid(["####.####"], y: 1)] }
}

// In frame 2, the trail leaves a heat of 1 over the pit, and there's none in it. So the face
// between them gets half of 16 * 1 / 4.
test "a thrown source heats the air all along its trail" with scenarios {
  scene = corridor_with([SourceKey { frame: 2, x: 8.5 }, SourceKey { frame: 3, heat: 2.0 }])
  expect_unsolved(Scene { ..scene, air: Air { ..scene.air, buoyancy: 16.0 } }, [0.0, 2.0])
}

// Only the wind of 1 past the wall shows. A trail that reached the pit would blow 4 down it.
test "a wall cuts off the part of a trail that's behind it" with scenarios {
  var scene = corridor_with([SourceKey { frame: 2, x: 8.5, velocity: (1.0, 4.0) }], (0.0, 0.0))
  scene.obstacles.push(solid(["#"], x: 6))
  expect_unsolved(scene, [0.0, 1.0])
}
