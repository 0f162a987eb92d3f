import ./samples { Maze, gusts }

test "buoyancy pushes a cell's top and bottom faces, unless they're walls" {
  space = Space.empty(1, 2, [:top])
  var flow = Flow.still(space)
  density = Grid<Amount> { width: 1, height: 2, values: [0.0, 2.0] }
  heat = Grid<Amount> { width: 1, height: 2, values: [1.0, 0.0] }
  add_buoyancy(edit flow, space, density, heat, Air { buoyancy: 40.0, weight: 4.0 }, 0.5)
  expect flow.down.values == [-10.0, -8.0, 0.0]
  expect flow.right.values.all(speed => speed == 0.0)
}

test "swirl speeds up an eddy, whichever way it turns" {
  space = Space.empty(12, 12, [])
  turn = each(-20.0, 20.0)
  eddy = Flow.filled_by(
    space,
    point => -turn * (point.y - 6.0) * bump(point),
    point => turn * (point.x - 6.0) * bump(point),
  )

  var flow = copy eddy
  add_swirl(edit flow, space, 2.0, 0.1)
  point = each(vec2(7.0, 6.0), vec2(5.0, 6.0), vec2(6.0, 7.0), vec2(6.0, 5.0))
  expect flow.velocity_through_walls(point).dot(eddy.velocity_through_walls(point))
    > 1.1 * eddy.velocity_through_walls(point).length_squared()
}

fn bump(point: Vector) -> F64 { (-(point - vec2(6.0, 6.0)).length_squared() / 8.0).exp() }

test "swirl leaves an even wind alone" {
  space = Space.empty(5, 5, [:left, :right, :top, :bottom])
  wind = Flow.filled_by(space, _ => 3.0, _ => -2.0)
  var flow = copy wind
  add_swirl(edit flow, space, 6.0, 1.0)
  expect flow == wind
}

test "swirl adds its share of an eddy's spin, up to a half in one step, and less in slow air" {
  // Each cell has a quarter of the spin, and gives half its diagonal push to a face. At a `turn` of
  // 16, its air moves one cell along each axis in the step.
  space = Space.empty(2, 2, [])
  (turn, swirl, share) = each(
    (32.0, 0.0, 0.0),
    (32.0, 1.0, 0.25),
    (32.0, 2.0, 0.5),
    (32.0, 99.0, 0.5),
    (256.0, 99.0, 0.125),  // That's a push of 4 cells a frame.
    (16.0, 99.0, 0.5),
    (8.0, 99.0, 0.125),
    (8.0, 0.25, 0.0625),
    (2.0, 1.0, 0.0078125),
  )

  eddy = Flow.filled_by(space, point => turn * (1.0 - point.y), point => turn * (point.x - 1.0))
  var flow = copy eddy
  add_swirl(edit flow, space, Amount(swirl), 0.25)
  for at, speed in flow.right.values + flow.down.values {
    before = (eddy.right.values + eddy.down.values)[at]
    expect speed.is_near(before * (1.0 + share * F64(0.5).sqrt()), 1e-12)
  }
}

test "swirl does the same in a mirror, so it favors no side of a wall" (maze: Maze) {
  space = Maze { ..maze, open_sides: [], percent_solid: maze.percent_solid / 3 }.space()
  (width, height) = (maze.width, maze.height)
  is_across = each(true, false)
  turn = if is_across { vec2(-1.0, 1.0) } else { vec2(1.0, -1.0) }
  var mirror = copy space
  mirror.solid = Grid.filled_by(width, height, (x, y) => {
    if is_across { space.solid.at(width - 1 - x, y) } else { space.solid.at(x, height - 1 - y) }
  })

  far = if is_across { vec2(F64(width), 0.0) } else { vec2(0.0, F64(height)) }
  var flow = gusts(space, each(5.0, 50.0))
  var image = reflected(flow, mirror, far, turn)
  add_swirl(edit flow, space, 2.0, 0.1)
  add_swirl(edit image, mirror, 2.0, 0.1)
  wanted = reflected(flow, mirror, far, turn)
  for at, speed in image.right.values { expect (speed - wanted.right.values[at]).abs() < 1e-9 }
  for at, speed in image.down.values { expect (speed - wanted.down.values[at]).abs() < 1e-9 }
}

// The flow in a mirror that shows each point at `far + point * turn`.
fn reflected(flow: Flow, mirror: Space, far: Vector, turn: Vector) -> Flow {
  Flow.filled_by(
    mirror,
    point => turn.x * flow.right_through_walls(far + point * turn),
    point => turn.y * flow.down_through_walls(far + point * turn),
  )
}
