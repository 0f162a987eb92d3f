test "buoyancy pushes a cell's top and bottom faces, unless they're walls" {
  space = Space.empty(1, 2, [:top])
  var flow = Flow.still(space)
  density = Grid<Amount> { width: 1, height: 2, values: [0.0, 2.0] }
  heat = Grid<Amount> { width: 1, height: 2, values: [1.0, 0.0] }
  add_buoyancy(edit flow, space, density, heat, Air { buoyancy: 40.0, weight: 4.0 }, 0.5)
  expect flow.down.values == [-10.0, -8.0, 0.0]
  expect flow.right.values.all(speed => speed == 0.0)
}

test "swirl speeds up an eddy, whichever way it turns" {
  space = Space.empty(12, 12, [])
  turn = each(-1.0, 1.0)
  eddy = Flow.filled_by(
    space,
    point => -turn * (point.y - 6.0) * bump(point),
    point => turn * (point.x - 6.0) * bump(point),
  )

  var flow = copy eddy
  add_swirl(edit flow, space, 2.0, 0.1)
  point = each(vec2(7.0, 6.0), vec2(5.0, 6.0), vec2(6.0, 7.0), vec2(6.0, 5.0))
  expect flow.at(point).dot(eddy.at(point)) > 1.1 * eddy.at(point).length_squared()
}

fn bump(point: Vector) -> F64 { (-(point - vec2(6.0, 6.0)).length_squared() / 8.0).exp() }

test "swirl leaves an even wind alone" {
  space = Space.empty(5, 5, [:left, :right, :top, :bottom])
  wind = Flow.filled_by(space, _ => 3.0, _ => -2.0)
  var flow = copy wind
  add_swirl(edit flow, space, 6.0, 1.0)
  expect flow == wind
}
