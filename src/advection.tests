import ./samples { Maze, gusts, room_around, rooms_of, spliced, total_in }
import ./space { Side }

fn wind(space: Space, right: F64, down: F64) -> Flow {
  Flow.filled_by(space, _ => right, _ => down)
}

fn puff(space: Space, at_x: Int, at_y: Int) -> Grid<Amount> {
  var amounts = Grid.filled<Amount>(space.width(), space.height(), 0.0)
  amounts.set(at_x, at_y, 1.0)
  amounts
}

fn carried_by(space: Space, flow: Flow, amounts: Grid<Amount>, seconds: F64) -> Grid<Amount> {
  carry(space, space.rooms(), flow, amounts, seconds)
}

test "smoke moves with the wind" {
  space = Space.empty(7, 7, Side.all)
  (right, down) = (each(-2..=2), each(-2..=2))
  moved = carried_by(space, wind(space, F64(4 * right), F64(4 * down)), puff(space, 3, 3), 0.25)
  expect moved == puff(space, 3 + right, 3 + down)
}

test "half a cell's move shares a puff between two cells" {
  space = Space.empty(6, 1, Side.all)
  moved = carried_by(space, wind(space, 0.5, 0.0), puff(space, 2, 0), 1.0)
  expect moved.values == [0.0, 0.0, 0.5, 0.5, 0.0, 0.0]
}

test "a slanted wind shares a puff among four cells, by how much of each it covers" {
  space = Space.empty(3, 3, Side.all)
  moved = carried_by(space, wind(space, 0.25, 0.5), puff(space, 1, 1), 1.0)
  expect moved.values == [0.0, 0.0, 0.0, 0.0, 0.375, 0.125, 0.0, 0.375, 0.125]
}

test "a trace goes back at the speed that the air had halfway" {
  space = Space.empty(9, 9, Side.all)
  spreading = Flow.filled_by(space, point => point.x, point => 0.5 * point.y)

  // Halfway back is (6, 3.5), where the velocity is (6, 1.75).
  origin = trace_back(space, spreading, vec2(8.0, 4.0), 0.5)
  expect origin.place == Place { x: 5, y: 3, point: vec2(5.0, 3.125) }
}

test "a trace isn't stopped by solids that are off its line" {
  (from, to) = each(((1, 2), (9, 4)), ((9, 4), (1, 2)), ((3, 9), (6, 1)), ((2, 1), (8, 7)))
  (right, down) = (to.0 - from.0, to.1 - from.1)
  var space = Space.empty(11, 11, [])
  space.solid = Grid.filled_by(11, 11, (x, y) => {
    ((x - from.0) * down - (y - from.1) * right).abs() > max(right.abs(), down.abs())
  })

  expect walk(space, from, to) == to
}

test "the air that blows in by an open side is clean" {
  (wide, tall) = (Space.empty(4, 1, Side.all), Space.empty(1, 4, Side.all))
  (row, column) = (Grid.filled<Amount>(4, 1, 1.0), Grid.filled<Amount>(1, 4, 1.0))
  expect carried_by(wide, wind(wide, 1.5, 0.0), row, 1.0).values == [0.0, 0.5, 1.0, 1.0]
  expect carried_by(wide, wind(wide, -1.5, 0.0), row, 1.0).values == [1.0, 1.0, 0.5, 0.0]
  expect carried_by(tall, wind(tall, 0.0, 1.5), column, 1.0).values == [0.0, 0.5, 1.0, 1.0]
  expect carried_by(tall, wind(tall, 0.0, -1.5), column, 1.0).values == [1.0, 1.0, 0.5, 0.0]
}

test "clean air blows in evenly along the whole of a side" {
  (width, height, right, down) = each((1, 4, 0.25, 0.0), (4, 1, 0.0, 0.25))
  (space, sign) = (Space.empty(width, height, Side.all), each(-1.0, 1.0))
  haze = Grid.filled<Amount>(width, height, 1.0)
  expect carried_by(space, wind(space, sign * right, sign * down), haze, 1.0).values == [0.75; 4]
}

test "the air that blows in by an open side is still" {
  (wide, tall) = (Space.empty(3, 1, Side.all), Space.empty(1, 3, Side.all))
  expect carry_flow(wide, wind(wide, 1.0, 0.0), 0.75).right.values == [0.25, 0.75, 1.0, 1.0]
  expect carry_flow(wide, wind(wide, -1.0, 0.0), 0.75).right.values == [-1.0, -1.0, -0.75, -0.25]
  expect carry_flow(tall, wind(tall, 0.0, 1.0), 0.75).down.values == [0.25, 0.75, 1.0, 1.0]
  expect carry_flow(tall, wind(tall, 0.0, -1.0), 0.75).down.values == [-1.0, -1.0, -0.75, -0.25]
}

test "the flow carries itself" {
  space = Space.empty(8, 8, Side.all)
  shear = Flow.filled_by(space, _ => 2.0, point => point.x / 8.0)
  expect carry_flow(space, shear, 1.0).down.at(5, 4) == shear.down.at(3, 4)
  expect carry_flow(space, shear, 0.5).down.at(5, 4) == shear.down.at(4, 4)
  upright = Flow.filled_by(space, point => point.y / 8.0, _ => 2.0)
  expect carry_flow(space, upright, 0.5).right.at(4, 5) == upright.right.at(4, 4)
}

test "an even haze in a sealed maze stays even" (maze: Maze) {
  space = Maze { ..maze, open_sides: [] }.space()
  haze = Grid.filled_by<Amount>(maze.width, maze.height, (x, y) => {
    if space.is_fluid(x, y) { 0.7 } else { 0.0 }
  })

  expect carried_by(space, gusts(space, 5.0), haze, 1.0) == haze
}

test "no wind carries smoke out of its room, or makes it thicker" (maze: Maze) {
  space = maze.space()
  room = room_around(space, maze.width / 2, maze.height / 2)
  smoke = Grid.filled_by<Amount>(maze.width, maze.height, (x, y) => {
    if room.has((x, y)) { F64((x + y) % 2) } else { 0.0 }
  })

  flow = gusts(space, each(0.6, 3.0, 40.0, 1e300, F64.infinity(), F64.nan()))
  for at, amount in carried_by(space, flow, smoke, 1.0).values {
    expect 0.0 <= amount <= if room.has((at % maze.width, at / maze.width)) { 1.0 } else { 0.0 }
  }
}

test "a room that would gain keeps its total, and any other is left alone" (maze: Maze) {
  (space, most) = (maze.space(), each(1e-300, 1.0, F64.max_value()))
  smoke = Grid.filled_by<Amount>(maze.width, maze.height, (x, y) => {
    if space.is_fluid(x, y) { most * (F64((x * 37 + y * y * 11) % 23) / 22.0) } else { 0.0 }
  })

  flow = gusts(space, each(0.6, 3.0, 40.0, F64.infinity(), F64.nan()))
  (copied, carried) = (copy_along(space, flow, smoke, 1.0), carried_by(space, flow, smoke, 1.0))
  for room in rooms_of(space) {
    (had, would_have) = (total_in(room, smoke, most), total_in(room, copied, most))
    expect (total_in(room, carried, most) - min(had, would_have)).abs() < 1e-12
    if would_have < had - 1e-12 {
      for (x, y) in room { expect carried.at(x, y) == copied.at(x, y) }
    }
  }
}

test "the wind in one room never stirs another as it carries itself" (maze: Maze) {
  space = maze.space()
  room = room_around(space, maze.width / 2, maze.height / 2)
  gust = gusts(space, each(0.6, 3.0, 40.0))
  flow = Flow.filled_by(
    space,
    face => if room.has(cell_at(space, face)) { gust.right_through_walls(face) } else { 0.0 },
    face => if room.has(cell_at(space, face)) { gust.down_through_walls(face) } else { 0.0 },
  )

  carried = carry_flow(space, flow, 1.0)
  for y in 0..maze.height {
    for x in 0..maze.width {
      if room.has((x, y)) { continue }
      expect carried.right.at(x, y) == 0.0 and carried.right.at(x + 1, y) == 0.0
      expect carried.down.at(x, y) == 0.0 and carried.down.at(x, y + 1) == 0.0
    }
  }
}

test "a wind doesn't jump a thin wall" {
  var space = Space.empty(9, 9, [])
  for y in 0..9 { space.solid.set(4, y, true) }
  flow = Flow.filled_by(space, _ => 6.0, point => if point.x < 4.0 { 1.0 } else { 0.0 })
  expect carry_flow(space, flow, 1.0).down.at(each(5..9), each(0..=9)) == 0.0
}

test "the wind behind a thin wall doesn't move the smoke in front of it" {
  // Air leaves the wall so fast that half a step back is on its other side.
  var space = Space.empty(5, 3, [])
  for y in 0..3 { space.solid.set(2, y, true) }
  moved = [0.0, -1.0, 1.0].map(behind => {
    flow = Flow.filled_by(space, _ => 8.0, point => if point.x < 2.0 { behind } else { 0.0 })
    carried_by(space, flow, puff(space, 3, 1), 1.0)
  })

  expect moved[1] == moved[0] and moved[2] == moved[0]
}

test "each room's air carries its smoke and itself, whatever blows in the others" (maze: Maze) {
  space = maze.space()
  smoke = Grid.filled_by<Amount>(maze.width, maze.height, (x, y) => F64(x + 13 * y))
  (own, other) = (gusts(space, each(0.6, 3.0, 40.0)), gusts(space, each(-7.0, F64.infinity())))
  (own_smoke, own_flow) = (carried_by(space, own, smoke, 1.0), carry_flow(space, own, 1.0))
  for room in rooms_of(space) {
    flow = spliced(room, own, other)
    carried = carried_by(space, flow, smoke, 1.0)
    for (x, y) in room { expect carried.at(x, y) == own_smoke.at(x, y) }
    expect spliced(room, carry_flow(space, flow, 1.0), own_flow) == own_flow
  }
}

test "each room carries its smoke and itself, whatever speeds the others' walls have" (maze: Maze) {
  space = maze.space()
  smoke = Grid.filled_by<Amount>(maze.width, maze.height, (x, y) => F64(x + 13 * y))
  everywhere = Space.empty(maze.width, maze.height, Side.all)
  (rooms, gust) = (rooms_of(space), gusts(everywhere, each(0.6, 3.0)))
  for room in rooms {
    own = spliced(room, gust, Flow.still(space))
    var flow = copy own
    for other in rooms {
      if other != room { flow = spliced(other, gusts(everywhere, -7.0), flow) }
    }

    (alone, beside) = (carried_by(space, own, smoke, 1.0), carried_by(space, flow, smoke, 1.0))
    for (x, y) in room { expect beside.at(x, y) == alone.at(x, y) }
    own_flow = carry_flow(space, own, 1.0)
    expect spliced(room, carry_flow(space, flow, 1.0), own_flow) == own_flow
  }
}
