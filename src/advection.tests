import ./samples { Maze, gusts, room_around }
import ./space { Side }

fn wind(space: Space, right: F64, down: F64) -> Flow {
  Flow.filled_by(space, _ => right, _ => down)
}

fn puff(space: Space, at_x: Int, at_y: Int) -> Grid<Amount> {
  var amounts = Grid.filled<Amount>(space.width(), space.height(), 0.0)
  amounts.set(at_x, at_y, 1.0)
  amounts
}

test "smoke moves with the wind" {
  space = Space.empty(7, 7, Side.all)
  (right, down) = (each(-2..=2), each(-2..=2))
  moved = carry(space, wind(space, F64(4 * right), F64(4 * down)), puff(space, 3, 3), 0.25)
  expect moved == puff(space, 3 + right, 3 + down)
}

test "half a cell's move shares a puff between two cells" {
  space = Space.empty(6, 1, Side.all)
  moved = carry(space, wind(space, 0.5, 0.0), puff(space, 2, 0), 1.0)
  expect moved.values == [0.0, 0.0, 0.5, 0.5, 0.0, 0.0]
}

test "the air that blows in by an open side is clean" {
  (wide, tall) = (Space.empty(4, 1, Side.all), Space.empty(1, 4, Side.all))
  (row, column) = (Grid.filled<Amount>(4, 1, 1.0), Grid.filled<Amount>(1, 4, 1.0))
  expect carry(wide, wind(wide, 1.5, 0.0), row, 1.0).values == [0.0, 0.5, 1.0, 1.0]
  expect carry(wide, wind(wide, -1.5, 0.0), row, 1.0).values == [1.0, 1.0, 0.5, 0.0]
  expect carry(tall, wind(tall, 0.0, 1.5), column, 1.0).values == [0.0, 0.5, 1.0, 1.0]
  expect carry(tall, wind(tall, 0.0, -1.5), column, 1.0).values == [1.0, 1.0, 0.5, 0.0]
}

test "the flow carries itself" {
  space = Space.empty(8, 8, Side.all)
  shear = Flow.filled_by(space, _ => 2.0, point => point.x / 8.0)
  expect carry_flow(space, shear, 1.0).down.at(5, 4) == shear.down.at(3, 4)
}

test "an even haze in a sealed maze stays even" (maze: Maze) {
  space = Maze { ..maze, open_sides: [] }.space()
  haze = Grid.filled_by<Amount>(maze.width, maze.height, (x, y) => {
    if space.is_fluid(x, y) { 0.7 } else { 0.0 }
  })

  expect carry(space, gusts(space, 5.0), haze, 1.0) == haze
}

test "no wind carries smoke out of its room, or makes it thicker" (maze: Maze) {
  space = maze.space()
  room = room_around(space, maze.width / 2, maze.height / 2)
  smoke = Grid.filled_by<Amount>(maze.width, maze.height, (x, y) => {
    if room.has((x, y)) { F64((x + y) % 2) } else { 0.0 }
  })

  flow = gusts(space, each(0.6, 3.0, 40.0, 1e300, F64.infinity(), F64.nan()))
  for at, amount in carry(space, flow, smoke, 1.0).values {
    expect 0.0 <= amount <= if room.has((at % maze.width, at / maze.width)) { 1.0 } else { 0.0 }
  }
}

test "the wind in one room never stirs another as it carries itself" (maze: Maze) {
  space = maze.space()
  room = room_around(space, maze.width / 2, maze.height / 2)
  gust = gusts(space, each(0.6, 3.0, 40.0))
  flow = Flow.filled_by(
    space,
    face => if room.has(cell_at(space, face)) { gust.right_at(face) } else { 0.0 },
    face => if room.has(cell_at(space, face)) { gust.down_at(face) } else { 0.0 },
  )

  carried = carry_flow(space, flow, 1.0)
  for y in 0..maze.height {
    for x in 0..maze.width {
      if room.has((x, y)) { continue }
      expect carried.right.at(x, y) == 0.0 and carried.right.at(x + 1, y) == 0.0
      expect carried.down.at(x, y) == 0.0 and carried.down.at(x, y + 1) == 0.0
    }
  }
}

test "a wind doesn't jump a thin wall" {
  var space = Space.empty(9, 9, [])
  for y in 0..9 { space.solid.set(4, y, true) }
  flow = Flow.filled_by(space, _ => 6.0, point => if point.x < 4.0 { 1.0 } else { 0.0 })
  expect carry_flow(space, flow, 1.0).down.at(each(5..9), each(0..=9)) == 0.0
}
