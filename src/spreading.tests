import random
import ./samples { Maze, Percent, rooms_of, total_in }
import ./space { Side }

fn space_of(mask: [Str]) -> Space {
  var space = Space.empty(mask[0].size, mask.size, Side.all)
  space.solid.values = mask.join("").bytes.map(cell => cell == '#')
  space
}

fn after_spreading(space: Space, values: [Amount], share: Share) -> List<Amount> {
  var amounts = Grid<Amount> { width: space.width(), height: space.height(), values }
  spread(edit amounts, space, share)
  amounts.values
}

test "halfway, a lone cell of 72 becomes 40, and its eight neighbors get 4 each" {
  var amounts = Grid.filled<Amount>(7, 7, 0.0)
  amounts.set(3, 3, 72.0)
  spread(edit amounts, Space.empty(7, 7, []), 0.5)
  expect amounts == Grid.filled_by<Amount>(7, 7, (x, y) => match max((x - 3).abs(), (y - 3).abs()) {
    0 => 40.0
    1 => 4.0
    else => 0.0
  })
}

test "at a full share, 81 in a corner becomes 54, and its three neighbors get 9 each" {
  expect after_spreading(space_of(["...", "..."]), [81.0, 0.0, 0.0, 0.0, 0.0, 0.0], 1.0)
    == [54.0, 9.0, 0.0, 9.0, 9.0, 0.0]
}

test "solids and places beyond an open side count as holding the cell's own amount" {
  expect after_spreading(space_of(["...#"]), [18.0, 0.0, 9.0, 0.0], 1.0) == [16.0, 3.0, 8.0, 0.0]
}

test "smoke spreads round one solid's corner, but not between two" {
  expect after_spreading(space_of([".#", ".."]), [9.0, 0.0, 0.0, 0.0], 1.0) == [7.0, 0.0, 1.0, 1.0]
  expect after_spreading(space_of([".#", "#."]), [6.0, 0.0, 0.0, 2.0], 1.0) == [6.0, 0.0, 0.0, 2.0]
}

test "a slanted wall stops smoke even if there's a way round its end" {
  space = space_of(["....", "..#.", ".#..", "...."])
  before = Grid.filled_by<Amount>(4, 4, (x, y) => if (x, y) == (1, 1) { 9.0 } else { 0.0 })
  after = Grid { ..before, values: after_spreading(space, before.values, 1.0) }
  expect after.at(1, 1) == 4.0 and after.at(2, 2) == 0.0
}

test "the largest amounts are averaged without overflow" {
  most = F64.max_value()
  after = after_spreading(space_of(["..", ".."]), [most, most, 0.0, 0.0], 1.0)
  for at, ninths in [7.0, 7.0, 2.0, 2.0] { expect (after[at] / most).is_near(ninths / 9.0, 1e-15) }
}

// A slow model. The cells that count are those that can be walked to in two steps or fewer, and the
// middle one stands in for the rest of the nine.
fn modeled(space: Space, before: Grid<Amount>, x: Int, y: Int, share: Share) -> F64 {
  if not space.is_fluid(x, y) { return 0.0 }
  steps = [(0, 0), (-1, 0), (1, 0), (0, -1), (0, 1)]
  var block = Set<(Int, Int)>()
  for (a, b) in steps {
    for (c, d) in steps {
      is_clear = space.is_fluid(x + a, y + b) and space.is_fluid(x + a + c, y + b + d)
      if is_clear and (a + c).abs() <= 1 and (b + d).abs() <= 1 {
        block.add((x + a + c, y + b + d))
      }
    }
  }

  left_out = F64(9 - block.size) * before.at(x, y)
  average = (block.keys().sum(((i, j)) => before.at(i, j)) + left_out) / 9.0
  before.at(x, y) + (average - before.at(x, y)) * share
}

test "each cell goes its share of the way to the average" (maze: Maze, percent: Percent) {
  (space, share) = (maze.space(), F64(percent) / 100.0)
  before = Grid.filled_by<Amount>(maze.width, maze.height, (x, y) => {
    if space.is_fluid(x, y) { F64((x * 37 + y * y * 11) % 23) } else { 0.0 }
  })

  for at, amount in after_spreading(space, before.values, share) {
    expect amount.is_near(modeled(space, before, at % maze.width, at / maze.width, share), 1e-12)
  }
}

test "an even haze stays the same to the last bit, whatever is in the other rooms" (
  maze: Maze,
  share: Share,
  outside: Amount,
) {
  space = maze.space()
  room = rooms_of(space).max_by(cells => cells.size) else return
  haze = each(0.0, 5e-324, 0.1, 0.7, F64.max_value())
  before = Grid.filled_by<Amount>(maze.width, maze.height, (x, y) => {
    if room.has((x, y)) { haze } else if space.is_fluid(x, y) { outside } else { 0.0 }
  })

  expect after_spreading(space, before.values, share) == before.values
}

test "spreading keeps each room's total" (maze: Maze, share: Share) {
  (space, most) = (maze.space(), each(1e-300, 1.0, F64.max_value()))
  var before = Grid.filled<Amount>(maze.width, maze.height, 0.0), rng = random.new(maze.seed +% 1)
  for at, edit amount in before.values {
    if not space.solid.values[at] { amount = most * rng.float() }
  }

  after = Grid { ..before, values: after_spreading(space, before.values, share) }
  for room in rooms_of(space) {
    expect (total_in(room, after, most) - total_in(room, before, most)).abs() < 1e-12
  }
}
