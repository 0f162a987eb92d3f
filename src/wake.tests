import ./samples { Maze, Percent, gusts }

// The maze's space, with more of its cells made solid.
fn spared_in(maze: Maze, percent_passed: Percent) -> Space {
  var spared = Maze { ..maze, percent_solid: percent_passed, seed: maze.seed +% 1 }.space()
  for at, is_solid in maze.space().solid.values {
    if is_solid { spared.solid.values[at] = true }
  }

  spared
}

// A slow model, which searches outward from one cell, a step at a time.
fn nearest_spared(space: Space, spared: Space, from: (Int, Int)) -> (Int, Int)? {
  var seen = Set<(Int, Int)>(), ring: List<(Int, Int)> = [from]
  while not ring.is_empty() {
    found = ring.filter(((x, y)) => spared.is_fluid(x, y))
    if not found.is_empty() { return found.min_by(((x, y)) => (y, x)) }
    var next = List<(Int, Int)>()
    for (x, y) in ring {
      if not space.is_fluid(x, y) or seen.has((x, y)) { continue }
      seen.add((x, y))
      next.extend([(x - 1, y), (x + 1, y), (x, y - 1), (x, y + 1)])
    }

    ring = next
  }

  none
}

test "a cell copies the nearest that was spared, or is clear if it's joined to none" (maze: Maze) {
  open = Maze { ..maze, percent_solid: maze.percent_solid / 2 }
  (space, spared) = (open.space(), spared_in(open, each(30, 80, 95)))
  before = Grid.filled_by<Amount>(maze.width, maze.height, (x, y) => F64(1 + x + 13 * y))
  var after = copy before
  refill(edit after, space, spared)
  for y in 0..maze.height {
    for x in 0..maze.width {
      nearest = nearest_spared(space, spared, (x, y))
      expect after.at(x, y) == if nearest is some((i, j)) { before.at(i, j) } else { 0.0 }
    }
  }
}

test "the air stops at just the faces of the cells that were passed over" (maze: Maze) {
  spared = spared_in(maze, 20)
  var flow = gusts(maze.space(), 5.0)
  calm(edit flow, maze.space(), spared)
  expect flow == gusts(spared, 5.0)
}
