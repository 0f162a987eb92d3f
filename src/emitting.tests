import random
import ./flow { Vector }
import ./keys { Frame }
import ./samples { Maze, room_around, rooms_of, spliced, steady, thrown }
import ./source { Source, SourceKey }
import ./space { Side }

fn emitted(source: Source, space: Space, elapsed: F64 = 0.0, seed: u64 = 0) -> Grid<Amount> {
  var density = Grid.filled<Amount>(space.width(), space.height(), 0.0)
  var heat = copy density
  emit(source.stroke(1), space, edit density, edit heat, elapsed, seed)
  density
}

fn room() -> Space { Space.empty(16, 16, Side.all) }

test "a steady source fades evenly toward its rim" {
  density = emitted(steady, room())
  row: List<Amount> = [0.0, 0.0, 0.0, 0.0, 1.0, 2.0, 2.0, 2.0]
  for at, amount in row + row.reversed() {
    expect density.at(at, 8) == amount and density.at(8, at) == amount
  }
}

test "a source fills just the cells that its disc overlaps" (x: u8, y: u8, size: u8) {
  // The center is in eighths of a cell, from 8 cells before the room to 8 after it.
  (center_x, center_y, radius) = (Int(x) - 64, Int(y) - 64, Int(size) + 1)
  source = Source {
    ..steady,
    x: F64(center_x) / 8.0,
    y: F64(center_y) / 8.0,
    radius: F64(radius) / 8.0,
  }

  for at, amount in emitted(source, room()).values {
    (left, top) = (8 * (at % 16), 8 * (at / 16))
    across = center_x - center_x.clamp(left, left + 8)
    down = center_y - center_y.clamp(top, top + 8)
    expect (amount > 0.0) == (across * across + down * down < radius * radius)
  }
}

test "a source tops a cell up, and never takes from it" {
  var density = Grid.filled<Amount>(16, 16, 2.5)
  var heat = copy density
  emit(steady.stroke(1), room(), edit density, edit heat, 0.0, 0)
  expect density.values.all(amount => amount == 2.5)
  expect heat.at(8, 8) == 3.0 and heat.at(0, 0) == 2.5
}

test "a tiny source fills its own cell" {
  density = emitted(Source { ..steady, x: 0.1, y: 2.9, radius: 0.01 }, room())
  expect density.at(0, 2) == 2.0 and density.values.count(amount => amount > 0.0) == 1
}

test "a source reaches the far end of a long grid, whether it's wide or tall" {
  (width, height) = each((9, 1), (1, 9))
  source = Source { ..steady, x: F64(width) - 0.5, y: F64(height) - 0.5, radius: 0.1 }
  expect emitted(source, Space.empty(width, height, [])).values.last() == 2.0
}

test "turbulence changes with the seed and the time, and with nothing else" {
  source = Source { ..steady, turbulence: 0.5 }
  first = emitted(source, room(), 1.0, 7)
  expect first == emitted(source, room(), 1.0, 7)
  expect first != emitted(source, room(), 1.0, 8)
  expect first != emitted(source, room(), 1.2, 7)
  for at, full in emitted(steady, room()).values { expect 0.5 * full <= first.values[at] <= full }
}

test "a fan's wind fades evenly toward its rim, out to the grid's far sides" {
  space = Space.empty(4, 4, Side.all)
  var flow = Flow.still(space)
  blow(
    Source { ..steady, x: 2.0, y: 2.0, radius: 2.0, velocity: (2.0, 2.0) }.stroke(1),
    space,
    edit flow,
  )
  expect [0, 1, 2, 3, 4].map(x => flow.right.at(x, 1)) == [1.0, 2.0, 2.0, 2.0, 1.0]
  (across, along) = (each(0..=4), each(0..4))
  expect flow.right.at(across, along) == flow.right.at(across, 3 - along)
  expect flow.right.at(across, along) == flow.down.at(along, across)
}

test "a source puts nothing into a solid" (source: Source) {
  var space = room()
  space.solid.set(0, 0, true)
  var flow = Flow.still(space)
  blow(source.stroke(1), space, edit flow)
  expect emitted(source, space).at(0, 0) == 0.0
  expect flow.right.at(each(0, 1), 0) == 0.0 and flow.down.at(0, each(0, 1)) == 0.0
}

test "only a source with a velocity blows" {
  var flow = Flow.filled_by(room(), _ => 1.0, _ => 1.0)
  blow(steady.stroke(1), room(), edit flow)
  expect flow.velocity_through_walls(vec2(8.0, 8.0)) == vec2(1.0, 1.0)
  blow(Source { ..steady, velocity: (5.0, -7.0) }.stroke(1), room(), edit flow)
  expect flow.velocity_through_walls(vec2(8.0, 8.0)) == vec2(5.0, -7.0)
  expect flow.velocity_through_walls(vec2(2.0, 8.0)) == vec2(1.0, 1.0)
}

test "a fan whose disc misses the grid doesn't blow through an open side" {
  var flow = Flow.still(room())
  blow(
    Source { ..steady, x: -1.25, radius: 1.0, velocity: (5.0, 0.0) }.stroke(1),
    room(),
    edit flow,
  )
  expect flow == Flow.still(room())
}

// A source's place and size in quarters of a cell, so that ties are common and the model is exact.
data Disc { x: Int, y: Int, radius: Int }

// Some of the centers are off the grid.
fn discs_in(maze: Maze) -> List<Disc> {
  var rng = random.new(maze.seed +% 1)
  List.filled_by(12, _ => Disc {
    x: rng.below(4 * maze.width + 17) - 8,
    y: rng.below(4 * maze.height + 17) - 8,
    radius: 1 + rng.below(24),
  })
}

fn Disc.source(self) -> Source {
  Source { x: F64(@x) / 4.0, y: F64(@y) / 4.0, radius: F64(@radius) / 4.0, velocity: (5.0, -7.0) }
}

// A slow model of the cells that a source reaches.
fn Disc.reached(self, space: Space) -> Set<(Int, Int)> {
  var within = copy space
  for y in 0..space.height() {
    for x in 0..space.width() {
      (across, down) = (@x - @x.clamp(4 * x, 4 * x + 4), @y - @y.clamp(4 * y, 4 * y + 4))
      if across.pow(2) + down.pow(2) >= @radius.pow(2) { within.solid.set(x, y, true) }
    }
  }

  @joined_to_nearest(within)
}

fn Disc.joined_to_nearest(self, within: Space) -> Set<(Int, Int)> {
  var by_distance = List<(Int, Int, Int)>()
  for y in 0..within.height() {
    for x in 0..within.width() {
      if not within.is_fluid(x, y) { continue }
      by_distance.push(((4 * x + 2 - @x).pow(2) + (4 * y + 2 - @y).pow(2), y, x))
    }
  }

  (_, top, left) = by_distance.min() else return Set()
  room_around(within, left, top)
}

fn breeze(space: Space) -> Flow { Flow.filled_by(space, _ => 1.0, _ => 1.0) }

// What one frame of a source does to clear air that's in a breeze.
data Effect { density: Grid<Amount>, heat: Grid<Amount>, flow: Flow }

fn effect_of(source: Source, space: Space, frame: Frame = 1) -> Effect {
  clear = Grid.filled<Amount>(space.width(), space.height(), 0.0)
  var effect = Effect { density: clear, heat: clear, flow: breeze(space) }
  emit(source.stroke(frame), space, edit effect.density, edit effect.heat, 1.0, 7)
  blow(source.stroke(frame), space, edit effect.flow)
  effect
}

test "a source acts as in open air on the cells that it reaches, and on no others" (maze: Maze) {
  space = maze.space()
  for disc in discs_in(maze) {
    reached = disc.reached(space)
    found = effect_of(disc.source(), space)
    free = effect_of(disc.source(), Space.empty(maze.width, maze.height, Side.all))
    for y in 0..maze.height {
      for x in 0..maze.width {
        expect (found.density.at(x, y) > 0.0) == reached.has((x, y))
        expect found.density.at(x, y)
          == if reached.has((x, y)) { free.density.at(x, y) } else { 0.0 }
        expect found.heat.at(x, y) == if reached.has((x, y)) { free.heat.at(x, y) } else { 0.0 }
      }
    }

    blown = Flow.filled_by(
      space,
      at => free.flow.right_through_walls(at),
      at => free.flow.down_through_walls(at),
    )
    expect found.flow == spliced(reached, blown, breeze(space))
  }
}

test "no source puts smoke, heat or wind into more than one room" (maze: Maze, wild: Source) {
  space = maze.space()
  (rooms, before) = (rooms_of(space), breeze(space))
  still = discs_in(maze).map(disc => disc.source()) + [wild]
  moving = still.map(source => thrown(source, vec2(wild.x, wild.y), vec2(source.x, source.y)))
  for source in still + moving {
    Effect { density, heat, flow } = effect_of(source, space, 2)
    changed = rooms.count(room => {
      room.any(((x, y)) => {
        density.at(x, y) > 0.0
          or heat.at(x, y) > 0.0
          or flow.speeds_around(x, y) != before.speeds_around(x, y)
      })
    })

    expect changed <= 1
  }
}

test "a trail has this frame's values, and is drawn only if the source was on in the last" {
  key = SourceKey { frame: 2, x: 5.5, radius: 0.5, density: 7.0 }
  source = Source { ..steady, x: 1.5, y: 0.5, keys: [key] }
  (first_frame, frame, row) = each((1, 2, ".#####.."), (2, 2, ".....#.."), (1, 3, ".....#.."))
  density = effect_of(Source { ..source, first_frame }, Space.empty(8, 1, []), frame).density
  expect density.values == row.bytes.map(cell => if cell == '#' { 7.0 } else { 0.0 })
}

test "a trail from far off the grid is as sharp as any" {
  (far, space) = (each(100.0, 1e18, F64.max_value()), Space.empty(4, 3, []))
  (from, to, rows) = each(
    (vec2(-far, 1.5), vec2(far, 1.5), ["....", "####", "...."]),
    (vec2(2.5, far), vec2(2.5, 1.5), ["....", "..#.", "..#."]),
    (vec2(-far, -far), vec2(far, far), ["##..", "###.", ".###"]),
    (vec2(far, far), vec2(2.5, 0.5), ["..##", "..##", "...#"]),
    (vec2(2.5, 0.5), vec2(far, far), ["..##", "..##", "...#"]),
  )

  density = effect_of(thrown(Source { ..steady, radius: 0.5 }, from, to), space, 2).density
  expect density.values.map(amount => amount > 0.0) == rows.join("").bytes.map(cell => cell == '#')
}

// Each ends at one of the maze's discs. Some are level or upright, and some don't move.
fn trails_in(maze: Maze) -> List<(Vector, Disc)> {
  discs = discs_in(maze)
  List.filled_by(discs.size, at => {
    (before, disc) = (discs[(at + 1) % discs.size], discs[at])
    x = if at % 3 == 0 { disc.x } else { before.x }
    y = if at % 4 == 0 { disc.y } else { before.y }
    (vec2(F64(x), F64(y)) / 4.0, disc)
  })
}

// A slow model of a trail's strength. The distance to a square has only one dip along a line, so
// this closes in on it by thirds.
fn greatest_strength(from: Vector, to: Vector, radius: F64, point: Vector) -> F64 {
  var low = from, high = to
  for _ in 0..70 {
    (first, second) = (low + (high - low) / 3.0, high - (high - low) / 3.0)
    if to_square(first, point) < to_square(second, point) { high = second } else { low = first }
  }

  (2.0 - 2.0 * to_square(low, point) / radius).clamp(0.0, 1.0)
}

fn to_square(point: Vector, center: Vector) -> F64 {
  across = point.x - point.x.clamp(center.x - 0.5, center.x + 0.5)
  down = point.y - point.y.clamp(center.y - 0.5, center.y + 0.5)
  (across * across + down * down).sqrt()
}

test "each cell and face gets the greatest strength along the trail" (maze: Maze) {
  space = Space.empty(maze.width, maze.height, Side.all)
  for (from, disc) in trails_in(maze) {
    Source { x, y, radius, .. } = disc.source()
    to = vec2(x, y)
    source = thrown(Source { ..steady, radius, velocity: (2.0, 3.0) }, from, to)
    Effect { density, heat, flow } = effect_of(source, space, 2)
    for (i, j) in room_around(space, 0, 0) {
      center = vec2(F64(i) + 0.5, F64(j) + 0.5)
      strength = greatest_strength(from, to, radius, center)
      expect (density.at(i, j) - 2.0 * strength).abs() < 1e-9
      expect (heat.at(i, j) - 3.0 * strength).abs() < 1e-9
      if strength < 1e-9 { continue }
      left = greatest_strength(from, to, radius, center - vec2(0.5, 0.0))
      bottom = greatest_strength(from, to, radius, center + vec2(0.0, 0.5))
      expect (flow.right.at(i, j) - (1.0 + left)).abs() < 1e-9
      expect (flow.down.at(i, j + 1) - (1.0 + 2.0 * bottom)).abs() < 1e-9
    }
  }
}

test "a trail acts as in open air, on what it joins to the cell nearest its new center" (
  maze: Maze,
) {
  space = maze.space()
  for (from, disc) in trails_in(maze) {
    source = thrown(disc.source(), from, vec2(disc.source().x, disc.source().y))
    found = effect_of(source, space, 2)
    free = effect_of(source, Space.empty(maze.width, maze.height, Side.all), 2)
    var within = copy space
    for at, amount in free.density.values {
      if amount == 0.0 { within.solid.values[at] = true }
    }

    reached = disc.joined_to_nearest(within)
    expect found.density == Grid.filled_by<Amount>(maze.width, maze.height, (x, y) => {
      if reached.has((x, y)) { free.density.at(x, y) } else { 0.0 }
    })

    blown = Flow.filled_by(
      space,
      at => free.flow.right_through_walls(at),
      at => free.flow.down_through_walls(at),
    )
    expect found.flow == spliced(reached, blown, breeze(space))
  }
}
