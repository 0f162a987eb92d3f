import ./space { Side }

fn emitted(source: Source, space: Space, seconds: F64 = 0.0, seed: u64 = 0) -> Grid<Amount> {
  var density = Grid.filled<Amount>(space.width(), space.height(), 0.0)
  var heat = copy density
  source.emit(space, edit density, edit heat, seconds, seed)
  density
}

const steady = Source { x: 8.0, y: 8.0, radius: 4.0, density: 2.0, heat: 3.0, turbulence: 0.0 }

fn room() -> Space { Space.empty(16, 16, Side.all) }

test "a source is on from its first frame through its last" {
  frame = each(1..8)
  expect Source { ..steady, first_frame: 3, last_frame: 5 }.is_on(frame) == (frame is 3 | 4 | 5)
  expect Source { ..steady, first_frame: 3 }.is_on(frame) == (frame >= 3)
}

test "a steady source fades evenly toward its rim" {
  density = emitted(steady, room())
  row: List<Amount> = [0.0, 0.0, 0.0, 0.0, 1.0, 2.0, 2.0, 2.0]
  for at, amount in row + row.reversed() {
    expect density.at(at, 8) == amount and density.at(8, at) == amount
  }
}

test "a source fills just the cells that its disc overlaps" (x: u8, y: u8, size: u8) {
  // The center is in eighths of a cell, from 8 cells before the room to 8 after it.
  (center_x, center_y, radius) = (Int(x) - 64, Int(y) - 64, Int(size) + 1)
  source = Source {
    ..steady,
    x: F64(center_x) / 8.0,
    y: F64(center_y) / 8.0,
    radius: F64(radius) / 8.0,
  }

  for at, amount in emitted(source, room()).values {
    (left, top) = (8 * (at % 16), 8 * (at / 16))
    across = center_x - center_x.clamp(left, left + 8)
    down = center_y - center_y.clamp(top, top + 8)
    expect (amount > 0.0) == (across * across + down * down < radius * radius)
  }
}

test "a source tops a cell up, and never takes from it" {
  var density = Grid.filled<Amount>(16, 16, 2.5)
  var heat = copy density
  steady.emit(room(), edit density, edit heat, 0.0, 0)
  expect density.values.all(amount => amount == 2.5)
  expect heat.at(8, 8) == 3.0 and heat.at(0, 0) == 2.5
}

test "a tiny source fills its own cell" {
  density = emitted(Source { ..steady, x: 0.1, y: 2.9, radius: 0.01 }, room())
  expect density.at(0, 2) == 2.0 and density.values.count(amount => amount > 0.0) == 1
}

test "a source reaches the far end of a long grid, whether it's wide or tall" {
  (width, height) = each((9, 1), (1, 9))
  source = Source { ..steady, x: F64(width) - 0.5, y: F64(height) - 0.5, radius: 0.1 }
  expect emitted(source, Space.empty(width, height, [])).values.last() == 2.0
}

test "turbulence changes with the seed and the time, and with nothing else" {
  source = Source { ..steady, turbulence: 0.5 }
  first = emitted(source, room(), 1.0, 7)
  expect first == emitted(source, room(), 1.0, 7)
  expect first != emitted(source, room(), 1.0, 8)
  expect first != emitted(source, room(), 1.2, 7)
  for at, full in emitted(steady, room()).values { expect 0.5 * full <= first.values[at] <= full }
}

test "puffs are as wide as the source, and vary along both axes" {
  small = Source { ..steady, turbulence: 1.0 }
  large = Source { ..small, radius: 8.0 }
  flicker = small.flicker(vec2(7.0, 9.0), 1.0, 7)
  expect large.flicker(vec2(14.0, 18.0), 1.0, 7) == flicker
  expect small.flicker(vec2(8.0, 9.0), 1.0, 7) != flicker
  expect small.flicker(vec2(7.0, 10.0), 1.0, 7) != flicker
}

test "a turbulent source gives a few puffs a second" {
  source = Source { ..steady, turbulence: 1.0 }
  seed = u64(each(0..4))
  is_thick = List.filled_by(2400, at => source.flicker(vec2(7.0, 9.0), F64(at) / 24.0, seed) > 0.5)
  var puffs = 0
  for at in 1..is_thick.size {
    if is_thick[at] and not is_thick[at - 1] { puffs += 1 }
  }

  expect 200 <= puffs <= 500  // in 100 seconds
}

test "a fan's wind fades evenly toward its rim, out to the grid's far sides" {
  space = Space.empty(4, 4, Side.all)
  var flow = Flow.still(space)
  Source { ..steady, x: 2.0, y: 2.0, radius: 2.0, velocity: (2.0, 2.0) }.blow(space, edit flow)
  expect [0, 1, 2, 3, 4].map(x => flow.right.at(x, 1)) == [1.0, 2.0, 2.0, 2.0, 1.0]
  (across, along) = (each(0..=4), each(0..4))
  expect flow.right.at(across, along) == flow.right.at(across, 3 - along)
  expect flow.right.at(across, along) == flow.down.at(along, across)
}

test "a source puts nothing into a solid" (source: Source) {
  var space = room()
  space.solid.set(0, 0, true)
  var flow = Flow.still(space)
  source.blow(space, edit flow)
  expect emitted(source, space).at(0, 0) == 0.0
  expect flow.right.at(each(0, 1), 0) == 0.0 and flow.down.at(0, each(0, 1)) == 0.0
}

test "only a source with a velocity blows" {
  var flow = Flow.filled_by(room(), _ => 1.0, _ => 1.0)
  steady.blow(room(), edit flow)
  expect flow.at(vec2(8.0, 8.0)) == vec2(1.0, 1.0)
  Source { ..steady, velocity: (5.0, -7.0) }.blow(room(), edit flow)
  expect flow.at(vec2(8.0, 8.0)) == vec2(5.0, -7.0)
  expect flow.at(vec2(2.0, 8.0)) == vec2(1.0, 1.0)
}
