// Where the air may go: which cells are solid, and which sides of the grid are open to the outside.
import json { Json }
import ./grid { Extent, Grid }

// The most that common picture formats can hold.
pub const max_side = 65_535

pub type Length = Int where 1 <= it <= max_side
pub type Side is Json = left | right | top | bottom

pub data Space { solid: Grid<Bool>, open_sides: List<Side> }
  where solid.width <= max_side and solid.height <= max_side

pub fn Space.empty(width: Length, height: Length, open_sides: [Side]) -> Space {
  Space { solid: Grid.filled(width, height, false), open_sides }
}

pub fn Space.width(self) -> Extent { @solid.width }
pub fn Space.height(self) -> Extent { @solid.height }
pub fn Space.is_open(self, side: Side) -> Bool { @open_sides.has(side) }

pub inline fn Space.is_fluid(self, x: Int, y: Int) -> Bool {
  @solid.contains(x, y) and not @solid.at(x, y)
}

// Whether (i, j) is fluid, and doesn't just touch (x, y) at a corner between two solids. It's one
// of the three by three block around that cell.
pub inline fn Space.is_joined(self, x: Int, y: Int, i: Int, j: Int) -> Bool {
  @is_fluid(i, j) and (@is_fluid(x, j) or @is_fluid(i, y))
}

spec fn Space.is_solid(self, x: Int, y: Int) -> Bool { @solid.contains(x, y) and @solid.at(x, y) }

// Whether it's the same as another, except that more of its cells may be solid.
pub spec fn Space.is_within(self, other: Space) -> Bool {
  @width() == other.width()
    and @height() == other.height()
    and identical(@open_sides, other.open_sides)
    and every at, is_solid in other.solid.values { @solid.values[at] or not is_solid }
}

// Like `is_fluid`, but the air beyond an open side counts too.
inline fn Space.is_air(self, x: Int, y: Int) -> Bool {
  if x < 0 { return @is_open(:left) }
  if x >= @width() { return @is_open(:right) }
  if y < 0 { return @is_open(:top) }
  if y >= @height() { return @is_open(:bottom) }
  not @solid.at(x, y)
}

// Whether air may cross the left face of this cell. x may be one past the last column.
pub inline fn Space.is_left_face_open(self, x: Int, y: Int) -> Bool {
  claim if @is_solid(x - 1, y) or @is_solid(x, y) { not result }
  claim if (x == 0 and not @is_open(:left)) or (x == @width() and not @is_open(:right)) {
    not result
  }

  @is_air(x - 1, y) and @is_air(x, y)
}

// Whether air may cross the top face of this cell. y may be one past the last row.
pub inline fn Space.is_top_face_open(self, x: Int, y: Int) -> Bool {
  claim if @is_solid(x, y - 1) or @is_solid(x, y) { not result }
  claim if 0 <= x < @width() {
    if (y == 0 and not @is_open(:top)) or (y == @height() and not @is_open(:bottom)) { not result }
  }

  @is_air(x, y - 1) and @is_air(x, y)
}

// A group of fluid cells that's joined by open faces. It's sealed if it has no way to the outside.
// Each cell is an (x, y), in small numbers since a take keeps one for every fluid cell.
pub data Room { cells: List<(u16, u16)>, is_sealed: Bool }

pub fn Space.rooms(self) -> List<Room> {
  var rooms = List<Room>(), is_seen = copy @solid
  for y in 0..@height() {
    for x in 0..@width() {
      if not is_seen.at(x, y) { rooms.push(@explore(x, y, edit is_seen)) }
    }
  }

  rooms
}

// Finds the room around a cell, and marks all of it as seen.
fn Space.explore(self, x: Int, y: Int, edit is_seen: Grid<Bool>) -> Room {
  var cells: List<(u16, u16)> = [(u16(x), u16(y))], done = 0, is_sealed = true
  is_seen.set(x, y, true)
  while cells.get(done) is some(cell) {
    (i, j) = (Int(cell.0), Int(cell.1))
    for (next_x, next_y) in [(i - 1, j), (i + 1, j), (i, j - 1), (i, j + 1)] {
      if not is_seen.contains(next_x, next_y) {
        if @is_air(next_x, next_y) { is_sealed = false }
      } else if not is_seen.at(next_x, next_y) {
        is_seen.set(next_x, next_y, true)
        cells.push((u16(next_x), u16(next_y)))
      }
    }

    done += 1
  }

  Room { cells, is_sealed }
}

// The smallest rectangle around a room, whose top left is cell (`left`, `top`) of the whole space.
// All else in it is solid, including any other room.
pub data Cutout { left: Int, top: Int, space: Space }

pub fn Space.cut_out(self, room: Room) -> Cutout {
  var left = Int(@width()), top = Int(@height()), right = 0, bottom = 0
  for (x, y) in room.cells {
    left = min(left, Int(x))
    top = min(top, Int(y))
    right = max(right, Int(x) + 1)
    bottom = max(bottom, Int(y) + 1)
  }

  var solid = Grid.filled(right - left, bottom - top, true)
  for (x, y) in room.cells { solid.set(x - left, y - top, false) }
  open_sides = @open_sides.filter(side => match side {
    :left => left == 0
    :right => right == @width()
    :top => top == 0
    :bottom => bottom == @height()
  })

  Cutout { left, top, space: Space { solid, open_sides } }
}

test "a cutout has just its room, and just the open sides that the room reaches" {
  var space = Space.empty(4, 4, Side.all)
  space.solid.values = ["####", "#...", "#.##", "#.#."].join("").bytes.map(cell => cell == '#')
  Cutout { left, top, space: cut } = space.cut_out(space.rooms()[0])
  expect (left, top, cut.width(), cut.height()) == (1, 1, 3, 3)
  expect cut.solid.values == ["...", ".##", ".##"].join("").bytes.map(cell => cell == '#')
  expect cut.open_sides == [:right, :bottom]
}

test "a room is sealed unless it reaches an open side" {
  var space = Space.empty(4, 1, [])
  space.solid.set(2, 0, true)
  expect space.rooms().map(room => room.cells) == [[(0, 0), (1, 0)], [(3, 0)]]
  expect space.rooms().map(room => room.is_sealed) == [true, true]
  expect Space { ..space, open_sides: [:left] }.rooms().map(room => room.is_sealed) == [false, true]
  expect Space { ..space, open_sides: [:top] }.rooms().map(room => room.is_sealed) == [false, false]
}

test "air crosses only the sides that are open" {
  side = each(Side.all)
  space = Space.empty(1, 1, [side])
  expect space.is_left_face_open(0, 0) == (side is :left)
  expect space.is_left_face_open(1, 0) == (side is :right)
  expect space.is_top_face_open(0, 0) == (side is :top)
  expect space.is_top_face_open(0, 1) == (side is :bottom)
}

test "a solid cell closes its four faces and no others" {
  var space = Space.empty(3, 3, Side.all)
  space.solid.set(1, 1, true)
  across = each(0..=3)
  along = each(0..3)
  is_touching = along == 1 and across is 1 | 2
  expect space.is_left_face_open(across, along) == not is_touching
  expect space.is_top_face_open(along, across) == not is_touching
}

test "a cell is joined to a diagonal one unless both ways round the corner are solid" {
  var space = Space.empty(3, 3, Side.all)
  space.solid.values = [".#.", "#..", "..#"].join("").bytes.map(cell => cell == '#')
  joined = Grid.filled_by(3, 3, (i, j) => space.is_joined(1, 1, i, j))
  expect joined.values == ["..+", ".++", "++."].join("").bytes.map(cell => cell == '+')
}
