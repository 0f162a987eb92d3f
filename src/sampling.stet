// Reads smoke, heat or wind between the centers of cells, without reading through a wall.
import ./amount { Amount, Share, blend, limited, more_blends_to_more }
import ./flow { Flow, Vector }
import ./grid { Extent, Grid, mix, sample_where, span_around }
import ./space { Space }
import ./walls { Cells, is_at_most, is_nowhere_more, is_walled_off }

// `point` is in cell (x, y), or on its outline.
pub data Place { x: Int, y: Int, point: Vector }

pub spec fn Place.is_in(self, room: Cells) -> Bool {
  room.has((@x, @y))
    and F64(@x) <= @point.x <= F64(@x) + 1.0
    and F64(@y) <= @point.y <= F64(@y) + 1.0
}

// The four amounts around a place, row by row, and how far it is from the first toward the others.
data Patch { a: Amount, b: Amount, c: Amount, d: Amount, across: Share, down: Share }

// What the flow carries away from a place.
pub fn amount_at(space: Space, amounts: Grid<Amount>, place: Place) -> Amount {
  require amounts.width == space.width(), amounts.height == space.height()
  require amounts.contains(place.x, place.y)

  claim never panics
  claim every room: Cells, most: Amount {
    if is_walled_off(room, space) and is_at_most(amounts, room, most) and place.is_in(room) {
      result <= most
    }
  }

  prove every room: Cells, most: Amount {
    if is_walled_off(room, space) and is_at_most(amounts, room, most) and place.is_in(room) {
      patch = patch_around(space, amounts, place)
      patch.a <= most and patch.b <= most and patch.c <= most and patch.d <= most
    }
  } by {
    patch_is_from_the_room(space, amounts, place, room, most)
  }

  Patch { a, b, c, d, across, down } = patch_around(space, amounts, place)
  limited(mix(mix(a, b, across), mix(c, d, across), down), a, b, c, d)
}

// The air's speed to the right, at a place in a fluid cell. A face that only touches that cell
// between two solids counts as still, since a moving wall gives it a speed that's another room's.
pub inline fn right_at(space: Space, flow: Flow, place: Place) -> F64 {
  claim never panics

  sample_where(flow.right, place.point.x, place.point.y - 0.5, (x, y) => {
    space.is_fluid(place.x, y) or space.is_fluid(if x > place.x { x } else { x - 1 }, place.y)
  })
}

// The same, downward.
pub inline fn down_at(space: Space, flow: Flow, place: Place) -> F64 {
  claim never panics

  sample_where(flow.down, place.point.x - 0.5, place.point.y, (x, y) => {
    space.is_fluid(x, place.y) or space.is_fluid(place.x, if y > place.y { y } else { y - 1 })
  })
}

// What a picture shows at a place. This is `amount_at`, but rounded so that more in a cell never
// shows as less. The flow keeps its own rounding, since changing a last bit there changes the take.
pub fn shown_at(space: Space, amounts: Grid<Amount>, place: Place) -> Amount {
  require amounts.width == space.width(), amounts.height == space.height()
  require amounts.contains(place.x, place.y)

  claim never panics

  Patch { a, b, c, d, across, down } = patch_around(space, amounts, place)
  blend(blend(a, b, across), blend(c, d, across), down)
}

pub proof fn more_never_shows_as_less(
  space: Space,
  thin: Grid<Amount>,
  dense: Grid<Amount>,
  place: Place,
) {
  require thin.width == space.width(), thin.height == space.height()
  require thin.contains(place.x, place.y), is_nowhere_more(thin, dense)

  claim shown_at(space, thin, place) <= shown_at(space, dense, place)

  less = patch_around(space, thin, place)
  more = patch_around(space, dense, place)
  prove less.a <= more.a and less.b <= more.b and less.c <= more.c and less.d <= more.d
  more_blends_to_more(less.a, less.b, more.a, more.b, less.across)
  more_blends_to_more(less.c, less.d, more.c, more.d, less.across)

  // The two rows are then blended in the same way.
  more_blends_to_more(
    blend(less.a, less.b, less.across),
    blend(less.c, less.d, less.across),
    blend(more.a, more.b, less.across),
    blend(more.c, more.d, less.across),
    less.down,
  )
}

inline fn patch_around(space: Space, amounts: Grid<Amount>, place: Place) -> Patch {
  across = span_around(place.point.x - 0.5, amounts.width)
  down = span_around(place.point.y - 0.5, amounts.height)
  Patch {
    a: neighbor(space, amounts, place, across.low, down.low),
    b: neighbor(space, amounts, place, across.high, down.low),
    c: neighbor(space, amounts, place, across.low, down.high),
    d: neighbor(space, amounts, place, across.high, down.high),
    across: across.fraction,
    down: down.fraction,
  }
}

// A neighbor that's solid, or that only touches the place's cell between two solids, has nothing to
// give. The place's own cell stands in for it.
inline fn neighbor(space: Space, amounts: Grid<Amount>, place: Place, x: Int, y: Int) -> Amount {
  is_joined = space.is_joined(place.x, place.y, x, y)
  if is_joined { amounts.at(x, y) } else { amounts.at(place.x, place.y) }
}

proof fn patch_is_from_the_room(
  space: Space,
  amounts: Grid<Amount>,
  place: Place,
  room: Cells,
  most: Amount,
) {
  require amounts.width == space.width(), amounts.height == space.height()
  require is_walled_off(room, space), is_at_most(amounts, room, most), place.is_in(room)

  spec patch = patch_around(space, amounts, place)
  claim patch.a <= most and patch.b <= most and patch.c <= most and patch.d <= most

  span_is_near(place.point.x, place.x, amounts.width)
  span_is_near(place.point.y, place.y, amounts.height)
  prove every x in place.x - 1..=place.x + 1 {
    every y in place.y - 1..=place.y + 1 { neighbor(space, amounts, place, x, y) <= most }
  } by {
    // A fluid neighbor across a face is in the room, if it's beside the cell.
    prove if space.is_fluid(x, place.y) { room.has((x, place.y)) }

    // So is one that's above or below it.
    prove if space.is_fluid(place.x, y) { room.has((place.x, y)) }

    // A diagonal neighbor is in the room if either way around the corner is clear.
    prove if space.is_fluid(x, y) and space.is_fluid(x, place.y) { room.has((x, y)) }

    // This is the other way around.
    prove if space.is_fluid(x, y) and space.is_fluid(place.x, y) { room.has((x, y)) }
  }
}

// A point in a cell lies between that cell's center and the next one's, on one side or the other.
proof fn span_is_near(position: F64, cell: Int, size: Extent) {
  require 0 <= cell < size, F64(cell) <= position <= F64(cell) + 1.0

  spec span = span_around(position - 0.5, size)
  claim cell - 1 <= span.low <= cell <= span.high <= cell + 1

  prove F64(cell) - 0.75 <= position - 0.5 <= F64(cell) + 0.75
}
