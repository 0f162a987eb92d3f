// Reads smoke or heat between the centers of cells, without reading through a wall.
import ./amount { Amount, limited }
import ./flow { Vector }
import ./grid { Grid, mix, span_around }
import ./space { Space }

// `point` is in cell (x, y), or on its outline.
pub data Place { x: Int, y: Int, point: Vector }

pub fn amount_at(space: Space, amounts: Grid<Amount>, place: Place) -> Amount {
  require amounts.width == space.width(), amounts.height == space.height()
  require amounts.contains(place.x, place.y)

  claim never panics

  across = span_around(place.point.x - 0.5, amounts.width)
  down = span_around(place.point.y - 0.5, amounts.height)
  a = neighbor(space, amounts, place, across.low, down.low)
  b = neighbor(space, amounts, place, across.high, down.low)
  c = neighbor(space, amounts, place, across.low, down.high)
  d = neighbor(space, amounts, place, across.high, down.high)
  estimate = mix(mix(a, b, across.fraction), mix(c, d, across.fraction), down.fraction)
  limited(estimate, a, b, c, d)
}

// A neighbor that's solid, or that only touches the place's cell between two solids, has nothing to
// give. The place's own cell stands in for it.
inline fn neighbor(space: Space, amounts: Grid<Amount>, place: Place, x: Int, y: Int) -> Amount {
  is_joined = space.is_fluid(x, y) and (space.is_fluid(place.x, y) or space.is_fluid(x, place.y))
  if is_joined { amounts.at(x, y) } else { amounts.at(place.x, place.y) }
}
