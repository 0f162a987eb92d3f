// Which cells of its stroke a source acts on, given that walls stop it.
import ./flow { Vector }
import ./grid { Grid }
import ./space { Space }
import ./stroke { Stroke, center_of }
import ./walls { Cells, is_walled_off }

// Whether `point` is nearer to the new center than `other` is. It asks which side of their midpoint
// that's on, since from far off the grid, the two distances would round to the same number.
fn is_nearer(stroke: Stroke, point: Vector, other: Vector) -> Bool {
  (point - other).dot(stroke.line.to - (point + other) * 0.5) > 0.0
}

// The nearest fluid cell that the stroke overlaps. A tie goes to the uppermost, then the leftmost.
fn start_of(stroke: Stroke, space: Space) -> (Int, Int)? {
  claim never panics
  claim terminates
  claim if result is some((x, y)) { space.is_fluid(x, y) and stroke.covers(x, y) }

  var nearest: (Int, Int)? = none
  stroke.each_place(space.width(), space.height(), (x, y) => {
    if nearest is some((i, j)) and not is_nearer(stroke, center_of(x, y), center_of(i, j)) {
      return
    }

    if space.is_fluid(x, y) and stroke.covers(x, y) { nearest = (x, y) }
  })

  nearest
}

pub spec fn starts_in(stroke: Stroke, space: Space, room: Cells) -> Bool {
  start_of(stroke, space) is some(cell) and room.has(cell)
}

// Whether a cell is in the stroke, and no wall shuts it off from the source's start.
pub spec fn may_fill(stroke: Stroke, space: Space, x: Int, y: Int) -> Bool {
  space.is_fluid(x, y) and stroke.covers(x, y) and every room: Cells {
    if is_walled_off(room, space) and room.has((x, y)) { starts_in(stroke, space, room) }
  }
}

// The cells that a source acts on. They're marked in a rectangle whose top left is (`left`, `top`).
pub type Reach { left: Size, top: Size, marks: Grid<Bool> }

pub fn Reach.has(self, x: Int, y: Int) -> Bool {
  @left <= x < @left + @marks.width
    and @top <= y < @top + @marks.height
    and @marks.at(x - @left, y - @top)
}

fn Reach.add(edit self, x: Int, y: Int) {
  claim every i: Int, j: Int { @has(i, j) == ((old self).has(i, j) or (i == x and j == y)) }

  @marks.set(x - @left, y - @top, true)
}

// Searches from the start across faces, through the fluid cells that the stroke overlaps.
pub fn reach_of(stroke: Stroke, space: Space) -> Reach? {
  claim if result is some(found) {
    every x: Int, y: Int {
      if found.has(x, y) { may_fill(stroke, space, x, y) }
    }
  }

  start = try start_of(stroke, space)
  ((left, right), (top, bottom)) = stroke.spans(space.width(), space.height())
  var reach = Reach { left, top, marks: Grid.filled(right - left, bottom - top, false) }
  var waiting: List<(Int, Int)> = [start]
  reach.add(start.0, start.1)
  while waiting.pop() is some((i, j)) {
    invariant every (x, y) in waiting { may_fill(stroke, space, x, y) }
    invariant every x: Int, y: Int {
      if reach.has(x, y) { may_fill(stroke, space, x, y) }
    }

    for (x, y) in [(i, j - 1), (i, j + 1), (i - 1, j), (i + 1, j)] {
      if not reach.marks.contains(x - left, y - top) or reach.has(x, y) { continue }
      if not space.is_fluid(x, y) or not stroke.covers(x, y) { continue }
      prove may_fill(stroke, space, x, y)
      reach.add(x, y)
      waiting.push((x, y))
    }
  }

  reach
}
