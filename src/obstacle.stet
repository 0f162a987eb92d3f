// Solid obstacles, drawn as rows of text.
import json { Json }
import vectors { vec2 }
import ./flow { Vector }
import ./grid { Extent, Grid }
import ./keys { Frame, KeyFrame, Keyed, Leg, are_in_order, change_per_frame, leg_at, nearest_whole }
import ./numbers { Positive }
import ./space { Length, Space }

pub type Mask = List<Text> where is_drawing(it), "must be equally long rows of # and ."

fn is_drawing(rows: [Text]) -> Bool {
  first = rows.first() else return false
  first.size > 0 and rows.all(row => row.size == first.size and row.bytes.all(c => c is '#' | '.'))
}

// The mask is stretched over a rectangle of cells, whose top left is (x, y). With no size given,
// each character is one cell.
pub data Obstacle is Json {
  mask: Mask,
  x: i32 = 0,
  y: i32 = 0,
  width: Length?,
  height: Length?,
  keys: List<ObstacleKey> = [],
} where are_in_order(keys), "each key's frame must be after the one before it"

pub data ObstacleKey { frame: KeyFrame, x: i32? = none, y: i32? = none }

ObstacleKey is Json { null_is_none = false }

ObstacleKey is Keyed {
  fn when(self) -> KeyFrame { @frame }
}

fn Obstacle.legs(self, frame: Frame) -> (Leg<i32>, Leg<i32>) {
  (leg_at(@keys, frame, @x, key => key.x), leg_at(@keys, frame, @y, key => key.y))
}

// Its top left cell.
pub fn Obstacle.place(self, frame: Frame) -> (Int, Int) {
  (across, down) = @legs(frame)
  (nearest_whole(across), nearest_whole(down))
}

// Whether it stands somewhere else than in the frame before.
pub fn Obstacle.changes_place(self, frame: Frame) -> Bool {
  frame > 1 and @place(frame) != @place(frame - 1)
}

// In cells per second.
pub fn Obstacle.velocity(self, frame: Frame, fps: Positive) -> Vector {
  claim if @keys.is_empty() { result == Vector.zero() }

  (across, down) = @legs(frame)
  vec2(change_per_frame(across), change_per_frame(down)) * fps
}

// Sets each cell that it covers. That's any cell that goes by a #.
pub fn Obstacle.paint<T: Plain>(self, edit cells: Grid<T>, frame: Frame, value: T) {
  place = @place(frame)
  @each_cell_along(place, place, cells.width, cells.height, (x, y, block) => {
    if has_solid(@mask, block) { cells.set(x, y, value) }
  })
}

pub fn Obstacle.place_in(self, edit space: Space, frame: Frame) {
  @paint(edit space.solid, frame, true)
}

// Makes solid each cell that it passes over on its way to this frame's place: first across, and
// then up or down.
pub fn Obstacle.sweep(self, edit space: Space, frame: Frame) {
  claim space.is_within(old space)

  if not @changes_place(frame) { return }
  (from, to) = (@place(frame - 1), @place(frame))
  turn = (to.0, from.1)
  totals = Totals.of(@mask)
  for end in [from, to] {
    @each_cell_along(turn, end, space.width(), space.height(), (x, y, block) => {
      if totals.has_solid(block) { space.solid.set(x, y, true) }
    })
  }
}

// Passes each cell of the grid that's in its rectangle as it slides between two places in one row
// or column, with all the characters that the cell goes by on the way.
fn Obstacle.each_cell_along(
  self,
  from: (Int, Int),
  to: (Int, Int),
  grid_width: Extent,
  grid_height: Extent,
  visit: fn(Int, Int, Block),
) {
  (columns, rows) = (@mask[0].size, @mask.size)
  (width, height) = (@width else columns, @height else rows)
  (leftmost, rightmost) = (min(from.0, to.0), max(from.0, to.0))
  (highest, lowest) = (min(from.1, to.1), max(from.1, to.1))
  for y in max(highest, 0)..min(lowest + height, grid_height) {
    (top, bottom) = characters_between(y - lowest, y - highest, height, rows)
    for x in max(leftmost, 0)..min(rightmost + width, grid_width) {
      (left, right) = characters_between(x - rightmost, x - leftmost, width, columns)
      visit(x, y, Block { left, top, right, bottom })
    }
  }
}

// A rectangle of a mask's characters. It ends just before `right` and `bottom`.
data Block { left: Int, top: Int, right: Int, bottom: Int }

// Reads the block's characters. That's quickest for painting, where blocks hardly overlap, and most
// end at their first #.
fn has_solid(mask: Mask, block: Block) -> Bool {
  mask[block.top..block.bottom].any(row => row.bytes[block.left..block.right].has('#'))
}

// How many # are above and to the left of each corner of a mask's characters. A sweep needs these,
// since each of its blocks is as long as the move, and reading them all would be slow. They take a
// pass over the whole mask to make, which would slow painting down in the same way.
type Totals { rows: List<List<Int>> }

fn Totals.of(mask: Mask) -> Totals {
  var rows = List<List<Int>>(), totals = List.filled(mask[0].size + 1, 0)
  rows.push(totals)
  for row in mask {
    var in_row = 0
    for at, character in row.bytes {
      if character == '#' { in_row += 1 }
      totals[at + 1] += in_row
    }

    rows.push(totals)
  }

  Totals { rows }
}

// The same answer as `has_solid`, in a time that doesn't depend on the block's size.
fn Totals.has_solid(self, block: Block) -> Bool {
  (above, below) = (@rows[block.top], @rows[block.bottom])
  below[block.right] - below[block.left] > above[block.right] - above[block.left]
}

// The range of characters that the cells from `first` to `last` go by, where they're in the mask.
fn characters_between(first: Int, last: Int, cells: Int, characters: Int) -> (Int, Int) {
  (
    characters_of(max(first, 0), cells, characters).0,
    characters_of(min(last, cells - 1), cells, characters).1,
  )
}

// The range of characters that a cell goes by, along one axis.
fn characters_of(cell: Int, cells: Int, characters: Int) -> (Int, Int) {
  // Where a mask shrinks, that's all that the cell overlaps, so that a thin wall isn't lost.
  if cells < characters {
    return (cell * characters / cells, ((cell + 1) * characters).ceil_div(cells))
  }

  // Otherwise it's the one or two that its center touches, so that each has a cell of its own.
  (center, character_width) = ((2 * cell + 1) * characters, 2 * cells)
  (center.ceil_div(character_width) - 1, center / character_width + 1)
}
