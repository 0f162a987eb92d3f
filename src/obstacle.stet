// Solid obstacles, drawn as rows of text.
import json { Json }
import ./space { Length, Space }

pub type Mask = List<Text> where is_drawing(it), "must be equally long rows of # and ."

fn is_drawing(rows: [Text]) -> Bool {
  first = rows.first() else return false
  first.size > 0 and rows.all(row => row.size == first.size and row.bytes.all(c => c is '#' | '.'))
}

// The mask is stretched over a rectangle of cells, whose top left is (x, y). With no size given,
// each character is one cell.
pub data Obstacle is Json { mask: Mask, x: i32 = 0, y: i32 = 0, width: Length?, height: Length? }

// A cell is solid if any character that it goes by is a #.
pub fn Obstacle.place_in(self, edit space: Space) {
  (columns, rows) = (@mask[0].size, @mask.size)
  (width, height) = (@width else columns, @height else rows)
  (left, top) = (Int(@x), Int(@y))
  for y in max(top, 0)..min(top + height, space.height()) {
    (first_row, end_row) = characters_of(y - top, height, rows)
    for x in max(left, 0)..min(left + width, space.width()) {
      (first_column, end_column) = characters_of(x - left, width, columns)
      if @mask[first_row..end_row].any(row => row.bytes[first_column..end_column].has('#')) {
        space.solid.set(x, y, true)
      }
    }
  }
}

// The range of characters that a cell goes by, along one axis.
fn characters_of(cell: Int, cells: Int, characters: Int) -> (Int, Int) {
  // Where a mask shrinks, that's all that the cell overlaps, so that a thin wall isn't lost.
  if cells < characters {
    return (cell * characters / cells, ((cell + 1) * characters).ceil_div(cells))
  }

  // Otherwise it's the one or two that its center touches, so that each has a cell of its own.
  (center, character_width) = ((2 * cell + 1) * characters, 2 * cells)
  (center.ceil_div(character_width) - 1, center / character_width + 1)
}
