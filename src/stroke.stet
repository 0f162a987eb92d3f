// The shape that a source draws in one frame, as if there were no walls.
import vectors { vec2 }
import ./amount { Amount, Share, saturate }
import ./flow { Vector }
import ./grid { Extent }
import ./line { Line }
import ./numbers { Finite, Positive }

// What a source draws in one frame: its disc, along the line from its old center to its new one.
pub data Stroke {
  line: Line,
  radius: Positive,
  widest: Positive,  // the greatest radius that the source has in any frame
  density: Amount,
  heat: Amount,
  velocity: (Finite, Finite)?,
  turbulence: Share,
}

// The greatest that the disc gives a cell or a face, anywhere along the line. It goes by the
// nearest part of a cell, so a source that's smaller than a cell still fills one.
pub inline fn Stroke.strength(self, point: Vector) -> Share {
  gap = (point - @line.nearest_to_square(point)).map(offset => max(offset.abs() - 0.5, 0.0))
  saturate(2.0 - 2.0 * gap.length() / @radius)
}

pub fn center_of(x: Int, y: Int) -> Vector { vec2(F64(x) + 0.5, F64(y) + 0.5) }

// Whether the stroke overlaps a cell, even if there's a wall in between.
pub fn Stroke.covers(self, x: Int, y: Int) -> Bool { @strength(center_of(x, y)) > 0.0 }

// The range of places that the stroke might overlap, along one axis.
fn Stroke.span(self, from: F64, to: F64, size: Extent) -> (Int, Int) {
  margin = @radius + 2.0
  (low, high) = (min(from, to) - margin, max(from, to) + margin)
  (low.to_int_clamped(0, size), high.to_int_clamped(0, size))
}

pub fn Stroke.spans(self, width: Extent, height: Extent) -> ((Int, Int), (Int, Int)) {
  (@span(@line.from.x, @line.to.x, width), @span(@line.from.y, @line.to.y, height))
}

// Passes each place in the grid that the stroke might overlap, row by row from the top left.
pub fn Stroke.each_place(self, width: Extent, height: Extent, visit: fn(Int, Int)) {
  ((left, right), (top, bottom)) = @spans(width, height)
  for y in top..bottom {
    for x in left..right { visit(x, y) }
  }
}
