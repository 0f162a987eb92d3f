// The straight line that a source's center follows from one frame to the next.
import vectors { vec2 }
import ./flow { Vector }
import ./numbers { keep_within }

pub data Line { from: Vector, to: Vector }

// The point of the line that's nearest to the cell-sized square around `center`.
pub inline fn Line.nearest_to_square(self, center: Vector) -> Vector {
  if @from == @to { @to } else { @nearest_between_ends(center) }
}

fn Line.nearest_between_ends(self, center: Vector) -> Vector {
  // A point that's past one end goes back to it.
  (foot, least, most) = (@foot_for(center), @from.min(@to), @from.max(@to))
  vec2(keep_within(foot.x, least.x, most.x), keep_within(foot.y, least.y, most.y))
}

// The same, for a line that goes on past both of its ends.
fn Line.foot_for(self, center: Vector) -> Vector {
  // Halving keeps the difference finite, and the end that's nearer to the grid rounds less.
  along = @to * 0.5 - @from * 0.5
  normal = along.perpendicular() / along.max_abs_component()
  end = if @to.max_abs_component() < @from.max_abs_component() { @to } else { @from }
  gap = normal.dot(end) - normal.dot(center)

  // Go along the square's diagonal toward the line, as far as the corner, and then straight to it.
  corner = vec2(normal.x.sign(), normal.y.sign()) * 0.5
  within = keep_within(gap, -normal.dot(corner), normal.dot(corner))
  center + corner * (within / normal.dot(corner)) + normal * ((gap - within) / normal.dot(normal))
}
