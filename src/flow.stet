// The air's velocity, in cells per second.
//
// Cell (x, y) covers the square from (x, y) to (x + 1, y + 1). The velocity is staggered: each face
// of a cell holds the speed at which air crosses it, so a cell's divergence is just what goes out
// less what comes in.
import vectors { vec2 }
import ./grid { Grid, sample }
import ./space { Space }

pub type Vector = vectors.Vec2<F64>

// `right` is at the middle of each cell's left face, and `down` at the middle of its top face. Each
// has one more column or row than there are cells, for the far side.
pub data Flow { right: Grid<F64>, down: Grid<F64> }

pub fn Flow.fits(self, space: Space) -> Bool {
  @right.width == space.width() + 1
    and @right.height == space.height()
    and @down.width == space.width()
    and @down.height == space.height() + 1
}

// Whether no air crosses a face of a solid, or a side of the grid that's a wall.
pub spec fn Flow.stops_at_walls(self, space: Space) -> Bool {
  @fits(space)
    and every y in 0..@right.height {
      every x in 0..@right.width { space.is_left_face_open(x, y) or @right.at(x, y) == 0.0 }
    }
    and every y in 0..@down.height {
      every x in 0..@down.width { space.is_top_face_open(x, y) or @down.at(x, y) == 0.0 }
    }
}

// Whether two flows have the same speed at each of those faces.
pub spec fn Flow.agrees_at_walls(self, other: Flow, space: Space) -> Bool {
  @fits(space)
    and other.fits(space)
    and every y in 0..@right.height {
      every x in 0..@right.width {
        space.is_left_face_open(x, y) or identical(@right.at(x, y), other.right.at(x, y))
      }
    }
    and every y in 0..@down.height {
      every x in 0..@down.width {
        space.is_top_face_open(x, y) or identical(@down.at(x, y), other.down.at(x, y))
      }
    }
}

pub fn Flow.still(space: Space) -> Flow { Flow.filled_by(space, _ => 0.0, _ => 0.0) }

// Asks for the speed at the middle of each open face. Nothing crosses the others.
pub fn Flow.filled_by(
  space: Space,
  right: pure fn(Vector) -> F64,
  down: pure fn(Vector) -> F64,
) -> Flow {
  claim result.stops_at_walls(space)

  Flow {
    right: Grid.filled_by(space.width() + 1, space.height(), (x, y) => {
      if space.is_left_face_open(x, y) { right(vec2(F64(x), F64(y) + 0.5)) } else { 0.0 }
    }),
    down: Grid.filled_by(space.width(), space.height() + 1, (x, y) => {
      if space.is_top_face_open(x, y) { down(vec2(F64(x) + 0.5, F64(y))) } else { 0.0 }
    }),
  }
}

// These read the faces around a point even if a wall is in between, so they may give another room's
// wind. src/sampling.stet has the ones that don't.
pub fn Flow.right_through_walls(self, point: Vector) -> F64 {
  sample(@right, point.x, point.y - 0.5)
}

pub fn Flow.down_through_walls(self, point: Vector) -> F64 { sample(@down, point.x - 0.5, point.y) }

pub fn Flow.velocity_through_walls(self, point: Vector) -> Vector {
  vec2(@right_through_walls(point), @down_through_walls(point))
}

// How fast the air in a cell expands, as a share of the cell per second.
pub fn Flow.divergence(self, x: Int, y: Int) -> F64 {
  (@right.at(x + 1, y) - @right.at(x, y)) + (@down.at(x, y + 1) - @down.at(x, y))
}

// The speeds across a cell's four faces.
pub fn Flow.speeds_around(self, x: Int, y: Int) -> [F64; 4] {
  [@right.at(x, y), @right.at(x + 1, y), @down.at(x, y), @down.at(x, y + 1)]
}

test "a linear flow is sampled exactly, and has the same divergence everywhere" {
  space = Space.empty(4, 4, [:left, :right, :top, :bottom])
  flow = Flow.filled_by(space, point => 2.0 * point.x + point.y, point => point.x - 5.0 * point.y)
  expect flow.velocity_through_walls(vec2(1.25, 2.5)) == vec2(5.0, -11.25)
  expect flow.divergence(each(0..4), each(0..4)) == -3.0
}

test "nothing crosses a wall" {
  flow = Flow.filled_by(Space.empty(2, 1, [:top]), _ => 1.0, _ => 1.0)
  expect flow.right.values == [0.0, 1.0, 0.0]
  expect flow.down.values == [1.0, 1.0, 0.0, 0.0]
}
