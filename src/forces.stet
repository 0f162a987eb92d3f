// What pushes the air.
import vectors { vec2 }
import ./amount { Amount }
import ./flow { Flow, Vector }
import ./grid { Grid }
import ./scene { Air }
import ./space { Space }

// Heat lifts the air, and smoke weighs it down.
pub fn add_buoyancy(
  edit flow: Flow,
  space: Space,
  density: Grid<Amount>,
  heat: Grid<Amount>,
  air: Air,
  seconds: F64,
) {
  pushes = Grid.filled_by(space.width(), space.height(), (x, y) => {
    vec2(0.0, (air.weight * density.at(x, y) - air.buoyancy * heat.at(x, y)) * seconds)
  })

  push(edit flow, space, pushes)
}

// Each open face speeds up by the mean of the pushes on its two sides. Nothing pushes the air
// outside.
fn push(edit flow: Flow, space: Space, pushes: Grid<Vector>) {
  for y in 0..space.height() {
    for x in 0..space.width() {
      half = pushes.at(x, y) * 0.5
      for side in 0..=1 {
        if space.is_left_face_open(x + side, y) { grid.add(edit flow.right, x + side, y, half.x) }
        if space.is_top_face_open(x, y + side) { grid.add(edit flow.down, x, y + side, half.y) }
      }
    }
  }
}
