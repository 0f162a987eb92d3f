import colors
import ./samples { Maze }

const look = Look {
  top: colors.rgb(200, 210, 220),
  bottom: colors.rgb(250, 240, 230),
  smoke: colors.rgb(1, 2, 3),
  glow: colors.rgb(255, 128, 0),
  obstacle: colors.rgb(70, 80, 90),
}

fn amounts(width: Length, values: List<Amount>) -> Grid<Amount> {
  Grid { width, height: values.size / width, values }
}

test "a frame shows the gradient, smoke, heat and obstacles in their places" {
  var space = Space.empty(3, 2, [])
  space.solid.set(2, 0, true)
  density = amounts(3, [0.0, 9.0, 0.0, 0.0, 0.0, 0.0])
  heat = amounts(3, [0.0, 0.0, 0.0, 9.0, 0.0, 0.0])
  upper: List<u8> = [200, 210, 220, 1, 2, 3, 70, 80, 90]
  lower: List<u8> = [255, 128, 0, 250, 240, 230, 250, 240, 230]
  expect ppm(space, density, heat, look, 1) == concat(["P6\n3 2\n255\n", upper, lower])
}

test "an enlarged frame shades smoothly from one cell to the next" {
  file = ppm(Space.empty(2, 1, []), amounts(2, [0.0, 1.0]), amounts(2, [0.0, 0.0]), look, 4)
  pixels = file.strip_prefix("P6\n8 4\n255\n") else panic("the header is wrong")
  expect pixels.size == 8 * 4 * 3
  expect pixels[0] == 200 and pixels[3] == 200
  for x in 2..=6 { expect pixels[3 * x] < pixels[3 * (x - 1)] }
}

test "adding smoke to a cell lightens no byte of the frame" (maze: Maze, added: u8) {
  var density = Grid.filled_by<Amount>(maze.width, maze.height, (x, y) => F64((x * y) % 3) / 4.0)
  heat = Grid.filled_by<Amount>(maze.width, maze.height, (x, y) => F64((x + y) % 4) / 3.0)
  scale = each(1, 2, 3)
  before = ppm(maze.space(), density, heat, look, scale)
  density.values[density.values.size / 2] += F64(added) / 100.0
  for at, byte in ppm(maze.space(), density, heat, look, scale) { expect byte <= before[at] }
}

test "the least bit more smoke lightens no byte of an enlarged frame" {
  // Rounding in the interpolation used to lighten each of these by one level.
  (scale, left, right) = each((2, 0.06, 0.57), (3, 0.39, 0.03), (4, 0.02, 0.15))
  (space, cold) = (Space.empty(2, 1, []), amounts(2, [0.0, 0.0]))
  var density = amounts(2, [left, right])
  for _ in 0..3 {
    before = ppm(space, density, cold, Look {}, scale)
    density.values[0] = density.values[0].nextafter(1.0)
    for at, byte in ppm(space, density, cold, Look {}, scale) { expect byte <= before[at] }
  }
}
