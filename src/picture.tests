import colors
import ./samples { Maze }

const look = Look {
  top: colors.rgb(200, 210, 220),
  bottom: colors.rgb(250, 240, 230),
  smoke: colors.rgb(1, 2, 3),
  glow: colors.rgb(255, 128, 0),
  obstacle: colors.rgb(70, 80, 90),
}

fn amounts(width: Length, values: List<Amount>) -> Grid<Amount> {
  Grid { width, height: values.size / width, values }
}

test "a frame shows the gradient, smoke, heat and obstacles in their places" {
  var space = Space.empty(3, 2, [])
  space.solid.set(2, 0, true)
  density = amounts(3, [0.0, 9.0, 0.0, 0.0, 0.0, 0.0])
  heat = amounts(3, [0.0, 0.0, 0.0, 9.0, 0.0, 0.0])
  upper: List<u8> = [200, 210, 220, 1, 2, 3, 70, 80, 90]
  lower: List<u8> = [255, 128, 0, 250, 240, 230, 250, 240, 230]
  expect ppm(space, density, heat, look, 1) == concat(["P6\n3 2\n255\n", upper, lower])
}

test "an enlarged frame shades smoothly from one cell to the next" {
  file = ppm(Space.empty(2, 1, []), amounts(2, [0.0, 1.0]), amounts(2, [0.0, 0.0]), look, 4)
  pixels = file.strip_prefix("P6\n8 4\n255\n") else panic("the header is wrong")
  expect pixels.size == 8 * 4 * 3
  expect pixels[0] == 200 and pixels[3] == 200
  for x in 2..=6 { expect pixels[3 * x] < pixels[3 * (x - 1)] }
}

test "the gradient runs evenly from the top row of pixels to the bottom one" {
  clear = amounts(1, [0.0])
  ramp = Look { top: colors.rgb(0, 0, 0), bottom: colors.rgb(255, 255, 255) }
  rows = [0, 188, 255].flat_map(level => List.filled(9, u8(level)))
  expect ppm(Space.empty(1, 1, []), clear, clear, ramp, 3) == concat(["P6\n3 3\n255\n", rows])
}

test "an enlarged frame shows the smoke and heat that lie between four cells" {
  // The density is (x + 2y) / 4 from the first center, and the heat is what it lacks of 1.
  (density, heat) = (amounts(2, [0.0, 0.25, 0.5, 0.75]), amounts(2, [1.0, 0.75, 0.5, 0.25]))
  file = ppm(Space.empty(2, 2, []), density, heat, look, 2)
  pixels = file.strip_prefix("P6\n4 4\n255\n") else panic("the header is wrong")
  (x, y) = (each(0..4), each(0..4))
  offsets = [0.0, 0.25, 0.75, 1.0]
  level = (offsets[x] + 2.0 * offsets[y]) / 4.0
  expect pixels[3 * (4 * y + x)..][..3] == look.palette(F32(y) / 3.0).shade(level, 1.0 - level)
}

test "an enlarged frame shows no smoke or heat through a wall" {
  var space = Space.empty(2, 2, [])
  space.solid.values = [false, true, true, false]
  (clear, full) = (amounts(2, [0.0, 0.0, 0.0, 0.0]), amounts(2, [0.0, 0.0, 0.0, 9.0]))
  upper_half = "P6\n8 8\n255\n".size + 3 * 8 * 4
  expect ppm(space, full, full, look, 4)[..upper_half]
    == ppm(space, clear, clear, look, 4)[..upper_half]
}

test "adding smoke to a cell lightens no byte of the frame" (maze: Maze, added: u8) {
  var density = Grid.filled_by<Amount>(maze.width, maze.height, (x, y) => F64((x * y) % 3) / 4.0)
  heat = Grid.filled_by<Amount>(maze.width, maze.height, (x, y) => F64((x + y) % 4) / 3.0)
  scale = each(1, 2, 3)
  before = ppm(maze.space(), density, heat, look, scale)
  density.values[density.values.size / 2] += F64(added) / 100.0
  for at, byte in ppm(maze.space(), density, heat, look, scale) { expect byte <= before[at] }
}

test "the least bit more smoke lightens no byte of an enlarged frame" {
  // Rounding in the interpolation used to lighten each of these by one level.
  (scale, left, right) = each((2, 0.06, 0.57), (3, 0.39, 0.03), (4, 0.02, 0.15))
  (space, cold) = (Space.empty(2, 1, []), amounts(2, [0.0, 0.0]))
  var density = amounts(2, [left, right])
  for _ in 0..3 {
    before = ppm(space, density, cold, Look {}, scale)
    density.values[0] = density.values[0].nextafter(1.0)
    for at, byte in ppm(space, density, cold, Look {}, scale) { expect byte <= before[at] }
  }
}
