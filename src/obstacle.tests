// Draws a grid of 4 by 3 cells.
fn drawn(obstacles: [Obstacle]) -> Text {
  var space = Space.empty(4, 3, []), rows = List<Text>()
  for obstacle in obstacles { obstacle.place_in(edit space) }
  for row in space.solid.values.chunks(4) {
    rows.push(row.map(is_solid => if is_solid { "#" } else { "." }).join(""))
  }

  rows.join(" ")
}

const corner = Obstacle { mask: ["##", "#."], width: none, height: none }

test "a mask is placed by its top left" {
  expect drawn([Obstacle { ..corner, x: 2, y: 1 }]) == ".... ..## ..#."
}

test "the part of a mask that's off the grid is dropped" {
  expect drawn([Obstacle { ..corner, x: -1, y: 2 }]) == ".... .... #..."
  expect drawn([Obstacle { ..corner, x: 3, y: -1 }]) == "...# .... ...."
  expect drawn([Obstacle { ..corner, x: each(i32.min_value(), i32.max_value()) }])
    == ".... .... ...."
}

test "one mask's gaps don't erase another" {
  expect drawn([Obstacle { ..corner, x: 1, y: 1 }, corner]) == "##.. ###. .#.."
}

test "a mask is stretched to its size" {
  expect drawn([Obstacle { ..corner, width: 4, height: 3 }]) == "#### #### ##.."
}

test "a mask reaches the far end of a long grid, whether it's wide or tall" {
  (width, height) = each((9, 1), (1, 9))
  var space = Space.empty(width, height, [])
  Obstacle { ..corner, x: i32(width - 1), y: i32(height - 1) }.place_in(edit space)
  expect space.solid.values == List.filled(8, false) + [true]
}

test "a thin wall survives shrinking" {
  wall = Obstacle { mask: [".......#........"], width: 4, height: 3 }
  expect drawn([wall]) == ".#.. .#.. .#.."
}

test "a mask has to be a rectangle of # and ." {
  expect is_drawing(["#.", ".."])
  expect not is_drawing([]) and not is_drawing([""])
  expect not is_drawing(["#.", "#"]) and not is_drawing(["#x"])
}

// Draws one row of a mask, stretched over some cells.
fn stretched(row: Str, width: Length) -> Text {
  var space = Space.empty(width, 1, [])
  Obstacle { mask: [row], width, height: none }.place_in(edit space)
  space.solid.values.map(is_solid => if is_solid { "#" } else { "." }).join("")
}

test "an enlarged mask keeps its gap" {
  expect stretched("###.###", 8) == "###..###"
  expect stretched("###.###", 10) == "####..####"
  expect stretched("###.###", 12) == "#####..#####"
}

test "a cell whose center is between two characters is solid if either is" {
  expect stretched("#..#", 6) == "##..##"
}
