import ./samples { Maze, Small }

// Draws a grid of 4 by 3 cells.
fn drawn(obstacles: [Obstacle]) -> Text {
  var space = Space.empty(4, 3, []), rows = List<Text>()
  for obstacle in obstacles { obstacle.place_in(edit space) }
  for row in space.solid.values.chunks(4) {
    rows.push(row.map(is_solid => if is_solid { "#" } else { "." }).join(""))
  }

  rows.join(" ")
}

const corner = Obstacle { mask: ["##", "#."], width: none, height: none }

test "a mask is placed by its top left" {
  expect drawn([Obstacle { ..corner, x: 2, y: 1 }]) == ".... ..## ..#."
}

test "the part of a mask that's off the grid is dropped" {
  expect drawn([Obstacle { ..corner, x: -1, y: 2 }]) == ".... .... #..."
  expect drawn([Obstacle { ..corner, x: 3, y: -1 }]) == "...# .... ...."
  expect drawn([Obstacle { ..corner, x: each(i32.min_value(), i32.max_value()) }])
    == ".... .... ...."
}

test "one mask's gaps don't erase another" {
  expect drawn([Obstacle { ..corner, x: 1, y: 1 }, corner]) == "##.. ###. .#.."
}

test "a mask is stretched to its size" {
  expect drawn([Obstacle { ..corner, width: 4, height: 3 }]) == "#### #### ##.."
}

test "a mask reaches the far end of a long grid, whether it's wide or tall" {
  (width, height) = each((9, 1), (1, 9))
  var space = Space.empty(width, height, [])
  Obstacle { ..corner, x: i32(width - 1), y: i32(height - 1) }.place_in(edit space)
  expect space.solid.values == List.filled(8, false) + [true]
}

test "a thin wall survives shrinking" {
  wall = Obstacle { mask: [".......#........"], width: 4, height: 3 }
  expect drawn([wall]) == ".#.. .#.. .#.."
}

test "a mask has to be a rectangle of # and ." {
  expect is_drawing(["#.", ".."])
  expect not is_drawing([]) and not is_drawing([""])
  expect not is_drawing(["#.", "#"]) and not is_drawing(["#x"])
}

// Draws one row of a mask, stretched over some cells.
fn stretched(row: Str, width: Length) -> Text {
  var space = Space.empty(width, 1, [])
  Obstacle { mask: [row], width, height: none }.place_in(edit space)
  space.solid.values.map(is_solid => if is_solid { "#" } else { "." }).join("")
}

test "an enlarged mask keeps its gap" {
  expect stretched("###.###", 8) == "###..###"
  expect stretched("###.###", 10) == "####..####"
  expect stretched("###.###", 12) == "#####..#####"
}

test "a cell whose center is between two characters is solid if either is" {
  expect stretched("#..#", 6) == "##..##"
}

fn resized(maze: Maze, width: Length, height: Length) -> Space {
  var space = Space.empty(width, height, maze.open_sides)
  Obstacle { mask: maze.mask(), width, height }.place_in(edit space)
  space
}

// A slow model of one axis. A cell is `2 * characters` units long, and a character `2 * cells`.
fn goes_by(cell: Int, cells: Int, character: Int, characters: Int) -> Bool {
  (start, end) = (2 * cells * character, 2 * cells * (character + 1))
  center = characters * (2 * cell + 1)
  if cells >= characters { return start <= center <= end }
  start < center + characters and center - characters < end
}

test "a cell is solid just if it goes by a #, at any size" (maze: Maze, wide: Small, tall: Small) {
  (width, height) = (wide * each(1, 2), tall * each(1, 3))
  (mask, space) = (maze.mask(), resized(maze, width, height))
  for y in 0..height {
    for x in 0..width {
      var is_solid = false
      for j, row in mask {
        if not goes_by(y, height, j, maze.height) { continue }
        for i, character in row.bytes {
          if character == '#' and goes_by(x, width, i, maze.width) { is_solid = true }
        }
      }

      expect space.solid.at(x, y) == is_solid
    }
  }
}

test "enlarging a mask neither closes a way nor opens one" (
  maze: Maze,
  wider: Small,
  taller: Small,
) {
  (width, height) = (maze.width + wider - 1, maze.height + taller - 1)
  (small, large) = (maze.space(), resized(maze, width, height))
  large_rooms = large.rooms()
  expect large_rooms.size == small.rooms().size

  // The middles of a room's characters all land in one room, which has no other's.
  var matched = Set<Int>()
  for room in small.rooms() {
    middles = room.cells.map(((x, y)) => {
      (
        u16((2 * Int(x) + 1) * width / (2 * maze.width)),
        u16((2 * Int(y) + 1) * height / (2 * maze.height)),
      )
    })

    found = large_rooms.find_where(other => middles.all(cell => other.cells.has(cell)))
    expect found is some(at) and large_rooms[at].is_sealed == room.is_sealed
    matched.add(found else panic("it was just found"))
  }

  expect matched.size == large_rooms.size
}
