import random
import ./samples { Maze, Small }

// Draws a grid of 4 by 3 cells.
fn drawn(obstacles: [Obstacle]) -> Text {
  var space = Space.empty(4, 3, []), rows = List<Text>()
  for obstacle in obstacles { obstacle.place_in(edit space, 1) }
  for row in space.solid.values.chunks(4) {
    rows.push(row.map(is_solid => if is_solid { "#" } else { "." }).join(""))
  }

  rows.join(" ")
}

const corner = Obstacle { mask: ["##", "#."], width: none, height: none }

test "a mask is placed by its top left" {
  expect drawn([Obstacle { ..corner, x: 2, y: 1 }]) == ".... ..## ..#."
}

test "the part of a mask that's off the grid is dropped" {
  expect drawn([Obstacle { ..corner, x: -1, y: 2 }]) == ".... .... #..."
  expect drawn([Obstacle { ..corner, x: 3, y: -1 }]) == "...# .... ...."
  expect drawn([Obstacle { ..corner, x: each(i32.min_value(), i32.max_value()) }])
    == ".... .... ...."
}

test "one mask's gaps don't erase another" {
  expect drawn([Obstacle { ..corner, x: 1, y: 1 }, corner]) == "##.. ###. .#.."
}

test "a mask is stretched to its size" {
  expect drawn([Obstacle { ..corner, width: 4, height: 3 }]) == "#### #### ##.."
}

test "a mask reaches the far end of a long grid, whether it's wide or tall" {
  (width, height) = each((9, 1), (1, 9))
  var space = Space.empty(width, height, [])
  Obstacle { ..corner, x: i32(width - 1), y: i32(height - 1) }.place_in(edit space, 1)
  expect space.solid.values == List.filled(8, false) + [true]
}

test "a thin wall survives shrinking" {
  wall = Obstacle { mask: [".......#........"], width: 4, height: 3 }
  expect drawn([wall]) == ".#.. .#.. .#.."
}

test "a mask has to be a rectangle of # and ." {
  expect is_drawing(["#.", ".."])
  expect not is_drawing([]) and not is_drawing([""])
  expect not is_drawing(["#.", "#"]) and not is_drawing(["#x"])
}

// Draws one row of a mask, stretched over some cells.
fn stretched(row: Str, width: Length) -> Text {
  var space = Space.empty(width, 1, [])
  Obstacle { mask: [row], width, height: none }.place_in(edit space, 1)
  space.solid.values.map(is_solid => if is_solid { "#" } else { "." }).join("")
}

test "an enlarged mask keeps its gap" {
  expect stretched("###.###", 8) == "###..###"
  expect stretched("###.###", 10) == "####..####"
  expect stretched("###.###", 12) == "#####..#####"
}

test "a cell whose center is between two characters is solid if either is" {
  expect stretched("#..#", 6) == "##..##"
}

fn resized(maze: Maze, width: Length, height: Length) -> Space {
  var space = Space.empty(width, height, maze.open_sides)
  Obstacle { mask: maze.mask(), width, height }.place_in(edit space, 1)
  space
}

// A slow model of one axis. A cell is `2 * characters` units long, and a character `2 * cells`.
fn goes_by(cell: Int, cells: Int, character: Int, characters: Int) -> Bool {
  (start, end) = (2 * cells * character, 2 * cells * (character + 1))
  center = characters * (2 * cell + 1)
  if cells >= characters { return start <= center <= end }
  start < center + characters and center - characters < end
}

test "a cell is solid just if it goes by a #, at any size" (maze: Maze, wide: Small, tall: Small) {
  (width, height) = (wide * each(1, 2), tall * each(1, 3))
  (mask, space) = (maze.mask(), resized(maze, width, height))
  for y in 0..height {
    for x in 0..width {
      var is_solid = false
      for j, row in mask {
        if not goes_by(y, height, j, maze.height) { continue }
        for i, character in row.bytes {
          if character == '#' and goes_by(x, width, i, maze.width) { is_solid = true }
        }
      }

      expect space.solid.at(x, y) == is_solid
    }
  }
}

test "enlarging a mask neither closes a way nor opens one" (
  maze: Maze,
  wider: Small,
  taller: Small,
) {
  (width, height) = (maze.width + wider - 1, maze.height + taller - 1)
  (small, large) = (maze.space(), resized(maze, width, height))
  large_rooms = large.rooms()
  expect large_rooms.size == small.rooms().size

  // The middles of a room's characters all land in one room, which has no other's.
  var matched = Set<Int>()
  for room in small.rooms() {
    middles = room.cells.map(((x, y)) => {
      (
        u16((2 * Int(x) + 1) * width / (2 * maze.width)),
        u16((2 * Int(y) + 1) * height / (2 * maze.height)),
      )
    })

    found = large_rooms.find_where(other => middles.all(cell => other.cells.has(cell)))
    expect found is some(at) and large_rooms[at].is_sealed == room.is_sealed
    matched.add(found else panic("it was just found"))
  }

  expect matched.size == large_rooms.size
}

test "an obstacle stands at its keyed place, and a half goes right or down" {
  keys: List<ObstacleKey> = [
    ObstacleKey { frame: 3, y: -1 },
    ObstacleKey { frame: 5, x: -3 },
    ObstacleKey { frame: 7, x: 0, y: 1 },
  ]

  places = List.filled_by(8, at => Obstacle { ..corner, keys }.place(at + 1))
  expect places.map(place => place.0) == [0, -1, -1, -2, -3, -1, 0, 0]
  expect places.map(place => place.1) == [0, 0, -1, 0, 0, 1, 1, 1]
}

test "an obstacle's speed is its unrounded move to the next frame, times fps" {
  keys: List<ObstacleKey> = [ObstacleKey { frame: 3, y: -1 }, ObstacleKey { frame: 5, x: 3 }]
  velocities = List.filled_by(5, at => Obstacle { ..corner, keys }.velocity(at + 1, 8.0))
  expect velocities.map(velocity => velocity.x) == [6.0, 6.0, 6.0, 6.0, 0.0]
  expect velocities.map(velocity => velocity.y) == [-4.0, -4.0, 0.0, 0.0, 0.0]
}

test "a place is the nearest whole one, however far its keys are" (
  own: i32,
  keyed: i32,
  last: KeyFrame,
  frame: Frame,
) {
  obstacle = Obstacle { ..corner, x: own, keys: [ObstacleKey { frame: last, x: keyed }] }
  (done, length) = (i128(min(frame, last) - 1), i128(last - 1))
  excess = length * obstacle.place(frame).0 - ((length - done) * own + done * keyed)
  expect -length < 2 * excess <= length
}

test "a mask's totals find a # in just the blocks that have one" (maze: Maze) {
  mask = Maze { ..maze, percent_solid: maze.percent_solid / 4 }.mask()
  var rng = random.new(maze.seed +% 1)
  for _ in 0..20 {
    (left, top) = (rng.below(maze.width), rng.below(maze.height))
    (right, bottom) =
      (left + 1 + rng.below(maze.width - left), top + 1 + rng.below(maze.height - top))
    block = Block { left, top, right, bottom }
    expect Totals.of(mask).has_solid(block) == has_solid(mask, block)
  }
}

fn swept(obstacle: Obstacle, width: Length, height: Length) -> Space {
  var space = Space.empty(width, height, [])
  obstacle.sweep(edit space, 2)
  space
}

test "an obstacle passes over what it covers in going across, and then up or down" (maze: Maze) {
  var rng = random.new(maze.seed +% 1)
  for _ in 0..6 {
    mask = Maze { ..maze, percent_solid: maze.percent_solid / 4 }.mask()
    key = ObstacleKey { frame: 2, x: i32(rng.below(24) - 12), y: i32(rng.below(24) - 12) }
    var obstacle = Obstacle {
      mask,
      x: i32(rng.below(24) - 12),
      y: i32(rng.below(24) - 12),
      width: 1 + rng.below(16),
      height: 1 + rng.below(16),
      keys: [key],
    }

    found = swept(obstacle, 10, 9)
    var wanted = Space.empty(10, 9, [])
    while obstacle.place(1) != obstacle.place(2) {
      obstacle.place_in(edit wanted, 1)
      (x, y) = obstacle.place(2)
      if obstacle.x != x {
        obstacle.x += i32((x - obstacle.x).sign())
      } else {
        obstacle.y += i32((y - obstacle.y).sign())
      }

      obstacle.place_in(edit wanted, 1)
    }

    expect found == wanted
  }
}

test "an obstacle that stays in its cell passes over nothing" {
  creeping = Obstacle { ..corner, keys: [ObstacleKey { frame: 4, x: 1 }] }
  expect swept(each(corner, creeping), 2, 2) == Space.empty(2, 2, [])
}

test "the longest move is as quick as any" {
  key = ObstacleKey { frame: 2, x: i32.max_value(), y: i32.min_value() }
  space = swept(Obstacle { ..corner, x: i32.min_value(), y: 1, keys: [key] }, 2, 4)
  expect space.solid.values == "..####..".bytes.map(cell => cell == '#')
}
