// The tests in this folder run whole takes, with a file for each subject. These are the pieces that
// they make their scenes from, and the ways that they run them.
import ../keys { Frame }
import ../obstacle { Obstacle, ObstacleKey }
import ../samples { Maze }
import ../scene { Air, Scene }
import ../simulation { Simulation }
import ../source { Finite, Source }

pub const puff = Source { x: 8.0, y: 12.0, radius: 3.0, last_frame: 1 }

// A source that reaches only one cell and its faces.
pub fn jet_in(x: Int, y: Int, speed: Finite) -> Source {
  Source { x: F64(x) + 0.5, y: F64(y) + 0.5, radius: 0.1, velocity: (speed, -40.0) }
}

// An obstacle with a cell for each character.
pub fn solid(mask: List<Text>, x: i32 = 0, y: i32 = 0, keys: List<ObstacleKey> = []) -> Obstacle {
  Obstacle { mask, x, y, width: none, height: none, keys }
}

// The size is that of its inside. Its wall is one cell thick, and `corner` draws its four corners.
pub fn jar_mask(width: Int, height: Int, corner: Str = "#") -> List<Text> {
  lid: List<Text> = ["{corner}{"#".repeat(width)}{corner}"]
  lid + List.filled_by(height, _ => "#" + ".".repeat(width) + "#") + lid
}

// A wall from the top left of a square to its bottom right, whose cells only touch at corners.
pub fn slanted_mask(size: Int) -> List<Text> {
  List.filled_by(size, y => ".".repeat(y) + "#" + ".".repeat(size - 1 - y))
}

pub fn scene_of(source: Source, air: Air = Air {}) -> Scene {
  Scene { width: 16, height: 24, frames: 12, sources: [source], air }
}

// The inside of the jar is the cells from (4, 4) to (11, 11), and its floor is row 12.
pub fn jar_with(source: Source) -> Scene {
  Scene { ..scene_of(source), obstacles: [solid(jar_mask(8, 8), 3, 3)] }
}

pub fn is_outside_jar(x: Int, y: Int) -> Bool { not (4 <= x <= 11 and 4 <= y <= 11) }

// The maze is the scene's only obstacle.
pub fn maze_with(maze: Maze, sources: List<Source>, frames: Frame) -> Scene {
  Maze { width, height, open_sides, .. } = maze
  Scene { width, height, frames, open_sides, sources, obstacles: [solid(maze.mask())] }
}

// Runs a whole scene, in which every frame has to converge, unless it may fail.
pub fn finished(scene: Scene, may_fail: Bool = false) -> Simulation {
  var simulation = Simulation.new(scene)
  for _ in 0..scene.frames { expect simulation.step().is_converged or may_fail }
  simulation
}
