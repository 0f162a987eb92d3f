// The tests in this folder run whole takes, with a file for each subject. These are the pieces that
// they make their scenes from, and the ways that they run them.
import json
import random
import server/scenarios { CommandResult, read_file_bytes, run_command }
import ../amount { Amount }
import ../keys { Frame, KeyFrame }
import ../main
import ../numbers { Finite, Positive }
import ../obstacle { Obstacle, ObstacleKey }
import ../samples { Maze }
import ../scene { Air, Scene }
import ../simulation { Simulation }
import ../source { Source }
import ../space { Length }

pub const puff = Source { x: 8.0, y: 12.0, radius: 3.0, last_frame: 1 }

// Air in which nothing decays.
pub const lasting = Air { cooling: 0.0, fading: 0.0 }

// Nor does anything rise or sink.
pub const calm = Air { ..lasting, buoyancy: 0.0, weight: 0.0 }

// A source that fills the whole of its room evenly, in the first frame.
pub fn haze_at(x: F64, y: F64) -> Source {
  Source { x, y, radius: 1000.0, heat: 0.5, turbulence: 0.0, last_frame: 1 }
}

// Puts as much heat as smoke in one cell, in the first frame.
pub fn speck_in(x: Int, y: Int, amount: Amount) -> Source {
  Source { ..haze_at(F64(x) + 0.5, F64(y) + 0.5), radius: 0.25, density: amount, heat: amount }
}

// A source that reaches only one cell and its faces.
pub fn jet_in(x: Int, y: Int, speed: Finite) -> Source {
  Source { x: F64(x) + 0.5, y: F64(y) + 0.5, radius: 0.1, velocity: (speed, -40.0) }
}

// A steady source that gives no smoke or heat.
pub fn fan_at(x: Finite, y: Finite, radius: Positive, velocity: (Finite, Finite)?) -> Source {
  Source { x, y, radius, density: 0.0, heat: 0.0, turbulence: 0.0, velocity }
}

// Fills and blows about a third of a maze's cells in frame 1, each in its own way.
pub fn stirring(maze: Maze, most: Amount, top_speed: F64) -> List<Source> {
  var sources = List<Source>(), rng = random.new(maze.seed +% 1)
  for at in 0..maze.width * maze.height {
    if rng.below(3) > 0 { continue }
    sources.push(Source {
      ..jet_in(at % maze.width, at / maze.width, 0.0),
      density: most * rng.float(),
      heat: most * rng.float(),
      velocity: (top_speed * (rng.float() - 0.5), top_speed * (rng.float() - 0.5)),
      last_frame: 1,
    })
  }

  sources
}

// An obstacle with a cell for each character.
pub fn solid(mask: List<Text>, x: i32 = 0, y: i32 = 0, keys: List<ObstacleKey> = []) -> Obstacle {
  Obstacle { mask, x, y, width: none, height: none, keys }
}

// One solid cell, which goes along the top row from its place in frame 1 to another in a later
// frame.
pub fn piston(from: i32, to: i32, frame: KeyFrame) -> Obstacle {
  solid(["#"], x: from, keys: [ObstacleKey { frame, x: to }])
}

// The size is that of its inside. Its wall is one cell thick, and `corner` draws its four corners.
pub fn jar_mask(width: Int, height: Int, corner: Str = "#") -> List<Text> {
  lid: List<Text> = ["{corner}{"#".repeat(width)}{corner}"]
  lid + List.filled_by(height, _ => "#" + ".".repeat(width) + "#") + lid
}

// A wall from the top left of a square to its bottom right, whose cells only touch at corners.
pub fn slanted_mask(size: Int) -> List<Text> {
  List.filled_by(size, y => ".".repeat(y) + "#" + ".".repeat(size - 1 - y))
}

pub fn scene_of(source: Source, air: Air = Air {}) -> Scene {
  Scene { width: 16, height: 24, frames: 12, sources: [source], air }
}

// An empty, sealed grid with no swirl, in which the air's speeds can be worked out by hand.
pub fn plain_box(width: Length, height: Length) -> Scene {
  Scene { width, height, frames: 1, open_sides: [], sources: [], air: Air { swirl: 0.0 } }
}

pub type Weighed = smoke | heat

// A plain box in which `expect_unsolved` shows where the smoke or the heat is in frame 2. The
// source has to give as much of each, so that their forces cancel in frame 1. Then the other one
// decays at once, and each open face above or below a cell gets the mean of the amounts on its two
// sides.
pub fn weighing(weighed: Weighed, width: Length, height: Length, sources: List<Source>) -> Scene {
  (fading, cooling) = match weighed {
    :smoke => (0.0, 1e6)
    :heat => (1e6, 0.0)
  }

  air = Air { swirl: 0.0, buoyancy: 4.0, weight: 4.0, fading, cooling }
  Scene { ..plain_box(width, height), fps: 4.0, sources, air }
}

// The inside of the jar is the cells from (4, 4) to (11, 11), and its floor is row 12.
pub fn jar_with(source: Source) -> Scene {
  Scene { ..scene_of(source), obstacles: [solid(jar_mask(8, 8), 3, 3)] }
}

pub fn is_outside_jar(x: Int, y: Int) -> Bool { not (4 <= x <= 11 and 4 <= y <= 11) }

// The maze is the scene's only obstacle.
pub fn maze_with(maze: Maze, sources: List<Source>, frames: Frame) -> Scene {
  Maze { width, height, open_sides, .. } = maze
  Scene { width, height, frames, open_sides, sources, obstacles: [solid(maze.mask())] }
}

// Runs a whole scene, in which every frame has to converge, unless it may fail.
pub fn finished(scene: Scene, may_fail: Bool = false) -> Simulation {
  var simulation = Simulation.new(scene)
  for _ in 0..scene.frames { expect simulation.step().is_converged or may_fail }
  simulation
}

// Runs the real command with no solver, for as many frames as there are divergences, and checks
// that it reports just those.
//
// Nothing evens the air out, so a cell's divergence is what was blown or pushed out of its faces,
// less what came in. A face that's a wall has nothing, so a wind shows as its own speed in the cell
// that it blows into a wall, or away from one. A force adds to each face the mean of its two cells'
// (`weight` * smoke - `buoyancy` * heat) / `fps`.
pub fn expect_unsolved(scene: Scene, divergences: [F64]) {
  var stdout = "frame\titerations\tstatus\tworst_divergence\n"
  for at, divergence in divergences {
    status = if divergence == 0.0 { "converged" } else { "FAILED" }
    stdout.add("{at + 1}\t0\t{status}\t{divergence}\n")
  }

  (frames, failures) = (divergences.size, divergences.count(divergence => divergence > 0.0))
  stderr = "smoke: {failures} of {frames} frames failed to converge\n"
  scenarios.run(main.main, autostart: false, () => {
    expect run_command("- out --max-iterations 0", input: json.encode(Scene { ..scene, frames }))
      == if failures == 0 {
        CommandResult { stdout }
      } else {
        CommandResult { exit_code: 1, stdout, stderr }
      }
  })
}

// Runs the real command on a scene that's one pixel high, and checks the pixels of each frame. The
// tests choose colors whose bytes are letters or digits.
pub fn expect_rows(scene_json: Str, rows: [Str]) {
  scenarios.run(main.main, autostart: false, () => {
    expect run_command("- out", input: scene_json).exit_code == 0
    for at, row in rows {
      expect read_file_bytes("out/frame_000{at + 1}.ppm")
        == concat(["P6\n{row.size / 3} 1\n255\n", row])
    }
  })
}
