// What the animator describes, read from JSON. Places are in cells, and rates are per second.
import json { Json }
import ./amount { Amount }
import ./flow { Vector }
import ./grid { Grid }
import ./keys { Frame }
import ./numbers { Finite, Positive }
import ./obstacle { Obstacle }
import ./projection { Quality }
import ./source { Source }
import ./space { Length, Side, Space, max_side }
import ./tonemap { Look }

pub data Scene is Json {
  width: Length,
  height: Length,
  frames: Frame,
  fps: Positive = 24.0,
  scale: Length = 1,  // pixels along each side of a cell
  seed: u64 = 0,
  open_sides: List<Side> = [:left, :right, :top],
  sources: List<Source>,
  obstacles: List<Obstacle> = [],
  air: Air = Air {},
  look: Look = Look {},
  solver: Quality = Quality {},
} where max(width, height) * scale <= max_side, "a frame can't be over 65535 pixels on a side"

pub data Air is Json {
  buoyancy: Finite = 100.0,  // the upward acceleration for each unit of heat
  weight: Finite = 4.0,      // the downward acceleration for each unit of density
  swirl: Amount = 6.0,       // how strongly eddies are kept turning
  cooling: Amount = 0.6,     // how fast heat decays
  fading: Amount = 0.1,      // how fast density decays
  spread: Amount = 0.0,      // how fast density and heat even out with the cells around them
}

// A misspelled name is refused, since it would otherwise spoil a take without a word.
pub fn parse(text: [u8]) -> Scene { json.decode_strict<Scene>(text, accepts_non_finite: false) }

pub fn Scene.step_seconds(self) -> F64 { 1.0 / @fps }

pub fn Scene.space(self, frame: Frame) -> Space {
  var space = Space.empty(@width, @height, @open_sides)
  for obstacle in @obstacles { obstacle.place_in(edit space, frame) }
  space
}

// Whether any obstacle stands somewhere else than in the frame before.
pub fn Scene.changes_space(self, frame: Frame) -> Bool {
  claim if result { @obstacles.any(obstacle => not obstacle.keys.is_empty()) }

  @obstacles.any(obstacle => obstacle.changes_place(frame))
}

// Takes a frame's space, and makes each cell that an obstacle has just passed over solid too.
pub fn Scene.spared(self, space: Space, frame: Frame) -> Space {
  claim result.is_within(space)

  var spared = copy space
  for obstacle in @obstacles { obstacle.sweep(edit spared, frame) }
  spared
}

// Whether any obstacle has a speed in a frame.
pub fn Scene.pushes_air(self, frame: Frame) -> Bool {
  claim if result { @obstacles.any(obstacle => not obstacle.keys.is_empty()) }

  @obstacles.any(obstacle => obstacle.velocity(frame, @fps) != Vector.zero())
}

// Each solid cell has the velocity of the last obstacle that covers it, and each fluid one has 0.
pub fn Scene.velocities(self, frame: Frame) -> Grid<Vector> {
  var velocities = Grid.filled(@width, @height, Vector.zero())
  for obstacle in @obstacles {
    obstacle.paint(edit velocities, frame, obstacle.velocity(frame, @fps))
  }

  velocities
}
