// Removes the part of a flow that compresses or expands the air, and says how well that went.
import json { Json }
import math
import ./flow { Flow }
import ./grid
import ./multigrid { Level }
import ./numbers { Positive }
import ./space { Cutout, Room, Space }

pub type Tolerance = Positive
pub type Iterations = Int where it >= 0

pub data Quality is Json { tolerance: Tolerance = 0.0001, max_iterations: Iterations = 200 }

// `iterations` is the most that any room took.
pub data Report { worst_divergence: F64, iterations: Int, is_converged: Bool }

// The size of a cell's divergence: the air that leaves by its right and bottom faces, less what
// enters by its left and top ones.
spec fn imbalance(flow: Flow, x: Int, y: Int) -> F64 {
  across = flow.right.at(x + 1, y) - flow.right.at(x, y)
  along = flow.down.at(x, y + 1) - flow.down.at(x, y)
  (across + along).abs()
}

spec fn cells_are_below(flow: Flow, space: Space, y: Int, columns: Int, limit: F64) -> Bool {
  every x in 0..columns { space.solid.at(x, y) or imbalance(flow, x, y) < limit }
}

spec fn rows_are_below(flow: Flow, space: Space, rows: Int, limit: F64) -> Bool {
  every y in 0..rows { cells_are_below(flow, space, y, space.width(), limit) }
}

// Whether the divergence of every fluid cell is below a limit.
pub spec fn is_below(flow: Flow, space: Space, limit: F64) -> Bool {
  rows_are_below(flow, space, space.height(), limit)
}

pub fn project(edit flow: Flow, space: Space, rooms: [Room], quality: Quality) -> Report {
  require flow.fits(space)

  // A frame is marked as converged exactly when every fluid cell is below the tolerance.
  claim result.is_converged == is_below(flow, space, quality.tolerance)

  // The reported divergence is the worst one: it's below a limit exactly when they all are.
  claim every limit: Tolerance {
    (result.worst_divergence < limit) == is_below(flow, space, limit)
  }

  claim 0 <= result.iterations <= quality.max_iterations
  claim if (old flow).stops_at_walls(space) { flow.stops_at_walls(space) }
  claim flow.agrees_at_walls(old flow, space)

  // Each room has a search of its own. In a shared one, each would set the error that's left in the
  // others, and the flow would grow that into other eddies.
  var iterations = 0
  for room in rooms {
    iterations = max(iterations, project_room(edit flow, space, room, quality))
  }

  // The verdict comes from the flow itself, and not from the solver's running account of it.
  worst = worst_divergence(flow, space)
  Report { worst_divergence: worst, iterations, is_converged: worst < quality.tolerance }
}

// Returns how many iterations it took.
fn project_room(edit flow: Flow, space: Space, room: Room, quality: Quality) -> Int {
  require flow.fits(space)

  claim flow.fits(space)
  claim 0 <= result <= quality.max_iterations
  claim flow.agrees_at_walls(old flow, space)

  // Aim a little under the tolerance, since applying the pressure rounds again.
  aim = 0.9 * quality.tolerance
  if room.cells.all(((x, y)) => flow.divergence(x, y).abs() <= aim) { return 0 }

  // The levels aren't kept between frames, since rooms' rectangles can overlap many times over.
  cutout = space.cut_out(room)
  levels = multigrid.levels_of(cutout.space)
  finest = levels[0]
  var wanted = finest.zeros(), fastest = 0.0
  for j in 0..cutout.space.height() {
    for i in 0..cutout.space.width() {
      if not cutout.space.is_fluid(i, j) { continue }
      (x, y) = (cutout.left + i, cutout.top + j)
      wanted[finest.index(i, j)] = -flow.divergence(x, y)
      fastest = max(fastest, largest(flow.speeds_around(x, y)))
    }
  }

  // Don't aim below the velocity's own rounding: more iterations couldn't improve the flow.
  target = max(aim, 16.0 * F64.epsilon() * fastest)
  var sealed = List<Int>()
  if room.is_sealed {
    sealed = room.cells.map(((x, y)) => finest.index(x - cutout.left, y - cutout.top))
  }

  (pressure, iterations) = solve(levels, sealed, wanted, target, quality.max_iterations)
  apply_pressure(edit flow, space, cutout, finest, pressure)
  iterations
}

// This is NaN if any fluid cell's divergence is.
fn worst_divergence(flow: Flow, space: Space) -> F64 {
  require flow.fits(space)

  claim every limit: Tolerance {
    (result < limit) == rows_are_below(flow, space, space.height(), limit)
  }

  var worst = 0.0
  for y in 0..space.height() {
    for x in 0..space.width() {
      invariant every limit: Tolerance {
        (worst < limit)
          == (rows_are_below(flow, space, y, limit) and cells_are_below(flow, space, y, x, limit))
      }

      if space.is_fluid(x, y) { worst = max(worst, flow.divergence(x, y).abs()) }
    }
  }

  worst
}

fn largest(values: [F64]) -> F64 {
  var found = 0.0
  for value in values { found = max(found, value.abs()) }
  found
}

// Conjugate gradients, with a multigrid estimate as the preconditioner. `missing` is the outflow
// that each cell still needs. `sealed` has the index of each cell of a sealed room, and is empty
// for an open one. Returns the pressure, and how many iterations it took.
fn solve(
  levels: [Level],
  sealed: [Int],
  take missing: List<F64>,
  target: F64,
  max_iterations: Iterations,
) -> (List<F64>, Int) {
  finest = levels[0]
  var pressure = finest.zeros(), direction = finest.zeros(), outflow = finest.zeros()
  var iterations = 0, last_agreement = 0.0
  balance(edit missing, sealed)
  while iterations < max_iterations and largest(missing) > target {
    estimate = multigrid.estimate_pressure(levels, missing)
    agreement = math.dot(estimate, missing)
    kept = if iterations == 0 { 0.0 } else { agreement / last_agreement }
    for at, edit value in direction { value = estimate[at] + kept * value }
    finest.find_outflow(direction, edit outflow)
    distance = agreement / math.dot(direction, outflow)
    if not (distance > 0.0 and distance.is_finite()) { break }  // The floats have run out.

    add_scaled(edit pressure, direction, distance)
    add_scaled(edit missing, outflow, -distance)
    balance(edit missing, sealed)
    last_agreement = agreement
    iterations += 1
  }

  (pressure, iterations)
}

// No pressure can push air out of a sealed room, so the outflows that it needs have to add up to 0.
// Rounding upsets that, and a search that chased the difference would run away.
fn balance(edit missing: [F64], sealed: [Int]) {
  if sealed.is_empty() { return }
  mean = math.sum_of(sealed, at => missing[at]) / F64(sealed.size)
  for at in sealed { missing[at] -= mean }
}

simd fn add_scaled(edit totals: [F64], values: [F64], scale: F64) {
  require totals.size == values.size

  for at, edit total in totals { total += values[at] * scale }
}

// Speeds up the air at each open face, from the higher pressure toward the lower. There's none
// outside the room, so this adds nothing to another room's faces.
fn apply_pressure(edit flow: Flow, space: Space, cutout: Cutout, finest: Level, pressure: [F64]) {
  claim if (old flow).fits(space) { flow.fits(space) }
  claim if (old flow).fits(space) { flow.agrees_at_walls(old flow, space) }

  for j in 0..=cutout.space.height() {
    for i in 0..=cutout.space.width() {
      (x, y) = (cutout.left + i, cutout.top + j)
      here = pressure[finest.index(i, j)]
      if j < cutout.space.height() and space.is_left_face_open(x, y) {
        grid.add(edit flow.right, x, y, pressure[finest.index(i - 1, j)] - here)
      }

      if i < cutout.space.width() and space.is_top_face_open(x, y) {
        grid.add(edit flow.down, x, y, pressure[finest.index(i, j - 1)] - here)
      }
    }
  }
}
