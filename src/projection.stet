// Removes the part of a flow that compresses or expands the air, and says how well that went.
import json { Json }
import math
import ./flow { Flow }
import ./grid
import ./multigrid { Level }
import ./space { Space }

pub type Tolerance = F64 where it > 0.0 and it.is_finite(), "must be above 0"
pub type Iterations = Int where it >= 0

pub data Quality is Json { tolerance: Tolerance = 0.0001, max_iterations: Iterations = 200 }
pub data Report { worst_divergence: F64, iterations: Int, is_converged: Bool }

// What depends only on the space, and so serves every frame. Each room is a list of indexes into
// the finest level.
pub type Solver {
  levels: List<Level>,
  sealed_rooms: List<List<Int>>,
  neighboring_rooms: List<List<Int>>,  // all the rooms, or none if there's only one
}

pub fn Solver.new(space: Space) -> Solver {
  var solver = Solver {
    levels: multigrid.levels_of(space),
    sealed_rooms: [],
    neighboring_rooms: [],
  }

  rooms = space.rooms()
  for room in rooms {
    indexes = room.cells.map(((x, y)) => solver.levels[0].index(x, y))
    if room.is_sealed { solver.sealed_rooms.push(indexes) }
    if rooms.size > 1 { solver.neighboring_rooms.push(indexes) }
  }

  solver
}

// The size of a cell's divergence: the air that leaves by its right and bottom faces, less what
// enters by its left and top ones.
spec fn imbalance(flow: Flow, x: Int, y: Int) -> F64 {
  across = flow.right.at(x + 1, y) - flow.right.at(x, y)
  along = flow.down.at(x, y + 1) - flow.down.at(x, y)
  (across + along).abs()
}

spec fn cells_are_below(flow: Flow, space: Space, y: Int, columns: Int, limit: F64) -> Bool {
  every x in 0..columns { space.solid.at(x, y) or imbalance(flow, x, y) < limit }
}

spec fn rows_are_below(flow: Flow, space: Space, rows: Int, limit: F64) -> Bool {
  every y in 0..rows { cells_are_below(flow, space, y, space.width(), limit) }
}

// Whether the divergence of every fluid cell is below a limit.
pub spec fn is_below(flow: Flow, space: Space, limit: F64) -> Bool {
  rows_are_below(flow, space, space.height(), limit)
}

pub fn project(edit flow: Flow, space: Space, solver: Solver, quality: Quality) -> Report {
  require flow.fits(space)

  // A frame is marked as converged exactly when every fluid cell is below the tolerance.
  claim result.is_converged == is_below(flow, space, quality.tolerance)

  // The reported divergence is the worst one: it's below a limit exactly when they all are.
  claim every limit: Tolerance {
    (result.worst_divergence < limit) == is_below(flow, space, limit)
  }

  claim 0 <= result.iterations <= quality.max_iterations
  claim if (old flow).stops_at_walls(space) { flow.stops_at_walls(space) }

  finest = solver.levels[0]
  var wanted = finest.zeros()
  for y in 0..space.height() {
    for x in 0..space.width() { wanted[finest.index(x, y)] = -flow.divergence(x, y) }
  }

  // Aim a little under the tolerance, since applying the pressure rounds again. Don't aim below the
  // velocity's own rounding, though: more iterations couldn't improve the flow.
  rounding = 16.0 * F64.epsilon() * max(largest(flow.right.values), largest(flow.down.values))
  target = max(0.9 * quality.tolerance, rounding)
  (pressure, iterations) = solve(solver, wanted, target, quality.max_iterations)
  push(edit flow, space, finest, pressure)

  // The verdict comes from the flow itself, and not from the solver's running account of it.
  worst = worst_divergence(flow, space)
  Report { worst_divergence: worst, iterations, is_converged: worst < quality.tolerance }
}

// This is NaN if any fluid cell's divergence is.
fn worst_divergence(flow: Flow, space: Space) -> F64 {
  require flow.fits(space)

  claim every limit: Tolerance {
    (result < limit) == rows_are_below(flow, space, space.height(), limit)
  }

  var worst = 0.0
  for y in 0..space.height() {
    for x in 0..space.width() {
      invariant every limit: Tolerance {
        (worst < limit)
          == (rows_are_below(flow, space, y, limit) and cells_are_below(flow, space, y, x, limit))
      }

      if space.is_fluid(x, y) { worst = max(worst, flow.divergence(x, y).abs()) }
    }
  }

  worst
}

fn largest(values: [F64]) -> F64 {
  var found = 0.0
  for value in values { found = max(found, value.abs()) }
  found
}

// Conjugate gradients, with a multigrid estimate as the preconditioner. `missing` is the outflow
// that each cell still needs. Returns the pressure, and how many iterations it took.
fn solve(
  solver: Solver,
  take missing: List<F64>,
  target: F64,
  max_iterations: Iterations,
) -> (List<F64>, Int) {
  finest = solver.levels[0]
  var pressure = finest.zeros(), direction = finest.zeros(), outflow = finest.zeros()
  var iterations = 0, last_agreement = 0.0
  is_calm = solver.neighboring_rooms.map(room => room.all(at => missing[at] == 0.0))
  balance(edit missing, solver.sealed_rooms)
  while iterations < max_iterations and largest(missing) > target {
    estimate = multigrid.estimate_pressure(solver.levels, missing)
    agreement = math.dot(estimate, missing)
    kept = if iterations == 0 { 0.0 } else { agreement / last_agreement }
    for at, edit value in direction { value = estimate[at] + kept * value }
    finest.find_outflow(direction, edit outflow)
    distance = agreement / math.dot(direction, outflow)
    if not (distance > 0.0 and distance.is_finite()) { break }  // The floats have run out.

    add_scaled(edit pressure, direction, distance)
    add_scaled(edit missing, outflow, -distance)
    balance(edit missing, solver.sealed_rooms)
    last_agreement = agreement
    iterations += 1
  }

  // A room that needed nothing gets no pressure. A coarse cell can span a wall, so the search
  // leaves a trace of the next room's there, which swirl would spin up into a wind.
  for index, room in solver.neighboring_rooms {
    if not is_calm[index] { continue }
    for at in room { pressure[at] = 0.0 }
  }

  (pressure, iterations)
}

// No pressure can push air out of a sealed room, so the outflows that it needs have to add up to 0.
// Rounding upsets that, and a search that chased the difference would run away.
fn balance(edit missing: [F64], sealed_rooms: [List<Int>]) {
  for room in sealed_rooms {
    mean = math.sum_of(room, at => missing[at]) / F64(room.size)
    for at in room { missing[at] -= mean }
  }
}

simd fn add_scaled(edit totals: [F64], values: [F64], scale: F64) {
  require totals.size == values.size

  for at, edit total in totals { total += values[at] * scale }
}

// Speeds up the air at each open face, from the higher pressure toward the lower.
fn push(edit flow: Flow, space: Space, finest: Level, pressure: [F64]) {
  claim if (old flow).stops_at_walls(space) { flow.stops_at_walls(space) }

  for y in 0..=space.height() {
    for x in 0..=space.width() {
      here = pressure[finest.index(x, y)]
      if y < space.height() and space.is_left_face_open(x, y) {
        grid.add(edit flow.right, x, y, pressure[finest.index(x - 1, y)] - here)
      }

      if x < space.width() and space.is_top_face_open(x, y) {
        grid.add(edit flow.down, x, y, pressure[finest.index(x, y - 1)] - here)
      }
    }
  }
}
