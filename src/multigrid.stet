// The pressure equation, and a quick estimate of its answer from ever coarser copies of the grid.
//
// A pressure pushes air across each open face, by the difference between its two sides. The
// equation asks for the pressure that pushes a given amount out of each cell.
import ./space { Space }

// Every list of values here has a border of one cell around the grid, so that each cell has four
// neighbors. The border stays at 0, which is the pressure of the air outside.
pub type Level {
  width: Int,
  height: Int,
  left: List<F64>,           // how open each cell's left face is
  top: List<F64>,            // how open each cell's top face is
  inverse_total: List<F64>,  // one over the sum for its four faces, or 0 if it's shut in
}

fn Level.new(
  width: Int,
  height: Int,
  left: fn(Int, Int) -> F64,
  top: fn(Int, Int) -> F64,
) -> Level {
  zeros = List.filled((width + 2) * (height + 2), 0.0)
  var level = Level { width, height, left: zeros, top: zeros, inverse_total: zeros }
  for y in 0..=height {
    for x in 0..=width {
      at = level.index(x, y)
      if y < height { level.left[at] = left(x, y) }
      if x < width { level.top[at] = top(x, y) }
    }
  }

  for y in 0..height {
    for at in level.index(0, y)..level.index(width, y) {
      total = level.left[at] + level.left[at + 1] + level.top[at] + level.top[at + level.stride()]
      if total > 0.0 { level.inverse_total[at] = 1.0 / total }
    }
  }

  level
}

fn Level.of(space: Space) -> Level {
  Level.new(
    space.width(),
    space.height(),
    (x, y) => if space.is_left_face_open(x, y) { 1.0 } else { 0.0 },
    (x, y) => if space.is_top_face_open(x, y) { 1.0 } else { 0.0 },
  )
}

fn Level.stride(self) -> Int { @width + 2 }
pub fn Level.index(self, x: Int, y: Int) -> Int { (y + 1) * @stride() + x + 1 }
pub fn Level.zeros(self) -> List<F64> { List.filled(@left.size, 0.0) }

// How much air the pressure pushes out of one cell.
inline fn Level.outflow_at(self, pressure: [F64], at: Int) -> F64 {
  here = pressure[at]
  below = at + @stride()
  @left[at] * (here - pressure[at - 1])
    + @left[at + 1] * (here - pressure[at + 1])
    + @top[at] * (here - pressure[at - @stride()])
    + @top[below] * (here - pressure[below])
}

pub fn Level.find_outflow(self, pressure: [F64], edit outflow: [F64]) {
  for y in 0..@height {
    for at in @index(0, y)..@index(@width, y) { outflow[at] = @outflow_at(pressure, at) }
  }
}

// Solves each cell of one color of a checkerboard, given its neighbors, which have the other color.
fn Level.relax(self, wanted: [F64], edit pressure: [F64], color: Int) {
  for y in 0..@height {
    for at in @index((y + color) % 2, y)..@index(@width, y) by 2 {
      pressure[at] += (wanted[at] - @outflow_at(pressure, at)) * @inverse_total[at]
    }
  }
}

// Merges each 2 by 2 block into one cell.
fn Level.coarsened(self) -> Level {
  Level.new(
    @width.ceil_div(2),
    @height.ceil_div(2),
    (x, y) => {
      at = @index(min(2 * x, @width), 2 * y)
      (@left[at] + @left[at + @stride()]) * share(2 * x, @width)
    },
    (x, y) => {
      at = @index(2 * x, min(2 * y, @height))
      (@top[at] + @top[at + 1]) * share(2 * y, @height)
    },
  )
}

// How much a coarse face keeps of the two that it replaces. An inner one joins centers that are
// twice as far apart, so it keeps half. The outside hasn't moved as far, so one on the edge keeps
// more. These shares change only how many iterations a frame takes.
fn share(at: Int, size: Int) -> F64 {
  if 0 < at < size { 0.5 } else { 0.65 }
}

// The finest level comes first, and the last is a single cell.
pub fn levels_of(space: Space) -> List<Level> {
  var levels = List<Level>(), level = Level.of(space)
  while level.width > 1 or level.height > 1 {
    coarser = level.coarsened()
    levels.push(replace(edit level, coarser))
  }

  levels.push(level)
  levels
}

const sweeps = 2

// One V-cycle: relaxing removes the error that's a few cells wide, and the coarser levels remove
// the rest. The second half mirrors the first, because conjugate gradients needs a symmetric
// estimate.
pub fn estimate_pressure(levels: [Level], wanted: [F64]) -> List<F64> {
  fine = levels[0]
  var pressure = fine.zeros()
  for pass in 0..2 * sweeps { fine.relax(wanted, edit pressure, pass % 2) }
  if levels.get(1) is some(coarse) {
    var missing = coarse.zeros()
    fine.each_cell_in(coarse, (at, block) => {
      missing[block] += wanted[at] - fine.outflow_at(pressure, at)
    })

    correction = estimate_pressure(levels[1..], missing)
    fine.each_cell_in(coarse, (at, block) => { pressure[at] += correction[block] })
  }

  for pass in reverse 0..2 * sweeps { fine.relax(wanted, edit pressure, pass % 2) }
  pressure
}

// Passes the index of each cell that air can reach, and that of the coarse cell that covers it.
inline fn Level.each_cell_in(self, coarse: Level, visit: fn(Int, Int)) {
  for y in 0..@height {
    for x in 0..@width {
      at = @index(x, y)
      if @inverse_total[at] > 0.0 { visit(at, coarse.index(x / 2, y / 2)) }
    }
  }
}
