// Rectangles of values, and reading them between their cells. x runs right and y runs down.
import parallel
import ./numbers { keep_within }

// A million is far more than memory allows, and keeps the count of cells from overflowing.
pub type Extent = Int where 1 <= it <= 1_000_000

// `values` goes row by row, from the top.
pub data Grid<T> { width: Extent, height: Extent, values: List<T> }
  where values.size == width * height

pub fn Grid.filled<T: Plain>(width: Extent, height: Extent, value: T) -> Grid<T> {
  Grid { width, height, values: List.filled(width * height, value) }
}

pub fn Grid.filled_by<T: Plain>(
  width: Extent,
  height: Extent,
  f: pure fn(Int, Int) -> T,
) -> Grid<T> {
  claim result.width == width and result.height == height
  claim every y in 0..height {
    every x in 0..width { identical(result.at(x, y), f(x, y)) }
  }

  values = parallel.filled_by(width * height, index => f(index % width, index / width))
  Grid { width, height, values }
}

pub fn Grid.contains(self, x: Int, y: Int) -> Bool { 0 <= x < @width and 0 <= y < @height }

pub inline fn Grid.at<T: Plain>(self, x: Int, y: Int) -> T {
  require @contains(x, y)

  @values[y * @width + x]
}

pub fn Grid.set<T: Plain>(edit self, x: Int, y: Int, value: T) {
  require @contains(x, y)

  claim @width == old @width and @height == old @height
  claim every j in 0..@height {
    every i in 0..@width {
      identical(@at(i, j), if i == x and j == y { value } else { (old self).at(i, j) })
    }
  }

  @values[y * @width + x] = value
}

pub fn add(edit grid: Grid<F64>, x: Int, y: Int, change: F64) {
  grid.set(x, y, grid.at(x, y) + change)
}

// The two neighboring indexes around a position, and how far along it is from `low` to `high`.
pub data Span { low: Int, high: Int, fraction: F64 }

// A position that's off either end gives that end, and NaN gives the start.
pub inline fn span_around(position: F64, size: Extent) -> Span {
  // A sample stays on the grid, even at an infinite or NaN position.
  claim 0 <= result.low <= result.high <= size - 1
  claim 0.0 <= result.fraction <= 1.0

  // A position that's on the grid isn't moved.
  claim if 0.0 <= position < F64(size - 1) {
    F64(result.low) <= position < F64(result.high) and result.high == result.low + 1
  }

  low = position.to_int_clamped(0, size - 1)
  fraction = keep_within(position - F64(low), 0.0, 1.0)
  Span { low, high: min(low + 1, size - 1), fraction }
}

// A fraction of 0 takes nothing from `to`, which may be behind a wall, and have overflowed.
pub inline fn mix(from: F64, to: F64, fraction: F64) -> F64 {
  if fraction == 0.0 { from } else { from + (to - from) * fraction }
}

// Interpolates between the four nearest values. Each value is at its own whole coordinates.
pub fn sample(grid: Grid<F64>, x: F64, y: F64) -> F64 {
  claim never panics

  sample_where(grid, x, y, (_, _) => true)
}

// The same, but a value that doesn't count is taken as 0.
pub inline fn sample_where(
  grid: Grid<F64>,
  x: F64,
  y: F64,
  counts: pure fn(Int, Int) -> Bool,
) -> F64 {
  across = span_around(x, grid.width)
  down = span_around(y, grid.height)
  a = if counts(across.low, down.low) { grid.at(across.low, down.low) } else { 0.0 }
  b = if counts(across.high, down.low) { grid.at(across.high, down.low) } else { 0.0 }
  c = if counts(across.low, down.high) { grid.at(across.low, down.high) } else { 0.0 }
  d = if counts(across.high, down.high) { grid.at(across.high, down.high) } else { 0.0 }
  mix(mix(a, b, across.fraction), mix(c, d, across.fraction), down.fraction)
}
