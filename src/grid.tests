fn ramp() -> Grid<F64> { Grid.filled_by(3, 2, (x, y) => F64(x + 10 * y)) }

test "values are stored row by row" {
  var grid = ramp()
  grid.set(1, 1, -1.0)
  expect grid.values == [0.0, 1.0, 2.0, 10.0, -1.0, 12.0]
}

test "a sample between cells is interpolated" {
  expect sample(ramp(), 1.0, 1.0) == 11.0
  expect sample(ramp(), 1.25, 0.5) == 6.25
}

test "a sample that's exactly on a value takes nothing from the next, even if that has overflowed" {
  wild = each(F64.infinity(), F64.nan())
  expect sample(Grid { width: 2, height: 2, values: [7.0, wild, wild, wild] }, 0.0, 0.0) == 7.0
}

test "a sample off the grid takes the nearest edge" {
  far = each(3.0, 1e300, F64.infinity())
  expect sample(ramp(), far, far) == 12.0
  expect sample(ramp(), -far, far) == 10.0
  expect sample(ramp(), 0.5, -far) == 0.5
}

test "a sample at NaN takes the first cell" { expect sample(ramp(), F64.nan(), F64.nan()) == 0.0 }

test "a grid of one cell has the same value everywhere" (x: F64, y: F64) {
  expect sample(Grid.filled(1, 1, 7.0), x, y) == 7.0
}
