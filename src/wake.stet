// What's left in the cells that obstacles have passed over.
//
// `space` has the obstacles where they now stand. In `spared`, each cell that they passed over is
// solid too, so its fluid cells are the ones that keep what they had.
import ./amount { Amount }
import ./flow { Flow }
import ./grid { Grid }
import ./space { Space }
import ./walls { comes_from_spared, is_out_of_solids, no_peak_rises }

// Each fluid cell that was passed over copies the nearest one that wasn't, or is clear if it's
// joined to none.
pub fn refill(edit amounts: Grid<Amount>, space: Space, spared: Space) {
  proved require spared.is_within(space)

  claim is_out_of_solids(amounts, space)

  // Nothing comes through a wall, or is left from what was passed over.
  claim comes_from_spared(space, spared, old amounts, amounts)

  amounts = Grid.filled_by<Amount>(space.width(), space.height(), (x, y) => {
    if spared.is_fluid(x, y) { amounts.at(x, y) } else { 0.0 }
  })

  // The spared cells go first, row by row. The rest keep that order at each distance, so a tie goes
  // to the uppermost, and then the leftmost.
  var front = Front { is_unfilled: spared.solid, waiting: Deque() }
  for y in 0..space.height() {
    for x in 0..space.width() {
      if spared.is_fluid(x, y) { front.fill_around(x, y, space, edit amounts) }
    }
  }

  while front.waiting.pop_front() is some((x, y)) { front.fill_around(x, y, space, edit amounts) }
}

// `waiting` has the cells that are filled, and whose neighbors may not be.
data Front { is_unfilled: Grid<Bool>, waiting: Deque<(Int, Int)> }

// Copies a cell's amount to each fluid neighbor that's still unfilled.
fn Front.fill_around(edit self, i: Int, j: Int, space: Space, edit amounts: Grid<Amount>) {
  require space.is_fluid(i, j)
  proved require is_out_of_solids(amounts, space)

  claim is_out_of_solids(amounts, space)
  claim no_peak_rises(space, old amounts, amounts)

  for (x, y) in [(i, j - 1), (i, j + 1), (i - 1, j), (i + 1, j)] {
    if not space.is_fluid(x, y) or not @is_unfilled.at(x, y) { continue }
    amounts.set(x, y, amounts.at(i, j))
    @is_unfilled.set(x, y, false)
    @waiting.push_back((x, y))
  }
}

// Stops the air at each face of a cell that was passed over. Its wind may have been another room's.
pub fn calm(edit flow: Flow, space: Space, spared: Space) {
  proved require spared.is_within(space)

  claim flow.stops_at_walls(space)

  flow = Flow {
    right: Grid.filled_by(spared.width() + 1, spared.height(), (x, y) => {
      if spared.is_left_face_open(x, y) { flow.right.at(x, y) } else { 0.0 }
    }),
    down: Grid.filled_by(spared.width(), spared.height() + 1, (x, y) => {
      if spared.is_top_face_open(x, y) { flow.down.at(x, y) } else { 0.0 }
    }),
  }
}
