// The words in which each stage claims to keep smoke and heat out of solids, and in their own
// rooms.
//
// A room's peak is the amount in its fullest cell. Nothing here is about a room's total.
import ./amount { Amount }
import ./grid { Grid }
import ./space { Space }

// Whether there's an amount for each cell of the space, and the solid ones have none.
pub spec fn is_out_of_solids(amounts: Grid<Amount>, space: Space) -> Bool {
  amounts.width == space.width()
    and amounts.height == space.height()
    and every y in 0..space.height() {
      every x in 0..space.width() { not space.solid.at(x, y) or amounts.at(x, y) == 0.0 }
    }
}

// Whether two grids have the same cells, and none has less in the second than in the first.
pub spec fn is_nowhere_more(thin: Grid<Amount>, dense: Grid<Amount>) -> Bool {
  thin.width == dense.width
    and thin.height == dense.height
    and every at, amount in thin.values { amount <= dense.values[at] }
}

// Each is an (x, y).
pub type Cells = Set<(Int, Int)>

// Whether no fluid cell outside the room shares a face with it. A side of the grid may be open.
pub spec fn is_walled_off(room: Cells, space: Space) -> Bool {
  every (x, y) in room {
    space.is_fluid(x, y)
      and (room.has((x - 1, y)) or not space.is_fluid(x - 1, y))
      and (room.has((x + 1, y)) or not space.is_fluid(x + 1, y))
      and (room.has((x, y - 1)) or not space.is_fluid(x, y - 1))
      and (room.has((x, y + 1)) or not space.is_fluid(x, y + 1))
  }
}

// Whether no cell of the room has more than `most`. With a `most` of 0, the room is clear.
pub spec fn is_at_most(amounts: Grid<Amount>, room: Cells, most: Amount) -> Bool {
  every (x, y) in room { amounts.contains(x, y) and amounts.at(x, y) <= most }
}

// Whether no room that's walled off has a higher peak than it had before.
pub spec fn no_peak_rises(space: Space, before: Grid<Amount>, after: Grid<Amount>) -> Bool {
  every room: Cells, most: Amount {
    if is_walled_off(room, space) and is_at_most(before, room, most) {
      is_at_most(after, room, most)
    }
  }
}

// If no peak rises in either of two stages, none rises over both.
pub proof fn no_peak_rises_over_both(
  space: Space,
  before: Grid<Amount>,
  between: Grid<Amount>,
  after: Grid<Amount>,
) {
  require no_peak_rises(space, before, between), no_peak_rises(space, between, after)

  claim no_peak_rises(space, before, after)
}

// Like `is_at_most`, for just the cells that nothing passed over, which are fluid in `spared`.
spec fn is_spared_at_most(amounts: Grid<Amount>, room: Cells, spared: Space, most: Amount) -> Bool {
  every (x, y) in room {
    not spared.is_fluid(x, y) or (amounts.contains(x, y) and amounts.at(x, y) <= most)
  }
}

// Like `no_peak_rises`, but what was in the cells that were passed over doesn't count.
pub spec fn comes_from_spared(
  space: Space,
  spared: Space,
  before: Grid<Amount>,
  after: Grid<Amount>,
) -> Bool {
  every room: Cells, most: Amount {
    if is_walled_off(room, space) and is_spared_at_most(before, room, spared, most) {
      is_at_most(after, room, most)
    }
  }
}
