// Smoke and heat spread to the cells around them, even where the air is calm.
import ./amount { Amount, Share, blend }
import ./grid { Grid }
import ./numbers { keep_within }
import ./space { Space }
import ./walls { Cells, is_at_most, is_out_of_solids, is_walled_off, no_peak_rises }

// Whether each cell of a room has just this much.
spec fn is_even(amounts: Grid<Amount>, room: Cells, haze: Amount) -> Bool {
  every (x, y) in room { amounts.contains(x, y) and amounts.at(x, y) == haze }
}

// Whether an amount is no more than the most in a cell's room, and is its haze if that's even.
spec fn is_from_the_room(space: Space, amounts: Grid<Amount>, x: Int, y: Int, amount: F64) -> Bool {
  every room: Cells, level: Amount {
    if is_walled_off(room, space) and room.has((x, y)) {
      (amount <= level or not is_at_most(amounts, room, level))
        and (amount == level or not is_even(amounts, room, level))
    }
  }
}

// Moves each fluid cell a share of the way to the average around it, all at once.
pub fn spread(edit amounts: Grid<Amount>, space: Space, share: Share) {
  proved require is_out_of_solids(amounts, space)

  claim is_out_of_solids(amounts, space)
  claim if share == 0.0 { identical(amounts, old amounts) }

  // No cell gets thicker than its room's thickest was, so nothing comes through a wall.
  claim no_peak_rises(space, old amounts, amounts)

  // An even haze stays even, whatever is in the other rooms.
  claim every room: Cells, haze: Amount {
    if is_walled_off(room, space) and is_even(old amounts, room, haze) {
      is_even(amounts, room, haze)
    }
  }

  if share == 0.0 { return }
  amounts = Grid.filled_by<Amount>(space.width(), space.height(), (x, y) => {
    if not space.is_fluid(x, y) { return 0.0 }
    blend(amounts.at(x, y), average_around(space, amounts, x, y), share)
  })
}

// Amounts are added up in sixteenths, so that nine of the largest don't overflow. A power of two
// doesn't change how they round.
const sixteenth = 0.0625

// The average of the three by three block around a cell. A place that it isn't joined to counts as
// holding the cell's own amount. So two cells trade equal shares, which keeps the total.
fn average_around(space: Space, amounts: Grid<Amount>, x: Int, y: Int) -> Amount {
  require space.is_fluid(x, y)

  claim is_from_the_room(space, amounts, x, y, result)

  own = amounts.at(x, y)
  var total = 0.0, least = own, most = own
  for j in y - 1..y + 2 {
    invariant is_from_the_room(space, amounts, x, y, least)
    invariant is_from_the_room(space, amounts, x, y, most)

    for i in x - 1..x + 2 {
      if not space.is_joined(x, y, i, j) {
        total += own * sixteenth
        continue
      }

      amount = amounts.at(i, j)
      proof joined_is_from_the_room(space, amounts, x, y, i, j)
      total += amount * sixteenth
      least = least.min_ignoring_nan(amount)
      most = most.max_ignoring_nan(amount)
    }
  }

  // Rounding can take an average past all of its amounts, which would make an even haze uneven.
  keep_within(total / (9.0 * sixteenth), least, most)
}

proof fn joined_is_from_the_room(
  space: Space,
  amounts: Grid<Amount>,
  x: Int,
  y: Int,
  i: Int,
  j: Int,
) {
  require x - 1 <= i <= x + 1,
    y - 1 <= j <= y + 1,
    space.is_joined(x, y, i, j),
    amounts.contains(i, j)

  claim is_from_the_room(space, amounts, x, y, amounts.at(i, j))

  prove every room: Cells {
    if is_walled_off(room, space) and room.has((x, y)) { room.has((i, j)) }
  } by {
    prove if space.is_fluid(i, y) { room.has((i, y)) }
    prove if space.is_fluid(x, j) { room.has((x, j)) }
    cases space.is_fluid(i, y)
  }
}
