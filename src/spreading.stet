// Smoke and heat spread to the cells around them, even where the air is calm.
import ./amount { Amount, Share, blend }
import ./grid { Grid }
import ./space { Space }

// Moves each fluid cell a share of the way to the average around it, all at once.
pub fn spread(edit amounts: Grid<Amount>, space: Space, share: Share) {
  if share == 0.0 { return }
  amounts = Grid.filled_by<Amount>(space.width(), space.height(), (x, y) => {
    if not space.is_fluid(x, y) { return 0.0 }
    blend(amounts.at(x, y), average_around(space, amounts, x, y), share)
  })
}

// Amounts are added up in sixteenths, so that nine of the largest don't overflow. A power of two
// doesn't change how they round.
const sixteenth = 0.0625

// The average of the fluid cells in the three by three block around one. A corner that's behind a
// slanted wall doesn't count.
fn average_around(space: Space, amounts: Grid<Amount>, x: Int, y: Int) -> Amount {
  require space.is_fluid(x, y)

  var total = 0.0, count = 0.0, least = amounts.at(x, y), most = amounts.at(x, y)
  for j in y - 1..y + 2 {
    for i in x - 1..x + 2 {
      if not space.is_joined(x, y, i, j) { continue }
      amount = amounts.at(i, j)
      total += amount * sixteenth
      count += sixteenth
      least = least.min_ignoring_nan(amount)
      most = most.max_ignoring_nan(amount)
    }
  }

  // Rounding can take an average past all of its amounts, which would make an even haze uneven.
  (total / count).max_ignoring_nan(least).min_ignoring_nan(most)
}
