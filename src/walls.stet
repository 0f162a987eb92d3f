// What it means for smoke or heat to keep out of obstacles. Only claims use these.
import ./amount { Amount }
import ./grid { Grid }
import ./space { Space }

// Whether there's an amount for each cell of the space, and the solid ones have none.
pub spec fn is_out_of_solids(amounts: Grid<Amount>, space: Space) -> Bool {
  amounts.width == space.width()
    and amounts.height == space.height()
    and every y in 0..space.height() {
      every x in 0..space.width() { not space.solid.at(x, y) or amounts.at(x, y) == 0.0 }
    }
}
