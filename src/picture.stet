// Draws a frame as a binary PPM.
import vectors { vec2 }
import ./amount { Amount }
import ./grid { Grid }
import ./sampling { Place, more_never_shows_as_less, shown_at }
import ./space { Length, Space }
import ./tonemap { Look, Palette, Pixel, more_smoke_is_never_lighter }
import ./walls { is_nowhere_more }

// All that a frame shows. Each cell is `scale` pixels on a side.
data View {
  space: read Space,
  density: read Grid<Amount>,
  heat: read Grid<Amount>,
  look: Look,
  scale: Length,
}

fn View.width(self) -> Int { @space.width() * @scale }
fn View.height(self) -> Int { @space.height() * @scale }
fn View.header(self) -> List<u8> { copy "P6\n{@width()} {@height()}\n255\n".bytes }
fn View.palette(self, y: Int) -> Palette { @look.palette(F32(y) / F32(max(@height() - 1, 1))) }

inline fn View.place(self, x: Int, y: Int) -> Place {
  Place { x: x / @scale, y: y / @scale, point: vec2(F64(x) + 0.5, F64(y) + 0.5) / F64(@scale) }
}

inline fn View.pixel(self, palette: Palette, x: Int, y: Int) -> Pixel {
  place = @place(x, y)
  if not @space.is_fluid(place.x, place.y) { return @look.obstacle_pixel() }
  palette.shade(shown_at(@space, @density, place), shown_at(@space, @heat, place))
}

// One byte of a row. Three make a pixel.
spec fn View.row_byte(self, y: Int, at: Int) -> u8 { @pixel(@palette(y), at / 3, y)[at % 3] }

// One byte of all the rows, which follow each other from the top.
spec fn View.byte(self, at: Int) -> u8 { @row_byte(at / (3 * @width()), at % (3 * @width())) }

fn View.draw_row(self, y: Int, edit row: [u8]) {
  require row.size == 3 * @width()

  claim every at in 0..row.size { row[at] == @row_byte(y, at) }

  palette = @palette(y)
  for x in 0..@width() { row[3 * x..3 * x + 3].copy_from(@pixel(palette, x, y)) }
}

fn View.draw(self, edit bytes: [u8]) {
  require bytes.size == 3 * @width() * @height()

  claim every at in 0..bytes.size { bytes[at] == @byte(at) }

  row_size = 3 * @width()
  bytes.parallel_chunks(row_size, (start, edit row) => {
    invariant every at in 0..start { bytes[at] == @byte(at) }

    y = start / row_size
    @draw_row(y, edit row)
    prove every at in start..start + row_size { at / row_size == y and at % row_size == at - start }
  })
}

pub fn ppm(
  space: Space,
  density: Grid<Amount>,
  heat: Grid<Amount>,
  look: Look,
  scale: Length,
) -> List<u8> uses nothing {
  spec shown = View { space, density, heat, look, scale }
  claim result.size == shown.header().size + 3 * shown.width() * shown.height()
  claim every at, byte in result {
    byte
      == if at < shown.header().size {
        shown.header()[at]
      } else {
        shown.byte(at - shown.header().size)
      }
  }

  view = View { space, density, heat, look, scale }
  var file = view.header()
  header_size = file.size
  file.grow_by(3 * view.width() * view.height(), 0)
  view.draw(edit file[header_size..])
  file
}

proof fn no_byte_is_lighter(thin: View, dense: View, at: Int) {
  require thin.density.width == thin.space.width(), thin.density.height == thin.space.height()
  require thin.heat.width == thin.space.width(), thin.heat.height == thin.space.height()
  require identical(dense, View { ..thin, density: dense.density })
  require is_nowhere_more(thin.density, dense.density)
  require 0 <= at < 3 * thin.width() * thin.height()

  claim dense.byte(at) <= thin.byte(at)

  y = at / (3 * thin.width())
  place = thin.place(at % (3 * thin.width()) / 3, y)
  if thin.space.is_fluid(place.x, place.y) {
    more_never_shows_as_less(thin.space, thin.density, dense.density, place)
    more_smoke_is_never_lighter(
      thin.palette(y),
      shown_at(thin.space, thin.density, place),
      shown_at(thin.space, dense.density, place),
      shown_at(thin.space, thin.heat, place),
    )
  }
}

// More smoke in any cells never makes any byte of the frame lighter, at any scale.
pub proof fn more_smoke_never_lightens_a_frame(
  space: Space,
  thin: Grid<Amount>,
  dense: Grid<Amount>,
  heat: Grid<Amount>,
  look: Look,
  scale: Length,
) {
  require thin.width == space.width(), thin.height == space.height()
  require heat.width == space.width(), heat.height == space.height()
  require is_nowhere_more(thin, dense)

  claim if ppm(space, thin, heat, look, scale) returns before {
    if ppm(space, dense, heat, look, scale) returns after {
      after.size == before.size and every at, byte in after { byte <= before[at] }
    }
  }

  less = View { space, density: thin, heat, look, scale }
  more = View { space, density: dense, heat, look, scale }
  prove every at in 0..3 * less.width() * less.height() { more.byte(at) <= less.byte(at) } by {
    no_byte_is_lighter(less, more, at)
  }
}
