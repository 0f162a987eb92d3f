// Draws a frame as a binary PPM.
import vectors { vec2 }
import ./amount { Amount }
import ./grid { Grid }
import ./sampling { Place, shown_at }
import ./space { Length, Space }
import ./tonemap { Look }

// Each cell is `scale` pixels on a side.
pub fn ppm(
  space: Space,
  density: Grid<Amount>,
  heat: Grid<Amount>,
  look: Look,
  scale: Length,
) -> List<u8> {
  (width, height) = (space.width() * scale, space.height() * scale)
  var file = copy "P6\n{width} {height}\n255\n".bytes
  header_size = file.size
  row_size = 3 * width
  file.grow_by(row_size * height, 0)
  file[header_size..].parallel_chunks(row_size, (start, edit row) => {
    y = start / row_size
    palette = look.palette(F32(y) / F32(max(height - 1, 1)))
    for x in 0..width {
      place = Place {
        x: x / scale,
        y: y / scale,
        point: vec2(F64(x) + 0.5, F64(y) + 0.5) / F64(scale),
      }

      pixel = if space.is_fluid(place.x, place.y) {
        palette.shade(shown_at(space, density, place), shown_at(space, heat, place))
      } else {
        look.obstacle_pixel()
      }

      row[3 * x..3 * x + 3].copy_from(pixel)
    }
  })

  file
}
