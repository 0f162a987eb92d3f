// The turbulence that breaks a source's smoke and heat into puffs.
import extra/perlin
import ./amount { Share, saturate }
import ./flow { Vector }
import ./stroke { Stroke }

const puffs_per_second = 2.5

// How much of its full amount the source gives at a place, when `elapsed` seconds of the take have
// gone by. Puffs are as wide as its radius.
pub fn flicker(stroke: Stroke, point: Vector, elapsed: F64, seed: u64) -> Share {
  noise = perlin.Noise { grid_spacing: 1.0, seed, octaves: 3 }

  // Puffs grow and shrink about the center, which keeps the place in the noise that it has when the
  // source is widest. Otherwise, a new radius would sweep them past a source that's far out.
  (width, widest) = (max(stroke.radius, 1.0), max(stroke.widest, 1.0))
  place = point / width + (stroke.line.to / widest - stroke.line.to / width)
  lull = saturate(0.5 + 1.5 * noise.sample_3d(place.x, place.y, elapsed * puffs_per_second))
  saturate(1.0 - stroke.turbulence * lull)
}
