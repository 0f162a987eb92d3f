// Turns density and heat into colors.
//
// The colors of clear air and of solid smoke are mixed in linear light, and don't depend on the
// density. The density then chooses between the two in whole numbers, so that no rounding can make
// more smoke lighter.
import colors { Color }
import json { Json }
import shading { Rgb }
import ./amount { Amount }

pub type Paint = Color where it.alpha() == 255, "can't be transparent"

pub data Look is Json {
  smoke: Paint = colors.rgb(0x22, 0x20, 0x26),
  glow: Paint = colors.rgb(0xff, 0x8a, 0x2b),  // the color of heat
  top: Paint = colors.rgb(0x8f, 0xb4, 0xdc),
  bottom: Paint = colors.rgb(0xf6, 0xe3, 0xc8),
  obstacle: Paint = colors.rgb(0x6b, 0x4a, 0x3a),
  opacity: Amount = 2.5,        // how much one unit of density hides
  glow_strength: Amount = 1.0,  // how much one unit of heat glows
}

pub type Pixel = [u8; 3]

// A look's colors in linear light, for one row of a picture.
pub type Palette {
  background: Rgb,
  smoke: Rgb,
  glow: Rgb,
  opacity: Amount,
  glow_strength: Amount,
  cold_ends: (Pixel, Pixel),  // Most pixels are cold, and converting a color is slow.
}

// `down` goes from 0 in the top row to 1 in the bottom one.
pub fn Look.palette(self, down: F32) -> Palette {
  (background, smoke) = (linear(@top).mix(linear(@bottom), down), linear(@smoke))
  Palette {
    background,
    smoke,
    glow: linear(@glow),
    opacity: @opacity,
    glow_strength: @glow_strength,
    cold_ends: (to_pixel(background), to_pixel(smoke)),
  }
}

fn linear(color: Color) -> Rgb {
  shading.srgb((u32(color.red()) << 16) | (u32(color.green()) << 8) | u32(color.blue()))
}

fn to_pixel(color: Rgb) -> Pixel {
  [red, green, blue, _] = color.opaque().to_packed().le_bytes()
  [red, green, blue]
}

// Whether some channel of the smoke's color can't be shown, since it would lighten the background.
pub fn Look.is_smoke_too_pale(self) -> Bool {
  [@top, @bottom].any(behind => {
    @smoke.red() > behind.red() or @smoke.green() > behind.green() or @smoke.blue() > behind.blue()
  })
}

pub fn Look.obstacle_pixel(self) -> Pixel { [@obstacle.red(), @obstacle.green(), @obstacle.blue()] }

pub fn Palette.shade(self, density: Amount, heat: Amount) -> Pixel {
  (clear, thick) = @ends(heat)
  light = light_through(density, @opacity)
  [dim(clear[0], thick[0], light), dim(clear[1], thick[1], light), dim(clear[2], thick[2], light)]
}

// Stronger density never maps to a lighter pixel in any channel, whatever the colors and the heat.
pub proof fn more_smoke_is_never_lighter(
  palette: Palette,
  thin: Amount,
  dense: Amount,
  heat: Amount,
) {
  require thin <= dense

  claim every channel in 0..3 {
    palette.shade(dense, heat)[channel] <= palette.shade(thin, heat)[channel]
  }

  (clear, thick) = palette.ends(heat)
  less = light_through(dense, palette.opacity)
  more = light_through(thin, palette.opacity)
  denser_is_deeper(thin, dense, palette.opacity)
  less_light_is_darker(clear[0], thick[0], less, more)
  less_light_is_darker(clear[1], thick[1], less, more)
  less_light_is_darker(clear[2], thick[2], less, more)
}

proof fn less_light_is_darker(clear: u8, thick: u8, less: u16, more: u16) {
  require less <= more

  claim dim(clear, thick, less) <= dim(clear, thick, more)
}

// Any less heat would move a channel by under a fortieth of a level.
const faintest_glow = 0.05

// The colors of clear air and of solid smoke, at this heat.
fn Palette.ends(self, heat: Amount) -> (Pixel, Pixel) {
  glowing = heat * @glow_strength
  if glowing < faintest_glow { return @cold_ends }

  // As with real fire, the glow rises with the fourth power, so lukewarm smoke keeps its own color.
  warmth = 1.0 - shading.exp(-F32(glowing.powi(4)))
  (to_pixel(@background.mix(@glow, warmth)), to_pixel(@smoke.mix(@glow, warmth)))
}

const full_light = 65_535
const depths = 4096
const depths_per_unit = 512.0

// The light that passes each depth of smoke, by Beer's law.
type Falloff { lights: List<u16> }
  where lights.size == depths and every at in 1..lights.size { lights[at - 1] >= lights[at] }

const falloff = Falloff {
  lights: List.filled_by(depths, depth => {
    u16((F64(full_light) * (F64(-depth) / depths_per_unit).exp()).to_int_clamped(0, full_light))
  }),
}

fn depth_of(density: Amount, opacity: Amount) -> Int {
  (density * opacity * depths_per_unit).to_int_clamped(0, depths - 1)
}

proof fn denser_is_deeper(thin: Amount, dense: Amount, opacity: Amount) {
  require thin <= dense

  claim depth_of(thin, opacity) <= depth_of(dense, opacity)

  prove 0.0 <= thin * opacity <= dense * opacity
  prove thin * opacity * depths_per_unit <= dense * opacity * depths_per_unit
}

fn light_through(density: Amount, opacity: Amount) -> u16 {
  falloff.lights[depth_of(density, opacity)]
}

// Smoke only takes light away, so a channel in which it's paler than the air stays as it is.
fn dim(clear: u8, thick: u8, light: u16) -> u8 {
  claim never panics
  claim min(clear, thick) <= result <= clear
  claim if light == full_light { result == clear }

  darkest = min(clear, thick)
  darkest + u8((Int(clear - darkest) * Int(light) + full_light / 2) / full_light)
}
