fn gray(level: u8) -> Paint { colors.rgb(level, level, level) }

fn pixel_of(color: Color) -> Pixel { [color.red(), color.green(), color.blue()] }

test "clear, cold air shows the gradient's own colors" (top: Pixel, bottom: Pixel) {
  look = Look {
    top: colors.rgb(top[0], top[1], top[2]),
    bottom: colors.rgb(bottom[0], bottom[1], bottom[2]),
  }

  expect look.palette(0.0).shade(0.0, 0.0) == top
  expect look.palette(1.0).shade(0.0, 0.0) == bottom
}

test "the gradient is mixed in linear light" {
  expect Look { top: gray(0), bottom: gray(255) }.palette(0.5).shade(0.0, 0.0) == [188, 188, 188]
}

test "solid smoke has the smoke's color, and great heat has the glow's" {
  great = each(50.0, F64.max_value())
  expect Look {}.palette(0.5).shade(great, 0.0) == pixel_of(Look {}.smoke)
  expect Look {}.palette(0.5).shade(each(0.0, 50.0), great) == pixel_of(Look {}.glow)
}

test "the glow rises with the fourth power of the heat times its strength" {
  look = Look { top: gray(0), glow: gray(255), glow_strength: 4.0 }

  // In linear light, these are 1 - exp(-x^4) for an x of 0.25, 0.5 and 1.
  expect [0.0625, 0.125, 0.25].map(heat => look.palette(0.0).shade(0.0, heat)[0]) == [13, 70, 208]
}

test "smoke is too pale only if a channel is above that of either end of the gradient" {
  (top, bottom) = each((gray(100), gray(200)), (gray(200), gray(100)))
  expect not Look { top, bottom, smoke: gray(100) }.is_smoke_too_pale()
  smoke = each(colors.rgb(101, 0, 0), colors.rgb(0, 101, 0), colors.rgb(0, 0, 101))
  expect Look { top, bottom, smoke }.is_smoke_too_pale()
}

test "each unit of smoke passes the same share of light" {
  palette = Look { smoke: gray(0), top: gray(200), opacity: F64(2).ln() }.palette(0.0)
  expect [1.0, 2.0, 3.0].map(density => palette.shade(density, 0.0)[0]) == [100, 50, 25]
}

test "smoke leaves a channel alone if it's the paler one" {
  palette = Look { smoke: colors.rgb(255, 0, 100), top: gray(120) }.palette(0.0)
  expect palette.shade(50.0, 0.0) == [120, 0, 100]
}
