fn gray(level: u8) -> Paint { colors.rgb(level, level, level) }

fn pixel_of(color: Color) -> Pixel { [color.red(), color.green(), color.blue()] }

test "clear, cold air shows the gradient's own colors" (top: Pixel, bottom: Pixel) {
  look = Look {
    top: colors.rgb(top[0], top[1], top[2]),
    bottom: colors.rgb(bottom[0], bottom[1], bottom[2]),
  }

  expect look.palette(0.0).shade(0.0, 0.0) == top
  expect look.palette(1.0).shade(0.0, 0.0) == bottom
}

test "the gradient is mixed in linear light" {
  expect Look { top: gray(0), bottom: gray(255) }.palette(0.5).shade(0.0, 0.0) == [188, 188, 188]
}

test "solid smoke has the smoke's color, and great heat has the glow's" {
  great = each(50.0, F64.max_value())
  expect Look {}.palette(0.5).shade(great, 0.0) == pixel_of(Look {}.smoke)
  expect Look {}.palette(0.5).shade(each(0.0, 50.0), great) == pixel_of(Look {}.glow)
}

test "each unit of smoke passes the same share of light" {
  palette = Look { smoke: gray(0), top: gray(200), opacity: F64(2).ln() }.palette(0.0)
  expect [1.0, 2.0, 3.0].map(density => palette.shade(density, 0.0)[0]) == [100, 50, 25]
}

test "smoke leaves a channel alone if it's the paler one" {
  palette = Look { smoke: colors.rgb(255, 0, 100), top: gray(120) }.palette(0.0)
  expect palette.shade(50.0, 0.0) == [120, 0, 100]
}
