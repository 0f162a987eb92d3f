import ./samples { steady }

test "a source is on from its first frame through its last" {
  frame = each(1..8)
  expect Source { ..steady, first_frame: 3, last_frame: 5 }.is_on(frame) == (frame is 3 | 4 | 5)
  expect Source { ..steady, first_frame: 3 }.is_on(frame) == (frame >= 3)
}

test "each value changes evenly between the keys that name it, and stays after the last" {
  keys: List<SourceKey> = [
    SourceKey { frame: 3, x: 10.0, density: 0.0 },
    SourceKey { frame: 4, y: 2.0, velocity: (6.0, -3.0) },
    SourceKey { frame: 5, x: 0.0, radius: 8.0 },
    SourceKey { frame: 13, heat: 0.0 },
  ]

  source = Source { ..steady, velocity: (0.0, 3.0), first_frame: each(1, 5), keys }
  strokes = List.filled_by(6, at => source.stroke(at + 1))
  expect strokes.map(stroke => stroke.line.to.x) == [8.0, 9.0, 10.0, 5.0, 0.0, 0.0]
  expect strokes.map(stroke => stroke.line.to.y) == [8.0, 6.0, 4.0, 2.0, 2.0, 2.0]
  expect strokes.map(stroke => stroke.radius) == [4.0, 5.0, 6.0, 7.0, 8.0, 8.0]
  expect strokes.map(stroke => stroke.density) == [2.0, 1.0, 0.0, 0.0, 0.0, 0.0]
  expect strokes.map(stroke => stroke.heat) == [3.0, 2.75, 2.5, 2.25, 2.0, 1.75]
  expect strokes.filter_map(stroke => stroke.velocity)
    == [(0.0, 3.0), (2.0, 1.0), (4.0, -1.0), (6.0, -3.0), (6.0, -3.0), (6.0, -3.0)]
}

test "a value is exact at its keys, and between them in between" (
  own: Finite,
  keyed: Finite,
  last: KeyFrame,
  frame: Frame,
) {
  source = Source { ..steady, x: own, keys: [SourceKey { frame: last, x: keyed }] }
  expect source.center(1).x == own and source.center(last).x == keyed
  expect min(own, keyed) <= source.center(frame).x <= max(own, keyed)
}
