import vectors { vec2 }
import ./samples { steady, thrown }
import ./source { Source, SourceKey }

test "puffs are as wide as the source, and vary along both axes" {
  small = Source { ..steady, turbulence: 1.0 }
  large = Source { ..small, radius: 8.0 }
  share = flicker(small.stroke(1), vec2(7.0, 9.0), 1.0, 7)
  expect flicker(large.stroke(1), vec2(14.0, 18.0), 1.0, 7) == share
  expect flicker(small.stroke(1), vec2(8.0, 9.0), 1.0, 7) != share
  expect flicker(small.stroke(1), vec2(7.0, 10.0), 1.0, 7) != share
}

test "puffs stay where they are as a source moves, and are as wide as its keyed radius" {
  small = Source { ..steady, turbulence: 1.0 }
  (center, offset) = (vec2(8.0, 8.0), vec2(each(-2.0, 0.0, 1.0), each(-1.0, 3.0)))
  moved = thrown(small, center, vec2(700.0, -90.0)).stroke(2)
  expect flicker(moved, center + offset, 1.0, 7)
    == flicker(small.stroke(1), center + offset, 1.0, 7)

  growing = Source { ..small, keys: [SourceKey { frame: 2, radius: 8.0 }] }
  expect flicker(growing.stroke(2), center + offset * 2.0, 1.0, 7)
    == flicker(growing.stroke(1), center + offset, 1.0, 7)
}

test "a turbulent source gives a few puffs a second" {
  source = Source { ..steady, turbulence: 1.0 }
  seed = u64(each(0..4))
  is_thick = List.filled_by(
    2400,
    at => flicker(source.stroke(1), vec2(7.0, 9.0), F64(at) / 24.0, seed) > 0.5,
  )
  var puffs = 0
  for at in 1..is_thick.size {
    if is_thick[at] and not is_thick[at - 1] { puffs += 1 }
  }

  expect 200 <= puffs <= 500  // in 100 seconds
}

// How many times a second the smoke in a source's middle cell crosses its average, over 96 frames.
fn flicker_pace(source: Source, seed: u64) -> F64 {
  levels = List.filled_by(96, at => {
    stroke = source.stroke(at + 1)
    middle = stroke.line.to.map(position => position.floor() + 0.5)
    flicker(stroke, middle, F64(at + 1) / 24.0, seed)
  })

  average = levels.sum() / 96.0
  var crossings = 0.0
  for at in 1..96 {
    if (levels[at] > average) != (levels[at - 1] > average) { crossings += 1.0 }
  }

  crossings / 4.0
}

test "a shrinking source doesn't strobe on the right of a wide shot" {
  keys: List<SourceKey> = [SourceKey { frame: 96, radius: 5.0 }]
  source = Source { x: 1000.0, y: 12.0, radius: 10.0, turbulence: 1.0, keys }
  expect 3.0 <= flicker_pace(source, 0) <= 6.0
}

// One take's pace is partly luck, so this is the mean of several.
fn usual_pace(source: Source) -> F64 {
  List.filled_by(16, seed => flicker_pace(source, u64(seed))).sum() / 16.0
}

// It may have jumped to its place, or be drifting by a quarter of a cell a frame.
test "keying a radius leaves the pace of the flicker about the same, anywhere" (
  place: (u16, u16),
  radii: (u8, u8),
) {
  (x, y) = (F64(place.0), F64(place.1))
  (first, last) = (0.5 + F64(radii.0) / 4.0, 0.5 + F64(radii.1) / 4.0)
  standing = Source { x, y, radius: max(first, last), turbulence: 1.0 }
  fixed = each(
    standing,
    Source { ..standing, x: 3.0, y: 3.0, keys: [SourceKey { frame: 2, x, y }] },
    Source { ..standing, keys: [SourceKey { frame: 95, x: x + 24.0 }] },
  )

  keys = fixed.keys + [SourceKey { frame: 96, radius: last }]
  ratio = usual_pace(Source { ..fixed, radius: first, keys }) / usual_pace(fixed)
  expect 0.67 < ratio < 1.5
}
