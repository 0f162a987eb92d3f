import ./obstacle { ObstacleKey }
import ./source { SourceKey }

fn with_fields(fields: Str) -> Text { `{"width": 4, "height": 3, "frames": 2, ` + fields + "}" }

fn complaint(text: Str) -> Text {
  _ = parse(text) catch e { return "{e}" }
  "accepted"
}

test "a scene needs only a grid, a length and sources" {
  expect parse(with_fields(`"sources": [{"x": 1, "y": 2.5, "radius": 3}]`))
    == Scene { width: 4, height: 3, frames: 2, sources: [Source { x: 1.0, y: 2.5, radius: 3.0 }] }
}

test "the defaults are the ones in README.md" {
  spelled_out = `
    {"width": 4, "height": 3, "frames": 2, "fps": 24, "scale": 1, "seed": 0,
     "open_sides": ["left", "right", "top"], "obstacles": [],
     "sources": [{"x": 1, "y": 2, "radius": 3, "density": 1, "heat": 1, "turbulence": 0.7,
                  "first_frame": 1}],
     "air": {"buoyancy": 100, "weight": 4, "swirl": 6, "cooling": 0.6, "fading": 0.1, "spread": 0},
     "look": {"smoke": "#222026", "top": "#8fb4dc", "bottom": "#f6e3c8", "glow": "#ff8a2b",
              "obstacle": "#6b4a3a", "opacity": 2.5, "glow_strength": 1},
     "solver": {"tolerance": 0.0001, "max_iterations": 200}}
    `

  expect parse(with_fields(`"sources": [{"x": 1, "y": 2, "radius": 3}]`)) == parse(spelled_out)
}

// Tests that write a scene out by `json.encode` would still pass if one of these names changed.
test "the optional names of a source, an obstacle and their keys are the ones in README.md" {
  fields = `
    "sources": [{"x": 1, "y": 2, "radius": 3, "velocity": [4, 5], "last_frame": 6, "keys": [
      {"frame": 2, "x": 3, "y": 4, "radius": 5, "density": 6, "heat": 7, "velocity": [8, 9]}]}],
    "obstacles": [{"mask": ["#"], "x": 1, "y": 2, "width": 3, "height": 4,
                   "keys": [{"frame": 5, "x": 6, "y": 7}]}]
    `

  key = SourceKey {
    frame: 2,
    x: 3.0,
    y: 4.0,
    radius: 5.0,
    density: 6.0,
    heat: 7.0,
    velocity: (8.0, 9.0),
  }

  moves: List<ObstacleKey> = [ObstacleKey { frame: 5, x: 6, y: 7 }]
  scene = parse(with_fields(fields))
  expect scene.sources
    == [Source { x: 1.0, y: 2.0, radius: 3.0, velocity: (4.0, 5.0), last_frame: 6, keys: [key] }]
  expect scene.obstacles == [Obstacle { mask: ["#"], x: 1, y: 2, width: 3, height: 4, keys: moves }]
}

fn source_complaint(fields: Str) -> Text {
  complaint(with_fields(`"sources": [{"x": 1, "y": 1, ` + fields + "}]"))
}

test "a mistake is named by where it is" {
  expect complaint(`{"width": 0, "height": 3, "frames": 2, "sources": []}`)
    == `"width": must be 1 to 65535`
  expect complaint(with_fields(`"sources": [], "air": {"bouyancy": 1}`))
    == `"air": line 1: bouyancy isn't allowed here. Did you mean buoyancy?`
  expect complaint(with_fields(`"sources": [], "solver": {"tolerance": 0}`))
    == `"solver.tolerance": must be above 0`
}

test "a source that makes no sense is refused" {
  expect source_complaint(`"radius": 1, "density": -1`) == `"sources[0].density": can't be negative`
  expect source_complaint(`"radius": 0`) == `"sources[0].radius": must be above 0`
  expect source_complaint(`"radius": 1e999`) == `"sources[0].radius": is out of range`
  expect source_complaint(`"radius": 1, "first_frame": 2, "last_frame": 1`)
    == `"sources[0]": last_frame can't be before first_frame`
}

test "the look's colors are written as in CSS, and have to be opaque" {
  scene = parse(with_fields(`"sources": [], "look": {"smoke": "#102030"}`))
  expect scene.look.smoke.rgba == 0x102030ff
  expect complaint(with_fields(`"sources": [], "look": {"smoke": "#10203080"}`))
    == `"look.smoke": can't be transparent`
}

test "a frame's size is limited" {
  expect complaint(with_fields(`"sources": [], "scale": 16383`)) == "accepted"
  expect complaint(with_fields(`"sources": [], "scale": 16384`)).contains("over 65535 pixels")
  expect complaint(`{"width": 3, "height": 1, "frames": 1, "sources": [], "scale": 21845}`)
    == "accepted"
}

fn key_complaint(keys: Str) -> Text { source_complaint(`"radius": 1, "keys": [` + keys + "]") }

test "a source's keys have to rise from frame 2" {
  expect key_complaint(`{"frame": 2}, {"frame": 9223372036854775807, "x": 1}`) == "accepted"
  expect key_complaint(`{"frame": 1}`) == `"sources[0].keys[0].frame": must be 2 or later`
  expect key_complaint(`{"frame": 5, "x": 1}, ` + each(`{"frame": 5, "y": 1}`, `{"frame": 4}`))
    == `"sources[0]": each key's frame must be after the one before it`
}

test "a source's key can't have another name, or a value outside its usual limits" {
  field = each(
    `"turbulence": 0`,
    `"first_frame": 3`,
    `"radius": 0`,
    `"density": -1`,
    `"heat": -1`,
    `"x": 1e999`,
    `"y": null`,
    `"velocity": [1]`,
  )

  expect key_complaint(`{"frame": 2, ` + field + "}").starts_with(`"sources[0].keys[0]`)
  expect key_complaint(`{"x": 2}`).starts_with(`"sources[0].keys[0]`)
}

test "a key can name velocity only if the source has its own" {
  keys = `"radius": 1, "keys": [{"frame": 2, "velocity": [1, 2]}]`
  expect source_complaint(keys + `, "velocity": [0, 0]`) == "accepted"
  expect source_complaint(keys)
    == `"sources[0]": a key can't name velocity unless the source has its own`
}

fn obstacle_complaint(keys: Str) -> Text {
  complaint(with_fields(`"sources": [], "obstacles": [{"mask": ["#"], "keys": [` + keys + "]}]"))
}

test "an obstacle's keys have to rise from frame 2, and name only a whole x and y" {
  expect obstacle_complaint(`{"frame": 2, "x": -3}, {"frame": 9, "y": 4}`) == "accepted"
  expect obstacle_complaint(`{"frame": 3}, {"frame": 3}`)
    == `"obstacles[0]": each key's frame must be after the one before it`
  key = each(
    `{"frame": 1}`,
    `{"frame": 2, "width": 3}`,
    `{"frame": 2, "x": 0.5}`,
    `{"frame": 2, "x": null}`,
    `{"frame": 2, "y": 2147483648}`,
  )

  expect obstacle_complaint(key).starts_with(`"obstacles[0].keys[0]`)
}

const jar_example: [u8] = embed "../examples/jar.json"

test "in the example, a source travels and a lid comes off a jar" {
  scene = parse(jar_example)
  expect scene.sources[1].stroke(2).line.from != scene.sources[1].stroke(2).line.to
  expect scene.space(1).rooms().map(room => room.is_sealed) == [false, true]
  expect scene.space(scene.frames).rooms().map(room => room.is_sealed) == [false]
}
