# smoke

Simulates smoke on a 2D grid by the stable fluids method, and saves a PPM picture for each step.

    stet build -o smoke
    ./smoke examples/campfire.json frames/campfire
    ./smoke examples/chimney.json frames/chimney --tolerance 0.01 --max-iterations 20
    ./smoke examples/jar.json frames/jar

The frames are named frame_0001.ppm and so on. A script can pass its scene on standard input:

    echo '{"width": 64, "height": 96, "frames": 48, "sources": [{"x": 32, "y": 86, "radius": 6}]}' |
      ./smoke - frames/quick

The report goes to standard output, with tabs between its columns: `frame`, `iterations`, `status`
and `worst_divergence`. The status is `converged` if every fluid cell's divergence is below the
tolerance, and otherwise `FAILED`. If frames fail, allow more iterations or loosen the tolerance.
If walls divide the grid into rooms, each is solved alone, and `iterations` is the most that any took.

The exit code is 0 if every frame converged, 1 if any failed (they're all still saved), 2 for a bad
scene or option, 3 if a frame or the report couldn't be written, and 102 if memory was refused.

A take removes nothing from its folder, so the end of an earlier, longer take stays there. It warns
of such frames on standard error, which changes neither the report nor the exit code:

    smoke: warning: frames left from another take: 3, starting with frame_0003.ppm

## The scene

A scene is a JSON object. Places are in cells, from the top left, so up is negative y. Rates are per
second. A name with no default is required, and an unknown name is refused.

| Name | Default | Meaning |
|-|-|-|
| `width`, `height` | | The grid, in cells |
| `frames` | | How many steps to take |
| `fps` | 24 | Steps per second |
| `scale` | 1 | Pixels along each side of a cell. A frame can be up to 65,535 pixels on a side |
| `seed` | 0 | Chooses the turbulence |
| `open_sides` | `["left", "right", "top"]` | Where air can leave and enter. May also have `"bottom"`. The rest are walls |
| `sources` | | A list of discs, each with: |
| - `x`, `y`, `radius` | | Its center and size |
| - `density`, `heat` | 1, 1 | The levels that it tops its cells up to |
| - `velocity` | none | `[x, y]`, to blow the air. With no density or heat, that makes a fan |
| - `turbulence` | 0.7 | From 0 for a steady source, to 1 for separate puffs |
| - `first_frame`, `last_frame` | 1, the end | When it's on, including both |
| - `keys` | `[]` | Later values of `x`, `y`, `radius`, `density`, `heat` and `velocity`, as below |
| `obstacles` | `[]` | A list of solids, each with: |
| - `mask` | | Rows of text, such as `["###", "#.#"]`, where `#` is solid |
| - `x`, `y` | 0, 0 | Its top left cell |
| - `width`, `height` | the mask's | The cells that it's stretched over. Enlarging keeps every gap and wall. Shrinking keeps the walls, and may close a gap |
| - `keys` | `[]` | Later values of `x` and `y`, in whole cells |
| `air` | `{}` | An object with: |
| - `buoyancy` | 100 | Upward acceleration for each unit of heat |
| - `weight` | 4 | Downward acceleration for each unit of density |
| - `swirl` | 6 | How strongly eddies are kept turning: 0 is silky, and 12 is stormy. Slow air gets less, as below |
| - `cooling`, `fading` | 0.6, 0.1 | The exponential decay of heat and of density |
| - `spread` | 0 | How fast smoke and heat blur, even in calm air, as below |
| `look` | `{}` | An object with: |
| - `smoke` | `"#222026"` | The color of solid smoke. **Smoke only darkens,** so put it on a paler background |
| - `top`, `bottom` | `"#8fb4dc"`, `"#f6e3c8"` | The background gradient |
| - `glow`, `obstacle` | `"#ff8a2b"`, `"#6b4a3a"` | The colors of heat and of solids |
| - `opacity`, `glow_strength` | 2.5, 1 | How strongly density and heat show |
| `solver` | `{}` | An object with: |
| - `tolerance` | 0.0001 | The limit on divergence, as a share of a cell per second |
| - `max_iterations` | 200 | The most that a room may take in one frame |

**A wall stops a source.** It starts from the nearest fluid cell that its disc overlaps, and fills
and blows only what's joined to that cell within the disc. So a fire on a jar's floor stays above
the floor, even if the jar is open, unless its disc holds a whole way over the rim and back down.
**Haze or wind in several rooms takes a source for each.**

**`swirl` fades out in slow air,** so fog lies still. Whatever you set, it acts as no more than
speed² / (4 × `fps`), with the air's speed in cells a second. At 24 frames a second:

| The air's speed | 3 | 12 | 24 | 34 or more |
|-|-|-|-|-|
| The most `swirl` that it gets | 0.1 | 1.5 | 6 | 12 |

So raising `swirl` roughens only the fast parts of a shot, and changes nothing in a small, slow wisp.
It also has no more effect above half of `fps`, and one step's push is at most 4 cells a frame. In fast
air it can add more than is worn away, so a gust of about a cell a frame or more, above all along a
wall, can leave a sealed room churning for good. If that room has to settle, keep its air under half a
cell a frame, or set `swirl` to 0.

**`spread` blurs skywriting, and thins a puff into haze.** In each step, a fluid cell's smoke and heat
go the share `spread` / `fps` of the way to the average of the three by three block around it, or all
the way if that's more than 1. So at 12, and 24 frames a second, a lone cell of 72 becomes 40, and its
eight neighbors get 4 each. A solid or a place off the grid counts as holding the middle cell's own
amount, so nothing is made or lost: at a full share, 81 in a corner becomes 54, and its three neighbors
get 9 each. So does a cell that only touches at a corner between two solids, even if there's a longer
way round, so a slanted wall still holds. The air's speed doesn't spread, and a source tops up its own
cells afterward.

## Keys

Keys move a source or an obstacle, as in examples/jar.json, where a flare is thrown and a lid comes
off a jar:

    "keys": [{"frame": 24, "x": 10}, {"frame": 48, "x": 90, "heat": 0}]

Its own values are those of frame 1. Each value changes evenly from one key that names it to the
next, and stays after the last. So to hold one until later, repeat it in a key. The frames have to
rise from 2. They may go past the take's end, and count while a source is off. A key can name
`velocity` only if the source has its own.

- **A source leaves a trail.** If it was on in the frame before, its disc is drawn all along the line
  from its old center. Walls stop that whole stroke, which starts from the cell nearest the new center.
- **An obstacle stands in the nearest cell,** and gets there by going across, and then up or down. The
  smoke and heat that it passes over are lost, and those cells copy the nearest one that it didn't
  pass over, without going through a wall. That puts two limits on a carried jar:
  - **A full jar comes out clear if one frame's move is as long as its inside.** To keep a square-sided
    jar full, move it fewer cells across in each frame than its inside is wide, and fewer up or down
    than its inside is tall. Round the speed up, since 2.5 cells a frame has moves of 3. An inside
    that's one cell wide is emptied by any move across, however slow, so make it at least two each way.
  - **A puff grows if it's within one frame's move of the front wall,** which draws it out into a
    streak. One of radius 5, in the middle of a jar that's 24 cells wide inside, keeps its total at 6
    cells a frame, and gains a fifth at 7. Smoke that touches the back wall is wiped away instead. So
    keep clear air all round a puff, wider than the jar's longest move, by a larger jar or a slower
    trip. Leave more for a long trip, since a puff blurs and drifts toward the walls.
- **An obstacle pushes the air** at its own speed, whatever a fan blows. Air can't be squeezed, so in a
  room with no open side, the moving faces' average inward speed is taken from each. A lone piston
  there pushes nothing.

## Speed

On four cores, each example takes under 10 seconds. A grid needs about 115 bytes a cell, or 125 if
it's sealed, so one of 4,096 by 4,096 takes about 2 GB, and 12 seconds a frame. Raising `scale` is
much cheaper. Solving a room whose air is moving takes time for the whole rectangle around it, so
hundreds of long, slanted rooms are slow. So is air that crosses hundreds of cells in a frame, whether
a fan blows it or an obstacle pushes it.

## What's proved

A room is a group of fluid cells that walls shut off from the rest.

- **The verdict.** A step's report gives the worst divergence that's left in any fluid cell, says
  "converged" exactly when they're all below the tolerance, and counts no more iterations than the
  limit. That the solver gets there is only tested.
- **Samples.** For any velocity, even an infinite or NaN one, a trace ends in a cell of the grid, and
  a sample reads only indexes from 0 to size minus 1 on each axis.
- **Density** is never negative after a step.
- **Smoke never lightens.** With the same `look`, obstacles and heat, more smoke in any cells raises
  no byte of the PPM, at any scale. Each channel is a byte by its type. That smoke shows at all is
  only tested.
- **Solids** hold no smoke or heat after any step. No air crosses a closed side or a solid's face,
  except where a moving obstacle pushes or pulls it.
- **Walls keep smoke and heat out.** The proof is of a limit: a step leaves no cell with more than the
  fullest in its room had, unless a stronger source starts in that room. So a clear room with no
  source stays clear, whatever the wind. That nothing seeps into a room that's already smoky is only
  tested.
- **Moving walls** change that limit, in a step where an obstacle changes place. Take the cells of a
  room that nothing passed over: the limit is the fullest cell of the rooms that they were in before.
  That no smoke crosses the wall of a thrown jar is only tested. A jar isn't sealed while it sticks
  out of an open side, and can lose its smoke there.
- **Spreading** makes no cell thicker or hotter than the thickest or hottest in its room was, and leaves
  a room's even haze exactly as it is. That it keeps each room's totals, how far it moves smoke and
  heat, when in the step, and that it doesn't cut through a slanted wall inside a room, are only tested.
- **A source keeps to one room.** In a frame, it adds smoke or heat, and sets the air's speed, only in
  the room of the cell that it starts from. Which cell that is, and which cells of the room it reaches,
  such as none under an open jar's floor, are only tested.

These gaps are common to the proofs:

- That a whole step or picture never panics is only tested. Each proof is about the calls that return.
- That a step follows your scene and options is only tested. That includes the tolerance and the limit
  on iterations, the open sides, which cells are solid, moving or passed over, how fast they move,
  and when a source is on and how strong it is.
- That the printed line and the saved picture are that step's own is only tested.
- The limits on smoke and heat are for each cell. What happens to a room's total is only tested.

The compiler also checks that stepping and drawing use nothing from outside, such as the clock or
fresh random numbers. The limits on a scene's values are checked as it's read.

## What's only tested

- The same scene gives the same frames, on one core or several.
- Being carried by the air never raises a room's total of smoke or of heat, beyond rounding, even in a
  frame that fails. Where it would, the whole room is thinned back to its total. It may lose some.
- A room's smoke, heat and air are the same to the last bit, whatever goes on in the other rooms. So
  one whose walls never move, and that no source reaches, stays perfectly still.
- Values follow their keys, a trail has the disc's greatest strength, the cells behind an obstacle
  copy the nearest, and an obstacle pushes the air at the right speed. A carried jar keeps its smoke
  within the two limits above.
- A source whose `radius` is keyed flickers at about its usual pace, wherever it stands.
- An enlarged mask has the same ways through it, and no others.
- An enlarged picture shows no smoke or heat through a wall.
- Smoke moves with the air, sources keep to their places and times, the forces follow the scene's
  `air` and `fps`, and long steps are stable.
- Swirl doesn't stir up air that's nearly calm, cold fog lies on the floor, and a fire billows more
  roughly with more swirl.
- A take changes no file but its own frames, and warns of just those that another left.
- Masks, colors, the reading of a scene and its defaults, and the exit codes.
