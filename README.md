# smoke

`smoke` is for an animator who needs plausible smoke for a short film, and has no effects package.
You describe a shot in a JSON file, called a scene: a 2D grid of cells, the sources that give off smoke
and heat, and the solid obstacles in their way. The program simulates the air by the stable fluids
method, and saves a PPM picture for each frame. One run of a scene is called a take.

## Making a take

Build the program, and give it a scene and a folder for the frames:

    stet build -o smoke
    ./smoke examples/campfire.json frames/campfire

That saves ten seconds of a campfire, as frames/campfire/frame_0001.ppm to frame_0240.ppm. There are
two more scenes to start from, examples/chimney.json and examples/jar.json.

A script can pass its scene on standard input, by giving `-` in place of the file:

    echo '{"width": 64, "height": 96, "frames": 3, "sources": [{"x": 32, "y": 86, "radius": 6}]}' |
      ./smoke - frames/quick

Each take prints a report, with a line for each frame and tabs between the columns. That one prints:

    frame	iterations	status	worst_divergence
    1	4	converged	0.00001386798515445875
    2	4	converged	0.000015912556575944925
    3	4	converged	0.00001693498244946523

A cell that isn't solid is called fluid, and a **room** is a group of fluid cells that walls shut off
from the rest, such as the inside of a closed jar. A grid with no obstacles is one room. A room is
sealed if it reaches none of the grid's open sides.

Air shouldn't be squeezed or stretched, and a cell's divergence says how much it still is. In each
frame, a solver works that down in each room, and `iterations` is the most that any room took. The
status is `converged` if every fluid cell's divergence is below the tolerance, and otherwise `FAILED`.
If frames fail, allow more iterations or loosen the tolerance. You can set both in the scene, or
replace them for one take:

    ./smoke examples/chimney.json frames/chimney --tolerance 0.01 --max-iterations 20

The exit code is 0 if every frame converged, and 1 if any failed, though they're all still saved. It's
2 for a bad scene or option, 3 if a frame or the report couldn't be written, and 102 if memory was
refused.

A take removes nothing from its folder, so the end of an earlier, longer take stays there. It warns
of such frames on standard error, which changes neither the report nor the exit code:

    smoke: warning: frames left from another take: 3, starting with frame_0003.ppm

**A scene is refused, with exit code 2, if it's a link that's in the output folder and leads out of
it.** To get round that, pass it on standard input, as in `./smoke - . < scene.json`.

## The scene

A scene is a JSON object. Places are in cells, from the top left, so up is negative y. Rates are per
second. A name with no default is required, and an unknown name is refused.

| Name | Default | Meaning |
|-|-|-|
| `width`, `height` | | The grid, in cells |
| `frames` | | How many steps to take |
| `fps` | 24 | Steps per second |
| `scale` | 1 | Pixels along each side of a cell. A frame can be up to 65,535 pixels on a side |
| `seed` | 0 | Chooses the turbulence |
| `open_sides` | `["left", "right", "top"]` | Where air can leave and enter. May also have `"bottom"`. The rest are walls |
| `sources` | | A list of discs, each with: |
| - `x`, `y`, `radius` | | Its center and size |
| - `density`, `heat` | 1, 1 | The levels that it tops its cells up to |
| - `velocity` | none | `[x, y]`, to blow the air. With no density or heat, that makes a fan |
| - `turbulence` | 0.7 | From 0 for a steady source, to 1 for separate puffs |
| - `first_frame`, `last_frame` | 1, the end | When it's on, including both |
| - `keys` | `[]` | Later values of `x`, `y`, `radius`, `density`, `heat` and `velocity`, as below |
| `obstacles` | `[]` | A list of solids, each with: |
| - `mask` | | Rows of text, such as `["###", "#.#"]`, where `#` is solid |
| - `x`, `y` | 0, 0 | Its top left cell |
| - `width`, `height` | the mask's | The cells that it's stretched over. Enlarging keeps every gap and wall. Shrinking keeps the walls, and may close a gap |
| - `keys` | `[]` | Later values of `x` and `y`, in whole cells |
| `air` | `{}` | An object with: |
| - `buoyancy` | 100 | Upward acceleration for each unit of heat |
| - `weight` | 4 | Downward acceleration for each unit of density |
| - `swirl` | 6 | How strongly eddies are kept turning: 0 is silky, and 12 is stormy. Slow air gets less, as below |
| - `cooling`, `fading` | 0.6, 0.1 | The exponential decay of heat and of density |
| - `spread` | 0 | How fast smoke and heat blur, even in calm air, as below |
| `look` | `{}` | An object with: |
| - `smoke` | `"#222026"` | The color of solid smoke. **Smoke only darkens,** so put it on a paler background |
| - `top`, `bottom` | `"#8fb4dc"`, `"#f6e3c8"` | The background gradient |
| - `glow`, `obstacle` | `"#ff8a2b"`, `"#6b4a3a"` | The colors of heat and of solids |
| - `opacity`, `glow_strength` | 2.5, 1 | How strongly density and heat show |
| `solver` | `{}` | An object with: |
| - `tolerance` | 0.0001 | The limit on divergence, as a share of a cell per second |
| - `max_iterations` | 200 | The most that a room may take in one frame |

## Limits to know

**A wall stops a source.** It starts from the nearest fluid cell that its disc overlaps, and fills
and blows only what's joined to that cell within the disc. So a fire on a jar's floor stays above
the floor, even if the jar is open, unless its disc holds a whole way over the rim and back down.
**Haze or wind in several rooms takes a source for each.**

**`swirl` fades out in slow air,** so fog lies still. Whatever you set, it acts as no more than
speed² / (4 × `fps`), with the air's speed in cells a second. At 24 frames a second:

| The air's speed | 3 | 12 | 24 | 34 or more |
|-|-|-|-|-|
| The most `swirl` that it gets | 0.1 | 1.5 | 6 | 12 |

So raising `swirl` roughens only the fast parts of a shot, and changes nothing in a small, slow wisp.
It also has no more effect above half of `fps`, and one step's push is at most 4 cells a frame. In fast
air it can add more than is worn away, so a gust of about a cell a frame or more, above all along a
wall, can leave a sealed room churning for good. If that room has to settle, keep its air under half a
cell a frame, or set `swirl` to 0.

**`spread` blurs skywriting, and thins a puff into haze.** In each step, a fluid cell's smoke and heat
go the share `spread` / `fps` of the way to the average of the three by three block around it, or all
the way if that's more than 1. So at 12, and 24 frames a second, a lone cell of 72 becomes 40, and its
eight neighbors get 4 each. A solid or a place off the grid counts as holding the middle cell's own
amount, so nothing is made or lost: at a full share, 81 in a corner becomes 54, and its three neighbors
get 9 each. So does a cell that only touches at a corner between two solids, even if there's a longer
way round, so a slanted wall still holds. The air's speed doesn't spread, and a source tops up its own
cells afterward.

## Keys

Keys move a source or an obstacle, as in examples/jar.json, where a flare is thrown and a lid comes
off a jar:

    "keys": [{"frame": 24, "x": 10}, {"frame": 48, "x": 90, "heat": 0}]

Its own values are those of frame 1. Each value changes evenly from one key that names it to the
next, and stays after the last. So to hold one until later, repeat it in a key. The frames have to
rise from 2. They may go past the take's end, and count while a source is off. A key can name
`velocity` only if the source has its own.

- **A source leaves a trail.** If it was on in the frame before, its disc is drawn all along the line
  from its old center. Walls stop that whole stroke, which starts from the cell nearest the new center.
- **An obstacle stands in the nearest cell,** and gets there by going across, and then up or down. The
  smoke and heat that it passes over are lost, and those cells copy the nearest one that it didn't
  pass over, without going through a wall. That puts two limits on a carried jar:
  - **A full jar comes out clear if one frame's move is as long as its inside.** To keep a square-sided
    jar full, move it fewer cells across in each frame than its inside is wide, and fewer up or down
    than its inside is tall. Round the speed up, since 2.5 cells a frame has moves of 3. An inside
    that's one cell wide is emptied by any move across, however slow, so make it at least two each way.
  - **A puff grows if it's within one frame's move of the front wall,** which draws it out into a
    streak. One of radius 5, in the middle of a jar that's 24 cells wide inside, keeps its total at 6
    cells a frame, and gains a fifth at 7. Smoke that touches the back wall is wiped away instead. So
    keep clear air all round a puff, wider than the jar's longest move, by a larger jar or a slower
    trip. Leave more for a long trip, since a puff blurs and drifts toward the walls.
- **A jar isn't sealed while it sticks out of an open side,** and can lose its smoke there.
- **An obstacle pushes the air** at its own speed, whatever a fan blows. Air can't be squeezed, so in a
  room with no open side, the moving faces' average inward speed is taken from each. A lone piston
  there pushes nothing.

## Speed

On four cores, each example takes under 10 seconds. A grid needs about 115 bytes a cell, or 125 if
it's sealed, so one of 4,096 by 4,096 takes about 2 GB, and 12 seconds a frame. Raising `scale` is
much cheaper. Solving a room whose air is moving takes time for the whole rectangle around it, so
hundreds of long, slanted rooms are slow. So is air that crosses hundreds of cells in a frame, whether
a fan blows it or an obstacle pushes it.

## What's proved

The compiler proves these for every scene. Each is about the steps and pictures that finish.

- **A step's verdict is true.** It gives the worst divergence that's left in any fluid cell, says
  "converged" exactly when they're all below the tolerance, and counts no more iterations than the
  limit.
- **Samples stay on the grid.** For any velocity, even an infinite or NaN one, tracing the air back
  ends in a cell of the grid, and a sample reads only indexes from 0 to size minus 1 on each axis.
- **Density is never negative** after a step.
- **Smoke never lightens a picture.** With the same `look`, obstacles and heat, more smoke in any cells
  raises no byte of the PPM, at any scale. Each channel is a byte by its type.
- **Solids hold no smoke or heat** after any step. No air crosses a closed side or a solid's face,
  except where a moving obstacle pushes or pulls it.
- **Walls limit the smoke and heat in each cell.** A step leaves no cell with more than the fullest in
  its room had, unless a stronger source starts in that room. So a clear room with no source stays
  clear, whatever the wind.
- **Moving walls have a limit too.** In a step where an obstacle changes place, take the cells of a room
  that nothing passed over. The limit is then the fullest cell of the rooms that they were in before.
- **Spreading makes no cell thicker or hotter** than the thickest or hottest in its room was, and it
  leaves a room's even haze exactly as it is.
- **A source keeps to one room.** In a frame, it adds smoke or heat, and sets the air's speed, only in
  the room of the cell that it starts from.

The compiler also checks that stepping and drawing use nothing from outside, such as the clock or
fresh random numbers. The limits on a scene's values are checked as it's read.

## What's only tested

Everything else is only tested.

- **A take runs to its end.** No step or picture panics, the solver converges, and long steps are
  stable. The same scene gives the same frames, on one core or several.
- **A step follows your scene and options.** That includes the tolerance and the limit on iterations,
  the open sides, which cells are solid, moving or passed over, how fast they move, when a source is
  on, where it is and how strong, and the values between keys.
- **The air behaves as the scene's `air` and `fps` say,** and smoke moves with it. Swirl doesn't stir up
  air that's nearly calm, cold fog lies on the floor, and a fire billows more roughly with more swirl.
- **Rooms don't affect each other.** A room's smoke, heat and air are the same to the last bit, whatever
  goes on in the others. So nothing seeps into a room that's already smoky, and one whose walls never
  move, and that no source reaches, stays perfectly still.
- **The air never raises a room's total** of smoke or of heat by carrying it, beyond rounding, even in a
  frame that fails. Where it would, the whole room is thinned back to its total. It may lose some.
- **Spreading keeps each room's totals.** It goes as far as the rule above says, comes at its place in
  the step, and doesn't cut through a slanted wall inside a room.
- **A source starts from the right cell, and reaches the right ones,** such as none under an open jar's
  floor. A trail has the disc's greatest strength. A source whose `radius` is keyed flickers at about
  its usual pace, wherever it stands.
- **No smoke crosses the wall of a thrown jar,** and a carried jar keeps its smoke within the limits
  above. The cells behind an obstacle copy the nearest, and it pushes the air at the right speed.
- **Masks are drawn as described,** and an enlarged one has the same ways through it, and no others.
- **Pictures show smoke, heat and solids in the scene's colors.** An enlarged picture shows no smoke or
  heat through a wall.
- **The command does what this page says.** Each printed line and saved picture is its own step's. A
  take changes no file but its own frames, and warns of just those that another left. The reading of a
  scene, its defaults and the exit codes are tested too.

## Working on it

Start from `Simulation.step` in src/simulation.stet, which calls each stage in order. NOTES.md has the
rules that must always hold, and the finer ones that this page leaves out. A module's tests are beside
it, src/takes has the tests of whole takes, with a file for each subject, and test/ has the scripts
that run the built program. To check a change, run:

    stet prove --thorough
    stet test --thorough --scripts
