# Reviews

## 2027-01-07, at 8057cb1: no bug found

### What I tried, on the built program
- 6,000 random scenes with keys, moving masks and `spread`, half of them with values out to 5e-324,
  1.7e308 and the ends of the whole numbers. None panicked or hung, and all the ordinary ones converged.
- 800 square and diamond jars, clear or full, thrown on and off the grid and hit by another obstacle.
  No smoke crossed a jar's wall, and each jar stood where its keys say.
- 800 mazes with `spread` and `fading`, against my own model of the rule. Every frame matched, to
  about one level of a pixel. A scene in a mirror gave the mirrored frame.
- Long takes, 6 to 120 frames a second, strong swirl in a sealed box, 0 to 2 iterations, a tolerance
  of 1e-300, and winding mazes, which took at most 89 iterations.
- 4,096 by 4,096 with `spread` and a moving obstacle (12 s a frame, 1.9 GB), 65,535 by 2, half a
  million rooms, 10,001 frames, and a key on each of 10,000 frames. The examples take 4 to 6 s.
- Bad options, and scenes that are cut short, repeat a name or hold the program's own report. Scenes
  through pipes and links, odd folder names, a link or a pipe in a frame's place, a full standard
  output, and two takes in one folder at once.

### For the owner to decide
None of these is a bug: the first four follow the rules in NOTES.md, and the last is a safe refusal.

1. **A jar that's one cell wide inside loses all its smoke, however gently it's carried.** README.md
   and the ticket on keys say that such a jar stays full. But its wall passes over the whole inside in
   one move, so there's nothing to copy. This one is full in frame 24 and clear in frame 25:

       {"width": 6, "height": 3, "frames": 48, "air": {"fading": 0},
        "sources": [{"x": 1.5, "y": 1.5, "radius": 1, "last_frame": 1}],
        "obstacles": [{"mask": ["###", "#.#", "###"], "keys": [{"frame": 48, "x": 1}]}]}

2. **A sealed jar that's carried partly out by an open side isn't sealed there.** The wall that's off
   the grid is dropped, so clean air comes in. This one comes back with half of its smoke. A larger
   jar did the same, and came back full when that side was closed.

       {"width": 10, "height": 6, "frames": 48, "air": {"fading": 0, "weight": 0},
        "sources": [{"x": 4, "y": 3, "radius": 9, "heat": 0, "turbulence": 0, "last_frame": 1}],
        "obstacles": [{"x": 1, "mask": ["######", "#....#", "#....#", "#....#", "#....#", "######"],
                       "keys": [{"frame": 24, "x": -3}, {"frame": 48, "x": 1}]}]}

3. **A puff in a fast jar turns into a streak, with more smoke than it had.** I put a puff of radius 5
   in the middle of a 24 by 24 jar, and carried it at 7 cells a frame. It became a solid bar out to
   the front wall, and its total went from 61 to 102. At 2.6 cells a frame it stayed a puff, of 62.

4. **`spread` doesn't keep the total of smoke beside walls and edges.** On a calm 9 by 9 grid with no
   fading, one cell of 81 ends as a haze of about 42 in all if it starts in a corner, and 95 if it
   starts in the middle.

5. **A scene can't be read through a link that's in the output folder and leads out of it.** If
   scene.json is a link to ../scenes/a.json, `smoke scene.json .` exits with 2, "access is denied",
   and advice about package.stet. `smoke scene.json frames` and `smoke - . < scene.json` both work.

## 2027-01-07, at 56e2558: no bug found in a second look

### What I tried, on the built program
- Rules 11 and 13, against builds from before keys and before `spread`. 1,000 random scenes for each
  gave the same frames and report. So did the examples, in the same time to within about 6%.
- 500 pairs of takes with a slanted wall, where one of each pair had a moving obstacle and a fan of up
  to 1e308 behind it. The room in front had the same pixels in both.
- Ordinary shots, by eye and by their totals of smoke: puffs, floor fog, skywriting and a train.
- Rubble, fences and baffles up to 512 by 512, 2,000 moving sources, 2,000 moving obstacles, a moving
  mask of 2,000 by 2,000, 80,000 frames, 4,000 frames of decay, and a picture of 4.4 GB.
- 25 ways to write a color, heat up to 1e300, values of the wrong type, a byte order mark and UTF-16.
  Output folders that are empty text, links, or have `..` in them.
- 75 takes stopped by a signal, and a folder renamed and a scene replaced during a take. No frame was
  cut short. A stopped take may leave a hidden file, which a later take removed.

### For the owner to decide
The first is the nearest to a bug. But README.md says that a room's total can rise, and rules 11 and 13
ask for these very frames, so changing it is the owner's choice.

1. **A small source on a floor can go on pouring smoke for seconds after its `last_frame`.** This one is
   on for one frame, and should give one small puff. It gives a column from floor to ceiling, still fed
   from the floor in frame 96, and then fills the box. The total goes from 5 to 96 by frame 168.

       {"width": 33, "height": 32, "frames": 240, "scale": 5, "open_sides": [],
        "sources": [{"x": 16.5, "y": 31.5, "radius": 1, "turbulence": 0, "last_frame": 1}]}

   With an `x` of 16, or a `y` of 28.5, the total only falls, to under a tenth by frame 168. The column
   also comes with open sides, and on top of an obstacle. It's worst for a steady source that's centered
   on a cell. With the default turbulence, 5 of 60 such puffs grew 2 to 11 times.

2. **With the default `swirl`, calm air doesn't stay calm, and cold, heavy smoke rises.** This fog lies
   on the floor of a sealed room, with no heat or fan. By frame 72 it's combed into stripes a cell wide.
   By frame 168 it has reached the ceiling, and by 240, 40% of it is in the upper half. With a `swirl`
   of 0 it stays on the floor, which README.md doesn't suggest.

       {"width": 96, "height": 96, "frames": 240, "scale": 2, "open_sides": [],
        "sources": [{"x": 0, "y": 96, "radius": 12, "heat": 0, "last_frame": 2,
                     "keys": [{"frame": 2, "x": 96}]}]}

   Weightless skywriting also frayed by frame 240, after a far-off obstacle of one cell had moved once.

3. **A source whose `radius` is keyed flickers faster, the farther it is from the top left.** I shrank
   one from 10 to 5 over 96 frames, with a `turbulence` of 1. At an `x` of 12, its strength crossed its
   average 5 times a second, as it does with no keys. At 250 that was 8 times, and at 1,000 it was 13.

4. **Many long baffles need more than the default 200 iterations.** I put a thin wall on every fourth
   row, with a gap of one cell at alternate ends, and a fan in the middle. That took 191 iterations at
   128 by 128, 382 at 256 and 667 at 512. The frames are marked as failed, and a higher limit cures it.
