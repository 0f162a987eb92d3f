# Reviews

## 2027-01-07, at 8057cb1: no bug found

### What I tried, on the built program
- 6,000 random scenes with keys, moving masks and `spread`, half of them with values out to 5e-324,
  1.7e308 and the ends of the whole numbers. None panicked or hung, and all the ordinary ones converged.
- 800 square and diamond jars, clear or full, thrown on and off the grid and hit by another obstacle.
  No smoke crossed a jar's wall, and each jar stood where its keys say.
- 800 mazes with `spread` and `fading`, against my own model of the rule. Every frame matched, to
  about one level of a pixel. A scene in a mirror gave the mirrored frame.
- Long takes, 6 to 120 frames a second, strong swirl in a sealed box, 0 to 2 iterations, a tolerance
  of 1e-300, and winding mazes, which took at most 89 iterations.
- 4,096 by 4,096 with `spread` and a moving obstacle (12 s a frame, 1.9 GB), 65,535 by 2, half a
  million rooms, 10,001 frames, and a key on each of 10,000 frames. The examples take 4 to 6 s.
- Bad options, and scenes that are cut short, repeat a name or hold the program's own report. Scenes
  through pipes and links, odd folder names, a link or a pipe in a frame's place, a full standard
  output, and two takes in one folder at once.

### For the owner to decide
None of these is a bug: the first four follow the rules in NOTES.md, and the last is a safe refusal.

1. **A jar that's one cell wide inside loses all its smoke, however gently it's carried.** README.md
   and the ticket on keys say that such a jar stays full. But its wall passes over the whole inside in
   one move, so there's nothing to copy. This one is full in frame 24 and clear in frame 25:

       {"width": 6, "height": 3, "frames": 48, "air": {"fading": 0},
        "sources": [{"x": 1.5, "y": 1.5, "radius": 1, "last_frame": 1}],
        "obstacles": [{"mask": ["###", "#.#", "###"], "keys": [{"frame": 48, "x": 1}]}]}

2. **A sealed jar that's carried partly out by an open side isn't sealed there.** The wall that's off
   the grid is dropped, so clean air comes in. This one comes back with half of its smoke. A larger
   jar did the same, and came back full when that side was closed.

       {"width": 10, "height": 6, "frames": 48, "air": {"fading": 0, "weight": 0},
        "sources": [{"x": 4, "y": 3, "radius": 9, "heat": 0, "turbulence": 0, "last_frame": 1}],
        "obstacles": [{"x": 1, "mask": ["######", "#....#", "#....#", "#....#", "#....#", "######"],
                       "keys": [{"frame": 24, "x": -3}, {"frame": 48, "x": 1}]}]}

3. **A puff in a fast jar turns into a streak, with more smoke than it had.** I put a puff of radius 5
   in the middle of a 24 by 24 jar, and carried it at 7 cells a frame. It became a solid bar out to
   the front wall, and its total went from 61 to 102. At 2.6 cells a frame it stayed a puff, of 62.

4. **`spread` doesn't keep the total of smoke beside walls and edges.** On a calm 9 by 9 grid with no
   fading, one cell of 81 ends as a haze of about 42 in all if it starts in a corner, and 95 if it
   starts in the middle.

5. **A scene can't be read through a link that's in the output folder and leads out of it.** If
   scene.json is a link to ../scenes/a.json, `smoke scene.json .` exits with 2, "access is denied",
   and advice about package.stet. `smoke scene.json frames` and `smoke - . < scene.json` both work.
