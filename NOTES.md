# Notes

## Open questions
None.

## Rules that must always hold
1. A frame is called converged only if the divergence of every fluid cell is below my tolerance.
   Any other frame is marked as failed, and the report gives the true worst divergence.
2. However wild the velocity is, a back-traced sample reads cells from 0 to size minus 1 on each axis.
3. Density is never negative.
4. Every channel of a frame is a byte, and more smoke never makes any channel lighter. That compares
   two densities at the same place and the same heat. Heat glows, so a hotter pixel may be lighter.
5. Neither air nor smoke gets into or through an obstacle, so what goes on in one room never changes
   another.
6. The same scene always gives the same frames.
7. In any one frame, a source never puts smoke, heat or wind into more than one room.
8. Enlarging a mask neither closes a way through it nor opens one.
9. A take changes no file but its own frames.
10. Smoke and heat never get through a moving obstacle, however thin or fast. A clear, sealed jar
    that's carried through smoke stays clear, unless a source starts inside it.
11. In a step where no source is on and no obstacle changes place, no room's total of smoke or of heat
    rises, beyond rounding.
12. Spreading keeps each room's totals, beyond rounding. It makes no cell thicker or hotter than the
    thickest or hottest one was, and an even haze stays even.

## Other rules
- A step advects, decays, spreads, moves the obstacles, emits, adds forces and projects, in that order,
  and then its frame is drawn.
- Where being carried by the air would raise a room's total of smoke or of heat, every cell of that room
  is thinned by the same share, which leaves the total that it had. That comes before the decay, and
  happens in every step, even with a source on, and in a room with an open side.
- All cells spread at once, from the amounts that they had before, and among the obstacles as they stood
  in the frame before.
- A key needn't name any value. None of its values can be `null`, and an obstacle's are whole numbers,
  as its own are.
- The air that comes in by an open side is clean, cold and still.
- A source is at full strength in its inner half, and fades toward its rim. It may be partly or wholly
  off the grid.
- A source's stroke is this frame's disc, drawn along the line from its center in the frame before, if
  it was on then. Each cell and face gets the greatest strength that the disc gives it along that line.
- A source starts from the fluid cell whose center is nearest to its new one, of those that its stroke
  overlaps. A tie goes to the uppermost, and then the leftmost. If it overlaps none, it does nothing.
- It reaches the cells that are joined to that one across faces, through fluid cells that the stroke
  overlaps. Only those get its smoke and heat, and only their faces get its `velocity`.
- A source's turbulence depends on its position in the list, as well as on the seed.
- Its puffs are as wide as its radius in that frame, and grow or shrink about its center. They don't go
  with it as it moves, except partly while it's narrower than its widest key or its own `radius`.
- Along an axis where a mask keeps its size or grows, a cell goes by the character under its center,
  or by both if that's on the line between two. Where it shrinks, a cell goes by every character that
  it overlaps. A cell is solid if any that it goes by is `#`.
- The part of a mask that's off the grid is dropped for as long as it's there, and pushes nothing.
- An obstacle stands at its keyed place, rounded to the nearest cell. A half goes right, or down.
- When it changes place, it passes over every cell that it would cover in going there a cell at a time,
  first across and then up or down, including where it began.
- A cell that's passed over loses its smoke and heat, and its air is left still. If it's now fluid, it
  copies the smoke and heat of the nearest fluid cell that nothing passed over, by steps across faces
  through fluid cells. A tie goes to the uppermost, and then the leftmost. If it's joined to none, it's
  clear and cold.
- An obstacle's speed in a frame is its unrounded move from that frame to the next, times `fps`. At a
  face between it and a fluid cell, the air has that speed along the face's axis, whatever a fan blows.
  Where obstacles overlap, the last in the list gives the speed, even if it stands still.
- In a room with no open side, the obstacle faces whose speed isn't 0 each have their average inward
  speed taken from their own.
- A step's swirl adds a share of the spin at each cell. That's the least of `swirl` / `fps`, a half, and
  the square of half the distance, in cells, that the air at the cell's center moves in the step.
  Its push is at most 4 cells a frame, which keeps long steps stable.
- The solver stops early once only rounding is left, so a very small tolerance may fail with
  iterations to spare. That starts near 1e-12, or 1e-11 on a grid that's 1,000 cells wide.
- If absurd forces overflow the velocity, the frames are marked as failed, with a divergence of NaN
  or Infinity.
- Smoke only darkens. In each channel, it takes the background toward the smoke's color, and leaves
  the channel alone if the background is already darker.
- A smoke color that's paler than either end of the gradient, in any channel, gets a warning.
- A color can't be transparent.
- A take replaces the frames that have its names. A take of 10,000 frames or more has more digits in
  all of its names.
- Once its last frame is saved, a take counts the entries directly in its folder, of any kind, that it
  didn't write and whose names are `frame_`, one or more digits and `.ppm`. The warning names the first
  in byte order, and comes before the line about frames that failed. There's none if the folder can't
  be listed, or if the take ends before its last frame.
- If a frame's name is taken by a symbolic link, the take stops there, with exit code 3.
- A frame is saved whole before it's reported, but isn't synced to the disk, since it can be made again.
