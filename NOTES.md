# Notes

## Rules that must always hold
1. A frame is called converged only if the divergence of every fluid cell is below the tolerance.
   Any other frame is marked as failed, and the report gives the true worst divergence.
2. However wild the velocity is, a back-traced sample reads cells from 0 to size minus 1 on each axis.
3. Density is never negative.
4. Every channel of a frame is a byte, and more smoke never makes any channel lighter. That compares
   two densities at the same place and the same heat. Heat glows, so a hotter pixel may be lighter.
5. No air, smoke or heat gets into or through an obstacle, however thin or fast it is. So what goes on
   in one room never changes another, and a clear, sealed jar that's carried through smoke stays
   clear, unless a source starts inside it.
6. In any one frame, a source never puts smoke, heat or wind into more than one room.
7. In a step where no source is on and no obstacle changes place, no room's total of smoke or of heat
   rises, beyond rounding.
8. Spreading keeps each room's totals, beyond rounding. It makes no cell thicker or hotter than the
   thickest or hottest one was, and an even haze stays even.
9. Enlarging a mask neither closes a way through it nor opens one.
10. The same scene always gives the same frames.
11. A take changes no file but its own frames.

## Other rules

### A step
- A step advects, decays, spreads, moves the obstacles, emits, adds forces and projects, in that order,
  and then its frame is drawn.
- A room that advecting would leave with more than its total has every cell thinned by the same share.
  That happens in every step, even with a source on, and in a room with an open side.
- The air that comes in by an open side is clean, cold and still.
- All cells spread at once, from the amounts that they had before.
- The solver stops early once only rounding is left, so a very small tolerance may fail with
  iterations to spare. That starts near 1e-12, or 1e-11 on a grid that's 1,000 cells wide.
- If absurd forces overflow the velocity, the frames are marked as failed, with a divergence of NaN
  or Infinity.

### Sources and keys
- A source is at full strength in its inner half, and fades toward its rim. It may be partly or wholly
  off the grid.
- A trail is drawn with this frame's disc. Each cell and face gets the greatest strength that the disc
  gives it along the line.
- The nearest cell, which a source starts from, goes by the cells' centers. A tie goes to the uppermost,
  and then the leftmost. The source reaches what's joined to that cell across faces, and only the faces
  of those cells get its `velocity`. If it overlaps no fluid cell, it does nothing.
- A source's turbulence depends on the seed and on its position in the list. Its puffs are as wide as
  its radius in that frame, and grow or shrink about its center. They don't go with it as it moves,
  except partly while it's narrower than its widest key or its own `radius`.
- A key needn't name any value, and none of its values can be `null`.

### Obstacles
- Along an axis where a mask keeps its size or grows, a cell goes by the character under its center,
  or by both if that's on the line between two. Where it shrinks, a cell goes by every character that
  it overlaps. A cell is solid if any that it goes by is `#`.
- The part of a mask that's off the grid is dropped for as long as it's there, and pushes nothing.
- An obstacle that's halfway between two cells stands in the right one, or the lower. It moves a cell
  at a time, and the cells where it began count as passed over.
- The air is left still in a cell that's passed over. The nearest cell, which it copies, goes by steps
  across faces through fluid cells. A tie goes to the uppermost, and then the leftmost. If it's joined
  to none, it's clear and cold.
- An obstacle's speed in a frame is its unrounded move from that frame to the next, times `fps`. At a
  face between it and a fluid cell, the air has that speed along the face's axis. Where obstacles
  overlap, the last in the list gives the speed, even if it stands still. A face whose speed is 0 takes
  no part in a sealed room's average.

### Pictures and files
- In each channel, smoke takes the background toward the smoke's color, and leaves the channel alone
  if the background is already darker. A smoke color that's paler than either end of the gradient, in
  any channel, gets a warning.
- A color can't be transparent.
- A take replaces the frames that have its names. If a symbolic link has one of those names, the take
  stops there, with exit code 3. A take of 10,000 frames or more has more digits in all of its names.
- A frame is saved whole before it's reported, but isn't synced to the disk, since it can be made again.
- Once its last frame is saved, a take counts the entries directly in its folder, of any kind, that it
  didn't write and whose names are `frame_`, one or more digits and `.ppm`. The warning names the first
  in byte order, and comes before the line about frames that failed. There's none if the folder can't
  be listed, or if the take ends before its last frame.
