# Notes

## Open questions
- **Can smoke be paler than what's behind it?** SPEC.md lets the settings choose the smoke's color,
  and also says that stronger density never maps to a lighter pixel in a single channel. White smoke
  on a black sky can't do both. The rule wins: in each channel, smoke darkens the background toward
  the smoke's color, and leaves the channel alone if the background is already darker.
- **Does heat count as density?** The rule above is taken to compare two densities at the same place
  and the same heat. Heat glows, so a hotter pixel may be lighter.

## Rules that must always hold
1. A frame is called converged only if the divergence of every fluid cell is below my tolerance.
   Any other frame is marked as failed, and the report gives the true worst divergence.
2. However wild the velocity is, a back-traced sample reads cells from 0 to size minus 1 on each axis.
3. Density is never negative.
4. Every channel of a frame is a byte, and more smoke never makes any channel lighter.
5. Neither air nor smoke gets into or through an obstacle.
6. The same scene always gives the same frames.
