#!/bin/sh
# Runs the built program, $PROGRAM, on the campfire, which should billow more roughly with more swirl.
set -eu

# Takes a swirl, and adds up how far each pixel's blue stands out from the four around it, in a frame
# from each second of the take.
roughness() {
  "$PROGRAM" - frames > report.tsv <<END
{"width": 128, "height": 192, "frames": 240, "air": {"swirl": $1},
 "sources": [{"x": 64, "y": 180, "radius": 10}]}
END
  for frame in $(seq -f %04g 24 24 240); do tail -n +4 "frames/frame_$frame.ppm"; done |
    od -An -v -tu1 -w3 |
    awk '{ blue[NR - 1] = $3 }
      END {
        for (at = 0; at < NR; at++) {
          x = at % 128; y = int(at / 128) % 192
          if (x == 0 || x == 127 || y == 0 || y == 191) continue
          step = 4 * blue[at] - blue[at - 1] - blue[at + 1] - blue[at - 128] - blue[at + 128]
          total += step < 0 ? -step : step
        }
        print total
      }'
  test "$(grep -c converged report.tsv)" = 240
}

silky=$(roughness 0)
usual=$(roughness 6)
stormy=$(roughness 12)
echo "roughness at a swirl of 0, 6 and 12: $silky, $usual and $stormy"
test "$usual" -gt $((silky * 11 / 10))
test "$stormy" -gt $((usual * 11 / 10))
