#!/bin/sh
# Runs the built program, $PROGRAM, on a full HD grid and on the longest sides that it allows.
set -eu

# Takes a width, a height and a number of frames, and may take keys for the source and the obstacle,
# and a spread. The exit code says that every frame converged.
run() {
  rm -rf frames
  "$PROGRAM" - frames > report.tsv <<END
{"width": $1, "height": $2, "frames": $3, "air": {"spread": ${6-0}},
 "sources": [{"x": $(($1 / 2)), "y": $(($2 / 2)), "radius": 90, "velocity": [300, -900],
              "keys": [${4-}]}],
 "obstacles": [{"x": 700, "y": 300, "width": 600, "height": 60, "mask": ["##.##", "#...#"],
                "keys": [${5-}]}]}
END
  test "$(grep -c converged report.tsv)" = "$3"
  test "$(tail -n +4 "frames/frame_000$3.ppm" | wc -c)" = $(($1 * $2 * 3))
}

run 1920 1080 2
run 65535 2 2
run 2 65535 2
run 1920 1080 2 '{"frame": 2, "x": 0, "y": 0}' '{"frame": 3, "x": -1000, "y": 1500}'
run 65535 2 2 '{"frame": 2, "x": 65535}' '{"frame": 2, "x": 60000, "y": -59}'
run 1920 1080 2 '' '' 12
run 65535 2 2 '' '' 12
run 2 65535 2 '' '' 12
