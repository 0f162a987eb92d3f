#!/bin/sh
# Runs the built program, $PROGRAM, twice on each of several scenes. It starts in an empty folder.
set -eu

cat > scene.json <<'END'
{"width": 48, "height": 64, "frames": 30, "scale": 2, "seed": 5,
 "sources": [{"x": 24, "y": 56, "radius": 5}]}
END

"$PROGRAM" scene.json first > first.tsv
test "$(grep -c converged first.tsv)" = 30
test "$(ls first | wc -l)" = 30
test "$(head -n 2 first/frame_0030.ppm | tr '\n' ' ')" = "P6 96 128 "
test "$(wc -c < first/frame_0030.ppm)" = $((14 + 96 * 128 * 3))
if cmp -s first/frame_0029.ppm first/frame_0030.ppm; then
  echo "the smoke isn't moving"
  exit 1
fi

# The same scene gives the same bytes, however the threads are scheduled.
"$PROGRAM" - second < scene.json > second.tsv
cmp first.tsv second.tsv
diff -r first second

# Nor does the number of cores matter, on a grid that's large enough to be shared among them.
cat > large.json <<'END'
{"width": 300, "height": 200, "frames": 8, "scale": 2,
 "sources": [{"x": 150, "y": 150, "radius": 40, "velocity": [50, -300]}],
 "obstacles": [{"x": 120, "y": 60, "width": 60, "height": 30, "mask": ["###", "#.#", "###"]}]}
END

sed 's/"scale": 2/"scale": 2, "air": {"spread": 12}/' large.json > spreading.json
for scene in large.json spreading.json; do
  STET_CORES=1 "$PROGRAM" "$scene" one_core > one_core.tsv
  "$PROGRAM" "$scene" all_cores > all_cores.tsv
  cmp one_core.tsv all_cores.tsv
  diff -r one_core all_cores
done

# A shorter take counts what's left, whatever else is in the folder.
touch "first/$(printf 'frame_\377.ppm')"
ln -s nowhere first/frame_0031.ppm
sed 's/"frames": 30/"frames": 2/' scene.json > short.json
"$PROGRAM" short.json first > short.tsv 2> warning
test "$(cat warning)" = \
  "smoke: warning: frames left from another take: 29, starting with frame_0003.ppm"
cmp first/frame_0030.ppm second/frame_0030.ppm

# It writes through no link, hard or symbolic.
echo mine > first/notes.txt
ln -f first/notes.txt first/frame_0001.ppm
ln -sf notes.txt first/frame_0002.ppm
"$PROGRAM" short.json first > short.tsv 2> error && code=0 || code=$?
test "$code" = 3
test "$(cat first/notes.txt)" = mine

# A scene is refused if it's a link in the output folder that leads out of it, unless it's piped in.
mkdir linked
ln -s ../short.json linked/scene.json
"$PROGRAM" linked/scene.json linked > linked.tsv 2> error && code=0 || code=$?
test "$code" = 2
"$PROGRAM" - linked < linked/scene.json > linked.tsv
cmp linked/frame_0002.ppm second/frame_0002.ppm
