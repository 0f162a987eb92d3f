{
  "width": 128,
  "height": 192,
  "scale": 3,
  "frames": 240,
  "sources": [{"x": 64, "y": 180, "radius": 10}]
}
