{
  "width": 256,
  "height": 144,
  "scale": 3,
  "frames": 240,
  "seed": 3,
  "sources": [
    {"x": 72, "y": 84, "radius": 6, "density": 1.8, "heat": 0.5, "velocity": [0, -40]},
    {"x": 0, "y": 50, "radius": 40, "density": 0, "heat": 0, "velocity": [20, 0]},
    {"x": 175, "y": 134, "radius": 12, "density": 2, "heat": 1.3, "first_frame": 96, "last_frame": 120}
  ],
  "obstacles": [
    {
      "x": 20, "y": 88, "width": 72, "height": 56,
      "mask": [
        "........##..##....",
        ".......####.##....",
        "......########....",
        ".....#########....",
        "....##########....",
        "...############...",
        "..##############..",
        ".################.",
        "##################",
        "..##############..",
        "..##..######..##..",
        "..##..##..##..##..",
        "..######..######..",
        "..######..######.."
      ]
    }
  ],
  "air": {"swirl": 7, "weight": 1},
  "look": {"smoke": "#2a2430", "top": "#7f8fc4", "bottom": "#ffcf9e", "obstacle": "#3a2c36"}
}
