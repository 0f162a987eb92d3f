{
  "width": 192,
  "height": 144,
  "scale": 3,
  "frames": 200,
  "seed": 2,
  "sources": [
    {"x": 132, "y": 130, "radius": 9, "density": 1.5, "heat": 1, "last_frame": 150,
     "keys": [{"frame": 90, "density": 1.5, "heat": 1}, {"frame": 150, "density": 0, "heat": 0}]},
    {"x": 4, "y": 132, "radius": 2.5, "density": 1.2, "heat": 1.5, "turbulence": 0.3, "last_frame": 110,
     "keys": [
       {"frame": 7, "y": 92},
       {"frame": 13, "y": 68},
       {"frame": 19, "y": 60},
       {"frame": 25, "y": 68},
       {"frame": 31, "y": 96},
       {"frame": 37, "x": 76, "y": 141, "radius": 2.5, "density": 1.2, "heat": 1.5},
       {"frame": 110, "radius": 5, "density": 0, "heat": 0}
     ]}
  ],
  "obstacles": [
    {
      "x": 110, "y": 96, "width": 44, "height": 48,
      "mask": [
        "..#.....#..",
        "..#.....#..",
        "###.....###",
        "#.........#",
        "#.........#",
        "#.........#",
        "#.........#",
        "#.........#",
        "#.........#",
        "#.........#",
        "#.........#",
        "###########"
      ]
    },
    {
      "x": 114, "y": 88, "width": 36, "height": 8,
      "mask": [
        "....#....",
        "#########"
      ],
      "keys": [{"frame": 72, "y": 88}, {"frame": 88, "x": 114}, {"frame": 104, "y": 62}, {"frame": 128, "x": 156}]
    }
  ],
  "air": {"swirl": 5, "weight": 1}
}
