{
  "rate": 250,
  "cylinders": 40,
  "spacing": 2,
  "sides": 2,
  "sectors": 9,
  "sector_size": 512,
  "interleave": 2,
  "damage": [
    {"fault": "bad_data", "cylinders": [0, 1], "side": 0, "percent": 40},
    {"fault": "bad_data", "cylinders": [11, 11], "sectors": [3, 6], "unless_moving": "outward"},
    {"fault": "erased", "cylinders": [20, 22], "side": 1, "sectors": [7, 7]},
    {"fault": "no_data_mark", "cylinders": [30, 30], "side": 0, "sectors": [2, 2]},
    {"fault": "wrong_cylinder", "cylinders": [39, 39], "side": 1, "sectors": [9, 9]}
  ]
}
