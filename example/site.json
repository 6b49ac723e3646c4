{
  "buildings": [
    {"name": "Living quarters", "corners": [[36, 48], [60, 57]], "height": 4.5},
    {"name": "Workshop", "corners": [[40, 20], [56, 30]], "height": 5},
    {"name": "Fuel tank", "corners": [[14, 14], [22, 18]], "height": 2.5}
  ],
  "places": [
    {"name": "Main door", "corners": [[50, 45], [53, 48]]},
    {"name": "Fire exit", "corners": [[54, 57], [56, 60]]},
    {"name": "Workshop door", "corners": [[47, 30], [53, 34]]},
    {"name": "Fuel valve", "corners": [[18, 12], [20, 14]], "max_depth": 0.3}
  ],
  "routes": [
    {"name": "Skiway road", "points": [[50, 34], [50, 39], [84, 39], [110, 30]], "width": 4, "max_depth": 0.6},
    {"name": "Fuel road", "points": [[50, 39], [30, 39], [27, 10]], "width": 4}
  ],
  "dumps": [
    {"name": "Snow dump", "corners": [[2, 32], [16, 48]]}
  ],
  "containers": [
    {"name": "Spares"},
    {"name": "Food"},
    {"name": "Waste"},
    {"name": "Science", "length": 12.192},
    {"name": "Gas", "length": 2.991}
  ],
  "parking": [
    {"name": "Within the crane's reach", "corners": [[20, 6], [80, 68]]}
  ]
}
