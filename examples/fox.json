{
  "title": "A fox pounces on a mouse",
  "limbs": [
    {"name": "chest", "length": 0.18, "mass": 2.2, "widths": [0.13, 0.16], "color": "#d9692a"},
    {"name": "loins", "parent": "chest", "along": 0, "rest": 180, "limits": [-55, 25], "length": 0.19, "mass": 1.6, "widths": [0.13, 0.14], "color": "#d9692a"},
    {"name": "neck", "parent": "chest", "limits": [-45, 45], "length": 0.14, "mass": 0.4, "widths": [0.14, 0.1], "color": "#d9692a"},
    {"name": "head", "parent": "neck", "limits": [0, 80], "length": 0.13, "mass": 0.4, "widths": [0.11, 0.025], "color": "#d9692a", "layer": 1},
    {"name": "nose", "parent": "head", "length": 0.005, "mass": 0.005, "widths": [0.026, 0.024], "color": "#33231d", "layer": 2},
    {"name": "ear", "parent": "head", "along": 0, "rest": -105, "length": 0.115, "mass": 0.02, "widths": [0.08, 0.008], "color": "#5a3322"},
    {"name": "tail", "parent": "loins", "limits": [-50, 70], "length": 0.23, "mass": 0.2, "widths": [0.04, 0.11], "color": "#d9692a"},
    {"name": "brush", "parent": "tail", "limits": [-40, 40], "length": 0.14, "mass": 0.08, "widths": [0.105, 0.015], "color": "#ead9c2", "layer": -1},
    {"name": "thighs", "parent": "loins", "rest": -90, "limits": [-65, 75], "length": 0.14, "mass": 0.6, "widths": [0.12, 0.05], "color": "#c2571e", "layer": 2},
    {"name": "shanks", "parent": "thighs", "limits": [10, 130], "length": 0.12, "mass": 0.2, "widths": [0.048, 0.03], "color": "#c2571e", "layer": 2},
    {"name": "hind paws", "parent": "shanks", "limits": [-120, 0], "length": 0.11, "mass": 0.1, "widths": [0.028, 0.03], "color": "#33231d", "layer": 1},
    {"name": "shoulders", "parent": "chest", "rest": 90, "limits": [-75, 60], "length": 0.13, "mass": 0.3, "widths": [0.08, 0.042], "color": "#c2571e", "layer": 2},
    {"name": "forepaws", "parent": "shoulders", "limits": [-130, 0], "length": 0.18, "mass": 0.15, "widths": [0.036, 0.028], "color": "#33231d", "layer": 1}
  ],
  "poses": {
    "spring": {"loins": 8, "neck": -5, "head": 60, "tail": 55, "brush": 20, "thighs": 40, "shanks": 35, "hind paws": -25, "shoulders": 35, "forepaws": -70},
    "gather": {"loins": -50, "neck": 15, "head": 45, "tail": -15, "brush": -25, "thighs": -50, "shanks": 115, "hind paws": -100, "shoulders": 45, "forepaws": -120},
    "strike": {"loins": -5, "neck": -20, "head": 30, "tail": 25, "brush": 20, "thighs": 45, "shanks": 50, "hind paws": -30, "shoulders": -55, "forepaws": -20}
  },
  "takeoff": {"pose": "spring", "forward": 2.2, "up": 4.4, "angle": 35, "spin": 105},
  "changes": [{"pose": "gather", "seconds": 0.2}, {"pose": "strike", "seconds": 0.2}],
  "landing": {"half_turns": 1, "angle": 160, "tolerance": 4}
}
