{
  "title": "Forward 1½ somersaults, tucked",
  "limbs": [
    {"name": "chest", "length": 0.24, "mass": 19, "widths": [0.18, 0.21], "color": "#1f4e8c"},
    {"name": "hips", "parent": "chest", "along": 0, "rest": 180, "limits": [-45, 20], "length": 0.2, "mass": 12, "widths": [0.18, 0.21], "color": "#1f4e8c", "layer": 2},
    {"name": "neck", "parent": "chest", "limits": [-30, 45], "length": 0.21, "mass": 1, "widths": [0.1, 0.08], "color": "#d99a6c", "layer": -1},
    {"name": "face", "parent": "neck", "rest": 125, "length": 0.05, "mass": 1.5, "widths": [0.17, 0.14], "color": "#d99a6c"},
    {"name": "cap", "parent": "neck", "rest": -30, "length": 0.04, "mass": 2.5, "widths": [0.13, 0.18], "color": "#e4572e"},
    {"name": "thighs", "parent": "hips", "limits": [-130, 20], "length": 0.42, "mass": 15, "widths": [0.18, 0.11], "color": "#d99a6c", "layer": 1},
    {"name": "shins", "parent": "thighs", "limits": [0, 150], "length": 0.41, "mass": 6, "widths": [0.11, 0.06], "color": "#d99a6c", "layer": 1},
    {"name": "feet", "parent": "shins", "rest": -90, "limits": [-20, 80], "length": 0.17, "mass": 1.6, "widths": [0.07, 0.03], "color": "#d99a6c", "layer": 1},
    {"name": "arms", "parent": "chest", "rest": 180, "limits": [-185, 50], "length": 0.3, "mass": 3.2, "widths": [0.1, 0.07], "color": "#c4835a", "layer": 3},
    {"name": "forearms", "parent": "arms", "limits": [-145, 0], "length": 0.36, "mass": 2.4, "widths": [0.07, 0.04], "color": "#c4835a", "layer": 3}
  ],
  "poses": {
    "reach": {"arms": -155, "forearms": -5, "hips": -8, "thighs": -12, "feet": 50},
    "tuck": {"hips": -40, "neck": 35, "thighs": -115, "shins": 140, "feet": 70, "arms": -25, "forearms": -45},
    "entry": {"arms": -180, "feet": 78}
  },
  "takeoff": {"pose": "reach", "height": 3, "forward": 1.1, "up": 4.8, "angle": 15, "spin": 185},
  "changes": [{"pose": "tuck", "seconds": 0.25}, {"pose": "entry", "seconds": 0.3}],
  "landing": {"half_turns": 3, "angle": 172, "tolerance": 3, "surface": "water"}
}
