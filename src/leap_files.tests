// Leaps' files that several modules' tests share, and ways to vary them.
import ./leap
import ./routine { Routine }
import ./verdict { Request }

// Returns a good file's routine, at its own spin, and its request.
pub fn read_leap(file: Str) -> (Routine, Request) {
  wanted = leap.parse(file) catch e { panic("{e.message}") }
  (wanted.spins[0], wanted.request)
}

// A file to edit and to damage. It writes out the optional fields, apart from those of frames, the
// leeway and overshoots. Tests of refusals name its lines and columns.
pub const knife_file = """
  \{
    "title": "Knife",
    "limbs": [
      \{"name": "handle", "length": 1, "mass": 6, "widths": [0.1, 0.1], "color": "#123", "layer": 1},
      \{"name": "blade", "parent": "handle", "along": 1, "rest": 0, "length": 1, "mass": 6, "limits": [0, 170]}
    ],
    "poses": \{"open": \{}, "shut": \{"blade": 170}},
    "takeoff": \{"pose": "open", "height": 10, "forward": 1, "up": 4, "angle": 5, "spin": 180, "board": true},
    "changes": [\{"pose": "shut", "seconds": 0.2}, \{"pose": "open"}],
    "landing": \{"half_turns": 3, "angle": 180, "tolerance": 2, "surface": "water"}
  }
  """

// The README's pocket knife. Each text is the JSON that's inside the field of that name.
pub data Knife {
  title: Text = "A pocket knife",
  limits: Text = "0, 170",
  poses: Text = `"open": {}, "shut": {"blade": 170}`,
  takeoff: Text = `"height": 10, "forward": 1, "up": 4, "spin": 180`,
  changes: Text = `{"pose": "shut"}, {"pose": "open"}`,
  landing: Text = `"half_turns": 3, "angle": 180`,
}

pub fn Knife.file(self) -> Text {
  """
    \{
      "title": "{@title}",
      "limbs": [
        \{"name": "handle", "length": 1, "mass": 6},
        \{"name": "blade", "parent": "handle", "length": 1, "mass": 6, "limits": [{@limits}]}
      ],
      "poses": \{{@poses}},
      "takeoff": \{"pose": "open", {@takeoff}},
      "changes": [{@changes}],
      "landing": \{{@landing}}
    }
    """
}

pub const fox_file: Str = embed "../examples/fox.json"
pub const diver_file: Str = embed "../examples/diver.json"

// The example's diver, asked for a reverse 1½.
pub fn reverse_dive_file(forward: F64) -> Text {
  diver_file
    .replace(`"forward": 1.1`, "\"forward\": {forward}")
    .replace(`"angle": 15, "spin": 185`, `"angle": -5, "spin": -190`)
    .replace(`"angle": 172`, `"angle": -172`)
}

// Adds a frame rate to a leap's file.
pub fn at_rate(file: Str, rate: Int) -> Text {
  file.replace(`"limbs"`, "\"frame_rate\": {rate}, \"limbs\"")
}

pub const stick_file = """
  \{
    "title": "A stick",
    "limbs": [\{"name": "stick", "length": 2, "mass": 1}],
    "poses": \{"straight": \{}},
    "takeoff": \{"pose": "straight", "height": 3, "forward": 0.8, "up": 4, "spin": 130},
    "landing": \{"half_turns": 1, "angle": 180, "tolerance": 30}
  }
  """

// An untitled leap of the same stick, with these fields in its takeoff. It's to land upright or
// headfirst.
pub fn stick(takeoff: Str, half_turns: Int) -> Text {
  """
    \{
      "limbs": [\{"name": "stick", "length": 2, "mass": 1}],
      "poses": \{"straight": \{}},
      "takeoff": \{"pose": "straight", {takeoff}},
      "landing": \{"half_turns": {half_turns}, "angle": {half_turns % 2 * 180}, "tolerance": 30}
    }
    """
}

// Adds fields to the takeoff in a leap's file.
pub fn with_takeoff(file: Str, fields: Str) -> Text {
  file.replace(`"takeoff": {`, "\"takeoff\": \{{fields}, ")
}

// The example's diver on frames, who tucks and opens by turns, in changes of these lengths.
pub fn alternating_dive(rate: Int, height: Int, spin: Int, seconds: [F64]) -> Text {
  changes = List.filled_by(
    seconds.size,
    i => "\{\"pose\": \"{["tuck", "entry"][i % 2]}\", \"seconds\": {seconds[i]}}",
  )
  at_rate(diver_file, rate)
    .replace(`"height": 3`, "\"height\": {height}")
    .replace(`"spin": 185`, "\"spin\": {spin}")
    .replace(
      `{"pose": "tuck", "seconds": 0.25}, {"pose": "entry", "seconds": 0.3}`,
      changes.join(", "),
    )
}

// The diver at a frame rate, with more fields in her takeoff, and a hold for her entry.
pub fn held_dive(file: Str, rate: Int, takeoff: Str, entry_hold: Int) -> Text {
  with_takeoff(at_rate(file, rate), takeoff)
    .replace(`"seconds": 0.3`, "\"seconds\": 0.3, \"hold\": {entry_hold}")
}
