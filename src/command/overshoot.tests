// Changes that swing past their pose.
import server/scenarios { run_command }
import ../leap_files { Knife, at_rate, diver_file, held_dive, with_takeoff }
import ../main { expect_refusal, expect_report, saved_sheet, with_leap }

// A knife whose blade has room to swing past both of its poses.
const springy_knife = Knife {
  limits: "-70, 175",
  poses: `"open": {}, "shut": {"blade": 120}`,
  takeoff: `"height": 5, "forward": 1, "up": 4, "spin": 180, "board": false`,
  landing: `"half_turns": 3, "angle": 145, "tolerance": 3`,
}

// The knife shuts and opens again, in half a second each, at 8 frames a second.
fn snapping_knife(overshoot: Str) -> Text {
  changes = ["shut", "open"].map(
    pose => "\{\"pose\": \"{pose}\", \"seconds\": 0.5, \"overshoot\": {overshoot}}"
  )
  at_rate(Knife { ..springy_knife, changes: changes.join(", ") }.file(), 8)
}

// The knife makes these changes, and is asked for more half turns than it can make.
fn greedy_knife(changes: Str, half_turns: Int) -> Knife {
  landing = "\"half_turns\": {half_turns}, \"angle\": {half_turns % 2 * 180}, \"tolerance\": 3"
  Knife { ..springy_knife, changes, landing }
}

test "an overshoot is part of the leap that's judged, and is reported as one change"
    with scenarios {
  expect_report(snapping_knife("25"), 0, """
    A pocket knife
    ACCEPTED: 3 of 3 half turns, landing error +1.10° (tolerance 3°)
    The requested landing angle is 145°.

      0.000 s  frame 1: hold open, spinning at 180°/s
      0.000 s  frame 1: change to shut
      0.500 s  frame 5: hold shut, spinning at 411°/s
      1.000 s  frame 9: change to open
      1.500 s  frame 13: hold open, spinning at 180°/s
      1.512 s  frame 13.10: land, having turned 506.10°
    """)
}

test "the snapping knife misses with an overshoot of 0, and its changes take as long"
    with scenarios {
  expect_report(snapping_knife("0"), 1, """
    A pocket knife
    MISS: 3 of 3 half turns, landing error -32.92° (tolerance 3°)
    This is the closest attempt, and it doesn't turn far enough.

      0.000 s  frame 1: hold open, spinning at 180°/s
      0.000 s  frame 1: change to shut
      0.500 s  frame 5: hold shut, spinning at 411°/s
      1.000 s  frame 9: change to open
      1.500 s  frame 13: hold open, spinning at 180°/s
      1.554 s  frame 13.43: land, having turned 472.08°
    """)
}

test "the diver can snap past her tuck, with holds and a leeway" with scenarios {
  source = held_dive(diver_file, 24, `"spin_leeway": 20, "hold": 2`, 4)
    .replace(`"seconds": 0.25`, `"seconds": 0.25, "overshoot": 6`)
  expect_report(source, 0, """
    Forward 1½ somersaults, tucked
    ACCEPTED: 3 of 3 half turns, landing error -2.76° (tolerance 3°)
    The requested landing angle is 172°.
    The spin was made 1°/s faster.

      0.000 s  frame 1: hold reach, spinning at 186°/s
      0.458 s  frame 12: change to tuck
      0.708 s  frame 18: hold tuck, spinning at 777°/s
      0.917 s  frame 23: change to entry
      1.208 s  frame 30: hold entry, spinning at 179°/s
      1.417 s  frame 35.00: land, having turned 514.24°
    """)
}

test "an overshoot works without frames, and with a backward spin" with scenarios {
  source = greedy_knife(`{"pose": "shut", "seconds": 0.5, "overshoot": 40}`, 8)
    .file()
    .replace(`"spin": 180`, `"spin": -180`)
  expect_report(source, 1, """
    A pocket knife
    MISS: 4 of 8 half turns, landing error -745.24° (tolerance 3°)
    This is the closest attempt, and it doesn't turn far enough.

      0.000 s  hold open, spinning at 180°/s
      0.000 s  change to shut
      0.500 s  hold shut, spinning at 411°/s
      1.545 s  land, having turned 694.76°
    """)
}

test "a figure that lands while it's settling hasn't reached its pose" with scenarios {
  knife = greedy_knife(`{"pose": "shut", "seconds": 1.75, "overshoot": 40}`, 6)
  expect_report(at_rate(knife.file(), 8), 1, """
    A pocket knife
    MISS: 3 of 6 half turns, landing error -527.73° (tolerance 3°)
    This is the closest attempt, and it lands before it has reached its last pose. The changes need 1.750 s.

      0.000 s  frame 1: hold open, spinning at 180°/s
      0.000 s  frame 1: change to shut
      1.545 s  frame 13.36: land, having turned 552.27°
    """)
}

test "an overshoot may turn back between frames, and the hold begins once it has settled"
    with scenarios {
  changes = `{"pose": "shut", "seconds": 0.1, "overshoot": 10, "hold": 2},`
    + `{"pose": "open", "seconds": 0.25, "overshoot": 50, "hold": 2}`
  expect_report(with_takeoff(at_rate(greedy_knife(changes, 5).file(), 8), `"hold": 1`), 1, """
    A pocket knife
    MISS: 3 of 5 half turns, landing error -418.09° (tolerance 3°)
    This is the closest attempt, and it doesn't turn far enough.

      0.000 s  frame 1: hold open, spinning at 180°/s
      0.125 s  frame 2: change to shut
      0.250 s  frame 3: hold shut, spinning at 411°/s
      1.000 s  frame 9: change to open
      1.250 s  frame 11: hold open, spinning at 180°/s
      1.540 s  frame 13.32: land, having turned 481.91°
    """)
}

test "an overshoot that a limit cuts short is judged as it's cut" with scenarios {
  changes = `{"pose": "shut", "seconds": 0.5, "overshoot": 25},`
    + `{"pose": "open", "seconds": 0.25, "overshoot": 25}`
  knife = Knife {
    ..greedy_knife(changes, 5),
    title: "A blade that stops at its limits",
    limits: "0, 135",
  }

  expect_report(at_rate(knife.file(), 8), 1, """
    A blade that stops at its limits
    MISS: 3 of 5 half turns, landing error -394.91° (tolerance 3°)
    This is the closest attempt, and it doesn't turn far enough.

      0.000 s  frame 1: hold open, spinning at 180°/s
      0.125 s  frame 2: change to shut
      0.625 s  frame 6: hold shut, spinning at 411°/s
      1.250 s  frame 11: change to open
      1.500 s  frame 13: hold open, spinning at 180°/s
      1.513 s  frame 13.11: land, having turned 505.09°
    """)
}

test "an overshoot that's too large, or isn't whole, is refused" with scenarios {
  expect_refusal(snapping_knife(each("51", "12.5")), "overshoot")
}

test "the sheet shows an overshoot" with scenarios {
  with_leap(snapping_knife("25"), () => {
    expect run_command("leap.json out").exit_code == 0
    expect saved_sheet().lines()[4] == "4,0.375,-0.0873,6.6161,44.35,150.00,ACCEPTED"
  })
}

test "the sheet shows a joint turning back at its limit, if that cuts its overshoot short"
    with scenarios {
  with_leap(snapping_knife("25").replace("[-70, 175]", "[0, 135]"), () => {
    _ = run_command("leap.json out")
    bends = saved_sheet().lines()[1..].filter_map(row => row.split(',').get(5)?.to_float())
    expect bends.max() == 135.0 and bends.min() == 0.0 and bends.has(120.0)
  })
}
