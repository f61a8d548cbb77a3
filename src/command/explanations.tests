// How the command explains a miss.
import server/scenarios { run_command }
import ../leap_files { Knife, at_rate, diver_file, held_dive, knife_file, stick }
import ../main { expect_report, with_leap }

const example_takeoff = `"height": 3, "forward": 1.1, "up": 4.8, "angle": 15, "spin": 185`

test "a toe that presses into the ground at takeoff is explained as that" with scenarios {
  source = at_rate(diver_file, 24)
    .replace(example_takeoff, `"height": 0, "forward": 1.1, "up": 4.1, "angle": -29, "spin": 400`)
    .replace(`"half_turns": 3, "angle": 172`, `"half_turns": 2, "angle": 339`)
  expect_report(source, 1, """
    Forward 1½ somersaults, tucked
    MISS: 0 of 2 half turns, landing error -368.00° (tolerance 3°)
    This is the closest attempt, and it presses into the surface at takeoff. Try more upward speed.

      0.000 s  frame 1: hold reach, spinning at 400°/s
      0.000 s  frame 1.00: land, having turned 0.00°
    """)
}

test "a toe that presses into the board at takeoff is explained as that" with scenarios {
  source = at_rate(diver_file, 24)
    .replace(example_takeoff, `"height": 10, "forward": 1.1, "up": 0.2, "angle": 15, "spin": 185`)
  expect_report(source, 1, """
    Forward 1½ somersaults, tucked
    MISS: 0 of 3 half turns, landing error -517.00° (tolerance 3°)
    This is the closest attempt, and it presses into the board at takeoff. Try more upward speed.

      0.000 s  frame 1: hold reach, spinning at 185°/s
      0.000 s  frame 1.00: hit the board, having turned 0.00°
    """)
}

test "a leap that's accepted at takeoff needs no more speed" with scenarios {
  source = stick(`"up": 0, "spin": 0`, 0)
  expect_report(source, 0, """
    Leap
    ACCEPTED: 0 of 0 half turns, landing error 0.00° (tolerance 30°)
    The requested landing angle is 0°.

      0.000 s  hold straight, spinning at 0°/s
      0.000 s  land, having turned 0.00°
    """)
}

test "a leap that lands before its last pose says how long its changes need" with scenarios {
  source = Knife {
    title: "A slow knife",
    limits: "-170, 0",
    poses: `"open": {}, "shut": {"blade": -170}`,
    takeoff: `"height": 10, "forward": 2, "up": 4, "spin": 180`,
    changes: `{"pose": "shut", "seconds": 2}, {"pose": "open", "seconds": 0.5}`,
    landing: `"half_turns": 1, "angle": 180`,
  }.file()

  expect_report(source, 1, """
    A slow knife
    MISS: 2 of 1 half turn, landing error +161.33° (tolerance 5°)
    This is the closest attempt, and it lands before it has reached its last pose. The changes need 2.500 s.

      0.000 s  hold open, spinning at 180°/s
      1.896 s  land, having turned 341.33°
    """)
}

test "the time that the changes need is that of their whole frames" with scenarios {
  with_leap(at_rate(knife_file.replace(`"seconds": 0.2`, `"seconds": 2.04`), 10), () => {
    expect run_command("leap.json out").stdout.contains("last pose. The changes need 2.300 s.")
  })
}

test "a leap that can't be held for long enough says what its changes and holds need"
    with scenarios {
  knife = Knife {
    title: "A knife",
    takeoff: `"height": 9, "forward": 2, "up": 4, "spin": 180, "hold": 2`,
    changes: `{"pose": "shut", "seconds": 0.125, "hold": 6}, {"pose": "open", "seconds": 0.01, "hold": 18}`,
  }

  expect_report(at_rate(knife.file(), 12), 1, """
    A knife
    MISS: 3 of 3 half turns, landing error +15.61° (tolerance 5°)
    This is the closest attempt, and it lands before it has reached and held its last pose. The changes and holds need 2.417 s.

      0.000 s  frame 1: hold open, spinning at 180°/s
      1.167 s  frame 15: change to shut
      1.333 s  frame 17: hold shut, spinning at 704°/s
      1.859 s  frame 23.30: land, having turned 555.61°
    """)
}

// The diver has no spin, so her changes alone turn her back by 8.08°.
fn spinless_dive(angle: Int) -> Text {
  held_dive(diver_file, 24, `"hold": 7`, 6)
    .replace(`"spin": 185`, `"spin": 0`)
    .replace(`"seconds": 0.25`, `"seconds": 0.25, "hold": 7`)
    .replace(`"half_turns": 3, "angle": 172`, "\"half_turns\": 0, \"angle\": {angle}")
}

test "a turn backward is too far only if it's larger than the one requested" with scenarios {
  (angle, error, fault) =
    each((0, "+6.92", "doesn't turn far enough"), (12, "-5.08", "turns too far"))
  expect_report(spinless_dive(angle), 1, """
    Forward 1½ somersaults, tucked
    MISS: 0 of 0 half turns, landing error {error}° (tolerance 3°)
    This is the closest attempt, and it {fault}.

      0.000 s  frame 1: hold reach, spinning at 0°/s
      0.292 s  frame 8: change to tuck
      0.542 s  frame 14: hold tuck, spinning at 0°/s
      0.833 s  frame 21: change to entry
      1.125 s  frame 28: hold entry, spinning at 0°/s
      1.406 s  frame 34.74: land, having turned -8.08°
    """)
}

test "no turn at all isn't far enough, if she asked to turn back" with scenarios {
  source = stick(`"up": 4, "forward": 1, "angle": 45, "spin": 0`, 0)
  expect_report(source, 1, """
    Leap
    MISS: 0 of 0 half turns, landing error +45.00° (tolerance 30°)
    This is the closest attempt, and it doesn't turn far enough.

      0.000 s  hold straight, spinning at 0°/s
      0.815 s  land, having turned 0.00°
    """)
}

test "a turn the opposite way from the one requested is worded by its error's sign" with scenarios {
  source = stick(`"forward": 1, "up": 4, "angle": 15, "spin": 6`, 0)
    .replace(`"limbs"`, `"title": "It leans on, when it should stand up", "limbs"`)
    .replace(`, "tolerance": 30`, "")
  expect_report(source, 1, """
    It leans on, when it should stand up
    MISS: 0 of 0 half turns, landing error +19.93° (tolerance 5°)
    This is the closest attempt, and it turns too far.

      0.000 s  hold straight, spinning at 6°/s
      0.822 s  land, having turned 4.93°
    """)
}
