// Leaps that are timed in frames.
import server/scenarios { run_command }
import ../leap_files { alternating_dive, at_rate, diver_file, stick_file, with_takeoff }
import ../main { expect_refusal, expect_report, pictures, with_leap }

test "on frames, the report gives them, and the flight can end between two" with scenarios {
  expect_report(at_rate(stick_file, 4), 0, """
    A stick
    ACCEPTED: 1 of 1 half turn, landing error -12.01° (tolerance 30°)
    The requested landing angle is 180°.

      0.000 s  frame 1: hold straight, spinning at 130°/s
      1.292 s  frame 6.17: land, having turned 167.99°
    """)
}

test "at 24 frames a second, no timing lands the example diver" with scenarios {
  expect_report(at_rate(diver_file, 24), 1, """
    Forward 1½ somersaults, tucked
    MISS: 3 of 3 half turns, landing error +7.17° (tolerance 3°)
    This is the closest attempt, and it turns too far.

      0.000 s  frame 1: hold reach, spinning at 185°/s
      0.000 s  frame 1: change to tuck
      0.250 s  frame 7: hold tuck, spinning at 773°/s
      0.542 s  frame 14: change to entry
      0.833 s  frame 21: hold entry, spinning at 178°/s
      1.415 s  frame 34.95: land, having turned 524.17°
    """)
}

test "on frames, both timelines give them in place of seconds" with scenarios {
  with_leap(at_rate(diver_file, 24), () => {
    _ = run_command("leap.json out")
    for svg in pictures() {
      expect ["1", "7", "14", "21", "34.95"].all(frame => svg.contains(">frame {frame}</text>"))
      expect not svg.contains(" s</text>")
    }
  })
}

test "a hold with no frames to count it in is refused" with scenarios {
  expect_refusal(with_takeoff(stick_file, `"hold": 2`), "frame_rate")
}

// Expects a dive to be accepted at its own spin, though it has a leeway.
fn expect_landed(dive: Str, half_turns: Int, angle: Int, tolerance: Int) {
  source = with_takeoff(dive, `"spin_leeway": 5`).replace(
    `"half_turns": 3, "angle": 172, "tolerance": 3`,
    "\"half_turns\": {half_turns}, \"angle\": {angle}, \"tolerance\": {tolerance}",
  )
  with_leap(source, () => {
    result = run_command("leap.json out")
    expect result.exit_code == 0 and not result.stdout.contains("The spin was made")
    expect result.stdout.contains("ACCEPTED: {half_turns} of {half_turns} half turns")
  })
}

test "a dive of four or six changes on frames is landed without its leeway" with scenarios {
  set_time_limit(120s)
  match each(48, 60, 50, 24) {
    48 => expect_landed(alternating_dive(48, 10, 345, [0.2, 0.25, 0.15, 0.15]), 7, 174, 1)
    60 => expect_landed(alternating_dive(60, 27, 290, [0.25, 0.25, 0.15, 0.2]), 7, 174, 5)
    50 => expect_landed(alternating_dive(50, 27, 390, [0.25, 0.25, 0.2, 0.15]), 8, 63, 1)
    else =>
      expect_landed(alternating_dive(24, 27, 315, [0.15, 0.2, 0.2, 0.2, 0.2, 0.15]), 10, 66, 1)
  }
}

test "a dive of four changes on frames may be landed with holds of no frames" with scenarios {
  source = alternating_dive(48, 10, 345, [0.2, 0.25, 0.15, 0.15])
    .replace("Forward 1½ somersaults, tucked", "Two tucks from 10 m")
    .replace(`3, "angle": 172, "tolerance": 3`, `7, "angle": 174, "tolerance": 1`)
  expect_report(source, 0, """
    Two tucks from 10 m
    ACCEPTED: 7 of 7 half turns, landing error -0.95° (tolerance 1°)
    The requested landing angle is 174°.

      0.000 s  frame 1: hold reach, spinning at 345°/s
      0.729 s  frame 36: change to tuck
      0.938 s  frame 46: hold tuck, spinning at 1442°/s
      0.938 s  frame 46: change to entry
      1.188 s  frame 58: hold entry, spinning at 333°/s
      1.188 s  frame 58: change to tuck
      1.333 s  frame 65: hold tuck, spinning at 1442°/s
      1.604 s  frame 78: change to entry
      1.750 s  frame 85: hold entry, spinning at 333°/s
      2.001 s  frame 97.04: land, having turned 1238.05°
    """)
}
