// Leaps whose spin may be changed.
import server/scenarios { run_command }
import ../leap_files { Knife, diver_file, held_dive, reverse_dive_file, stick }
import ../main { expect_refusal, expect_report, pictures, with_leap }

test "a little leeway lands the diver on frames, and she's told everywhere" with scenarios {
  source = held_dive(diver_file, 24, `"spin_leeway": 10, "hold": 5`, 3)
  expect_report(source, 0, """
    Forward 1½ somersaults, tucked
    ACCEPTED: 3 of 3 half turns, landing error +2.86° (tolerance 3°)
    The requested landing angle is 172°.
    The spin was made 2°/s slower.

      0.000 s  frame 1: hold reach, spinning at 183°/s
      0.208 s  frame 6: change to tuck
      0.458 s  frame 12: hold tuck, spinning at 765°/s
      0.750 s  frame 19: change to entry
      1.042 s  frame 26: hold entry, spinning at 176°/s
      1.415 s  frame 34.96: land, having turned 519.86°
    """)
}

test "both pictures say that the spin was changed, and only if it was" with scenarios {
  leeway = each(0, 10)
  with_leap(held_dive(diver_file, 24, "\"spin_leeway\": {leeway}, \"hold\": 5", 3), () => {
    _ = run_command("leap.json out")
    for svg in pictures() {
      expect svg.contains("The spin") == (leeway > 0)
      expect svg.contains(">The spin was made 2°/s slower.</text>") == (leeway > 0)
    }
  })
}

test "a backward spin is made slower by bringing it nearer to 0" with scenarios {
  file = reverse_dive_file(1.21).replace("Forward", "Reverse")
  expect_report(held_dive(file, 24, `"spin_leeway": 10, "hold": 4`, 3), 0, """
    Reverse 1½ somersaults, tucked
    ACCEPTED: 3 of 3 half turns, landing error +0.66° (tolerance 3°)
    The requested landing angle is -172°.
    The spin was made 1°/s slower.

      0.000 s  frame 1: hold reach, spinning at 189°/s
      0.458 s  frame 12: change to tuck
      0.708 s  frame 18: hold tuck, spinning at 790°/s
      0.958 s  frame 24: change to entry
      1.250 s  frame 31: hold entry, spinning at 182°/s
      1.404 s  frame 34.69: land, having turned 527.66°
    """)
}

test "a miss is the closest at any spin in the leeway" with scenarios {
  file = diver_file.replace("1½", "2½").replace(`"half_turns": 3`, `"half_turns": 5`)
  expect_report(held_dive(file, 25, `"spin_leeway": 5, "hold": 3`, 2), 1, """
    Forward 2½ somersaults, tucked
    MISS: 5 of 5 half turns, landing error -60.30° (tolerance 3°)
    This is the closest attempt, and it doesn't turn far enough.
    The spin was made 5°/s faster.

      0.000 s  frame 1: hold reach, spinning at 190°/s
      0.120 s  frame 4: change to tuck
      0.360 s  frame 10: hold tuck, spinning at 794°/s
      1.080 s  frame 28: change to entry
      1.400 s  frame 36: hold entry, spinning at 183°/s
      1.482 s  frame 38.05: land, having turned 816.70°
    """)
}

test "without frames, a leeway can give a stick the spin to clear the board" with scenarios {
  source = stick(`"height": 3, "forward": -0.7, "up": 4, "spin": -110, "spin_leeway": 20`, 1)
  expect_report(source, 0, """
    Leap
    ACCEPTED: 1 of 1 half turn, landing error -20.47° (tolerance 30°)
    The requested landing angle is 180°.
    The spin was made 13°/s faster.

      0.000 s  hold straight, spinning at 123°/s
      1.297 s  land, having turned 159.53°
    """)
}

test "a leeway that could stop a backward spin is refused" with scenarios {
  takeoff = `"height": 10, "forward": 1, "up": 4, "spin": -10, "spin_leeway": 10`
  expect_refusal(Knife { takeoff }.file(), "spin_leeway")
}
