// Leaps that hit the board, or clear it.
import server/scenarios
import ../leap_files { knife_file, stick }
import ../main { expect_refusal, expect_report }

test "a stick that comes straight back down hits the board" with scenarios {
  source = stick(`"height": 3, "up": 2, "spin": 0`, 0)
  expect_report(source, 1, """
    Leap
    MISS: 0 of 0 half turns, landing error 0.00° (tolerance 30°)
    This is the closest attempt, and it hits the board.

      0.000 s  hold straight, spinning at 0°/s
      0.408 s  hit the board, having turned 0.00°
    """)
}

test "a stick's side can strike the end of the board" with scenarios {
  source = stick(`"height": 3, "forward": 0.5, "up": 4, "spin": 120`, 1)
  expect_report(source, 1, """
    Leap
    MISS: 1 of 1 half turn, landing error -50.76° (tolerance 30°)
    This is the closest attempt, and it hits the board.

      0.000 s  hold straight, spinning at 120°/s
      1.077 s  hit the board, having turned 129.24°
    """)
}

test "a leap to the left has its board on the right" with scenarios {
  source = stick(`"height": 3, "forward": -0.8, "up": 4, "angle": 5, "spin": 132`, 1)
  expect_report(source, 1, """
    Leap
    MISS: 1 of 1 half turn, landing error -54.90° (tolerance 30°)
    This is the closest attempt, and it hits the board.

      0.000 s  hold straight, spinning at 132°/s
      0.910 s  hit the board, having turned 120.10°
    """)
}

test "a stick's tip can come up under the board" with scenarios {
  source = stick(`"height": 5, "forward": 0.8, "up": 2, "spin": 560`, 3)
  expect_report(source, 1, """
    Leap
    MISS: 3 of 3 half turns, landing error -62.71° (tolerance 30°)
    This is the closest attempt, and it hits the board.

      0.000 s  hold straight, spinning at 560°/s
      0.852 s  hit the board, having turned 477.29°
    """)
}

test "a stick that clears the board by 5 cm is accepted" with scenarios {
  source = stick(`"height": 3, "forward": 0.8, "up": 4, "spin": 130`, 1)
  expect_report(source, 0, """
    Leap
    ACCEPTED: 1 of 1 half turn, landing error -12.01° (tolerance 30°)
    The requested landing angle is 180°.

      0.000 s  hold straight, spinning at 130°/s
      1.292 s  land, having turned 167.99°
    """)
}

test "with no board, there's nothing to hit" with scenarios {
  source = stick(`"height": 3, "forward": 0.5, "up": 4, "spin": 120, "board": false`, 1)
  expect_report(source, 0, """
    Leap
    ACCEPTED: 1 of 1 half turn, landing error -24.04° (tolerance 30°)
    The requested landing angle is 180°.

      0.000 s  hold straight, spinning at 120°/s
      1.300 s  land, having turned 155.96°
    """)
}

test "a board that's neither true nor false is refused" with scenarios {
  expect_refusal(knife_file.replace(`"board": true`, `"board": "no"`), "board")
}
