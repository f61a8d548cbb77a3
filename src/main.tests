// These tests run the real main on a simulated machine.
import server/scenarios { CommandResult, read_file, run_command, write_file }
import ./leap_files {
  Knife, alternating_dive, at_rate, diver_file, knife_file, stick, stick_file, with_takeoff,
}

fn with_leap(source: Str, scene: fn()) {
  scenarios.run(main, autostart: false, files: [("leap.json", source)], scene)
}

fn pictures() -> List<Text> {
  ["animation.svg", "strip.svg"].map(
    name => read_file("out/{name}") else panic("{name} wasn't saved")
  )
}

// Expects exactly this report, and its explanation in both pictures too.
fn expect_report(source: Str, exit_code: u8, report: Str) {
  with_leap(source, () => {
    expect run_command("leap.json out") == CommandResult { exit_code, stdout: "{report}\n" }
    for svg in pictures() {
      expect svg.replace("&#39;", "'").contains(">{report.lines()[2]}</text>")
    }
  })
}

// Expects the file to be refused, in a message that has this word.
fn expect_refusal(source: Str, word: Str) {
  with_leap(source, () => {
    result = run_command("leap.json out")
    expect result.exit_code == 2 and result.stdout == "" and result.stderr.contains(word)
  })
}

test "a leap that can be landed is accepted, with its timing" with scenarios {
  with_leap(knife_file, () => {
    expected = """
      Knife
      ACCEPTED: 3 of 3 half turns, landing error 0.00° (tolerance 2°)
      The requested landing angle is 180°.

        0.000 s  hold open, spinning at 180°/s
        0.613 s  change to shut
        0.813 s  hold shut, spinning at 704°/s
        1.026 s  change to open
        1.276 s  hold open, spinning at 180°/s
        1.889 s  land, having turned 535.00°

      """
    expect run_command("leap.json out") == CommandResult { stdout: expected }
    for svg in pictures() {
      expect svg.contains("ACCEPTED:")
        and svg.contains("landing error 0.00°")
        and not svg.contains("MISS")
    }
  })
}

test "a leap that can't be landed is a miss, and exits with 1" with scenarios {
  with_leap(knife_file.replace(`"half_turns": 3`, `"half_turns": 9`), () => {
    result = run_command("leap.json out")
    expect result.exit_code == 1 and not result.stdout.contains("ACCEPTED")
    expect result.stdout.contains("MISS: 7 of 9 half turns, landing error -416.44°")
    expect result.stdout.contains("This is the closest attempt, and it doesn't turn far enough.")
    for svg in pictures() {
      expect svg.contains("MISS:")
        and svg.contains("landing error -416.44°")
        and not svg.contains("ACCEPTED")
    }
  })
}

test "input that can't be used exits with 2" with scenarios {
  with_leap(knife_file.replace(`"pose": "shut"`, `"pose": "tuck"`), () => {
    expect run_command("leap.json out") == CommandResult {
      exit_code: 2,
      stderr: "somersault: leap.json: there's no pose named \"tuck\"\n",
    }

    expect run_command("x out")
      == CommandResult { exit_code: 2, stderr: "somersault: x: no such file or folder\n" }
    expect run_command("--help").stdout.contains("usage")
  })
}

test "a title can't add markup to a picture" with scenarios {
  with_leap(knife_file.replace("Knife", "<script>&"), () => {
    expect run_command("leap.json out").exit_code == 0
    for svg in pictures() {
      expect svg.contains("&lt;script&gt;&amp;") and not svg.contains("<script")
    }
  })
}

test "a folder that can't be made exits with 3, and the leap's file is never replaced"
    with scenarios {
  scenarios.run(main, autostart: false, files: [("strip.svg", knife_file)], () => {
    expect run_command("strip.svg strip.svg").exit_code == 3
    expect run_command("strip.svg .").exit_code == 2
    expect read_file("strip.svg") == knife_file
  })
}

test "--slow stretches the flight, and not the pauses around it" with scenarios {
  with_leap(knife_file, () => {
    expect run_command("leap.json out").exit_code == 0 and pictures()[0].contains("dur='3.38")
    expect run_command("leap.json out --slow 2").exit_code == 0
      and pictures()[0].contains("dur='5.27")
    expect run_command("leap.json out --slow 0").exit_code == 2
  })
}

test "a stick that comes straight back down hits the board" with scenarios {
  source = stick(`"height": 3, "up": 2, "spin": 0`, 0)
  expect_report(source, 1, """
    Leap
    MISS: 0 of 0 half turns, landing error 0.00° (tolerance 30°)
    This is the closest attempt, and it hits the board.

      0.000 s  hold straight, spinning at 0°/s
      0.408 s  hit the board, having turned 0.00°
    """)
}

test "a stick's side can strike the end of the board" with scenarios {
  source = stick(`"height": 3, "forward": 0.5, "up": 4, "spin": 120`, 1)
  expect_report(source, 1, """
    Leap
    MISS: 1 of 1 half turn, landing error -50.76° (tolerance 30°)
    This is the closest attempt, and it hits the board.

      0.000 s  hold straight, spinning at 120°/s
      1.077 s  hit the board, having turned 129.24°
    """)
}

test "a leap to the left has its board on the right" with scenarios {
  source = stick(`"height": 3, "forward": -0.8, "up": 4, "angle": 5, "spin": 132`, 1)
  expect_report(source, 1, """
    Leap
    MISS: 1 of 1 half turn, landing error -54.90° (tolerance 30°)
    This is the closest attempt, and it hits the board.

      0.000 s  hold straight, spinning at 132°/s
      0.910 s  hit the board, having turned 120.10°
    """)
}

test "a stick's tip can come up under the board" with scenarios {
  source = stick(`"height": 5, "forward": 0.8, "up": 2, "spin": 560`, 3)
  expect_report(source, 1, """
    Leap
    MISS: 3 of 3 half turns, landing error -62.71° (tolerance 30°)
    This is the closest attempt, and it hits the board.

      0.000 s  hold straight, spinning at 560°/s
      0.852 s  hit the board, having turned 477.29°
    """)
}

test "a stick that clears the board by 5 cm is accepted" with scenarios {
  source = stick(`"height": 3, "forward": 0.8, "up": 4, "spin": 130`, 1)
  expect_report(source, 0, """
    Leap
    ACCEPTED: 1 of 1 half turn, landing error -12.01° (tolerance 30°)
    The requested landing angle is 180°.

      0.000 s  hold straight, spinning at 130°/s
      1.292 s  land, having turned 167.99°
    """)
}

test "with no board, there's nothing to hit" with scenarios {
  source = stick(`"height": 3, "forward": 0.5, "up": 4, "spin": 120, "board": false`, 1)
  expect_report(source, 0, """
    Leap
    ACCEPTED: 1 of 1 half turn, landing error -24.04° (tolerance 30°)
    The requested landing angle is 180°.

      0.000 s  hold straight, spinning at 120°/s
      1.300 s  land, having turned 155.96°
    """)
}

test "a board that's neither true nor false is refused" with scenarios {
  expect_refusal(knife_file.replace(`"board": true`, `"board": "no"`), "board")
}

test "a leap that lands before its last pose says how long its changes need" with scenarios {
  source = Knife {
    title: "A slow knife",
    limits: "-170, 0",
    poses: `"open": {}, "shut": {"blade": -170}`,
    takeoff: `"height": 10, "forward": 2, "up": 4, "spin": 180`,
    changes: `{"pose": "shut", "seconds": 2}, {"pose": "open", "seconds": 0.5}`,
    landing: `"half_turns": 1, "angle": 180`,
  }.file()

  expect_report(source, 1, """
    A slow knife
    MISS: 2 of 1 half turn, landing error +161.33° (tolerance 5°)
    This is the closest attempt, and it lands before it has reached its last pose. The changes need 2.500 s.

      0.000 s  hold open, spinning at 180°/s
      1.896 s  land, having turned 341.33°
    """)
}

test "on frames, the report gives them, and the flight can end between two" with scenarios {
  expect_report(at_rate(stick_file, 4), 0, """
    A stick
    ACCEPTED: 1 of 1 half turn, landing error -12.01° (tolerance 30°)
    The requested landing angle is 180°.

      0.000 s  frame 1: hold straight, spinning at 130°/s
      1.292 s  frame 6.17: land, having turned 167.99°
    """)
}

test "at 24 frames a second, no timing lands the example diver" with scenarios {
  expect_report(at_rate(diver_file, 24), 1, """
    Forward 1½ somersaults, tucked
    MISS: 3 of 3 half turns, landing error +7.17° (tolerance 3°)
    This is the closest attempt, and it turns too far.

      0.000 s  frame 1: hold reach, spinning at 185°/s
      0.000 s  frame 1: change to tuck
      0.250 s  frame 7: hold tuck, spinning at 773°/s
      0.542 s  frame 14: change to entry
      0.833 s  frame 21: hold entry, spinning at 178°/s
      1.415 s  frame 34.95: land, having turned 524.17°
    """)
}

test "the time that the changes need is that of their whole frames" with scenarios {
  with_leap(at_rate(knife_file.replace(`"seconds": 0.2`, `"seconds": 2.04`), 10), () => {
    expect run_command("leap.json out").stdout.contains("last pose. The changes need 2.300 s.")
  })
}

test "on frames, both timelines give them in place of seconds" with scenarios {
  with_leap(at_rate(diver_file, 24), () => {
    _ = run_command("leap.json out")
    for svg in pictures() {
      expect ["1", "7", "14", "21", "34.95"].all(frame => svg.contains(">frame {frame}</text>"))
      expect not svg.contains(" s</text>")
    }
  })
}

test "a hold with no frames to count it in is refused" with scenarios {
  expect_refusal(with_takeoff(stick_file, `"hold": 2`), "frame_rate")
}

test "a leap that can't be held for long enough says what its changes and holds need"
    with scenarios {
  knife = Knife {
    title: "A knife",
    takeoff: `"height": 9, "forward": 2, "up": 4, "spin": 180, "hold": 2`,
    changes: `{"pose": "shut", "seconds": 0.125, "hold": 6}, {"pose": "open", "seconds": 0.01, "hold": 18}`,
  }

  expect_report(at_rate(knife.file(), 12), 1, """
    A knife
    MISS: 3 of 3 half turns, landing error +15.61° (tolerance 5°)
    This is the closest attempt, and it lands before it has reached and held its last pose. The changes and holds need 2.417 s.

      0.000 s  frame 1: hold open, spinning at 180°/s
      1.167 s  frame 15: change to shut
      1.333 s  frame 17: hold shut, spinning at 704°/s
      1.859 s  frame 23.30: land, having turned 555.61°
    """)
}

// The diver at a frame rate, with more fields in her takeoff, and a hold for her entry.
fn held_dive(file: Str, rate: Int, takeoff: Str, entry_hold: Int) -> Text {
  with_takeoff(at_rate(file, rate), takeoff)
    .replace(`"seconds": 0.3`, "\"seconds\": 0.3, \"hold\": {entry_hold}")
}

test "a little leeway lands the diver on frames, and she's told everywhere" with scenarios {
  source = held_dive(diver_file, 24, `"spin_leeway": 10, "hold": 5`, 3)
  expect_report(source, 0, """
    Forward 1½ somersaults, tucked
    ACCEPTED: 3 of 3 half turns, landing error +2.86° (tolerance 3°)
    The requested landing angle is 172°.
    The spin was made 2°/s slower.

      0.000 s  frame 1: hold reach, spinning at 183°/s
      0.208 s  frame 6: change to tuck
      0.458 s  frame 12: hold tuck, spinning at 765°/s
      0.750 s  frame 19: change to entry
      1.042 s  frame 26: hold entry, spinning at 176°/s
      1.415 s  frame 34.96: land, having turned 519.86°
    """)
}

test "both pictures say that the spin was changed, and only if it was" with scenarios {
  leeway = each(0, 10)
  with_leap(held_dive(diver_file, 24, "\"spin_leeway\": {leeway}, \"hold\": 5", 3), () => {
    _ = run_command("leap.json out")
    for svg in pictures() {
      expect svg.contains("The spin") == (leeway > 0)
      expect svg.contains(">The spin was made 2°/s slower.</text>") == (leeway > 0)
    }
  })
}

test "a backward spin is made slower by bringing it nearer to 0" with scenarios {
  file = leap_files.reverse_dive_file(1.21).replace("Forward", "Reverse")
  expect_report(held_dive(file, 24, `"spin_leeway": 10, "hold": 4`, 3), 0, """
    Reverse 1½ somersaults, tucked
    ACCEPTED: 3 of 3 half turns, landing error +0.66° (tolerance 3°)
    The requested landing angle is -172°.
    The spin was made 1°/s slower.

      0.000 s  frame 1: hold reach, spinning at 189°/s
      0.458 s  frame 12: change to tuck
      0.708 s  frame 18: hold tuck, spinning at 790°/s
      0.958 s  frame 24: change to entry
      1.250 s  frame 31: hold entry, spinning at 182°/s
      1.404 s  frame 34.69: land, having turned 527.66°
    """)
}

test "a miss is the closest at any spin in the leeway" with scenarios {
  file = diver_file.replace("1½", "2½").replace(`"half_turns": 3`, `"half_turns": 5`)
  expect_report(held_dive(file, 25, `"spin_leeway": 5, "hold": 3`, 2), 1, """
    Forward 2½ somersaults, tucked
    MISS: 5 of 5 half turns, landing error -60.30° (tolerance 3°)
    This is the closest attempt, and it doesn't turn far enough.
    The spin was made 5°/s faster.

      0.000 s  frame 1: hold reach, spinning at 190°/s
      0.120 s  frame 4: change to tuck
      0.360 s  frame 10: hold tuck, spinning at 794°/s
      1.080 s  frame 28: change to entry
      1.400 s  frame 36: hold entry, spinning at 183°/s
      1.482 s  frame 38.05: land, having turned 816.70°
    """)
}

test "without frames, a leeway can give a stick the spin to clear the board" with scenarios {
  source = stick(`"height": 3, "forward": -0.7, "up": 4, "spin": -110, "spin_leeway": 20`, 1)
  expect_report(source, 0, """
    Leap
    ACCEPTED: 1 of 1 half turn, landing error -20.47° (tolerance 30°)
    The requested landing angle is 180°.
    The spin was made 13°/s faster.

      0.000 s  hold straight, spinning at 123°/s
      1.297 s  land, having turned 159.53°
    """)
}

fn saved_sheet() -> Text {
  read_file("out/frames.csv") else panic("the sheet wasn't saved")
}

test "the sheet has a row for each frame, and one for the end, at any speed of playing"
    with scenarios {
  with_leap(at_rate(stick_file, 4), () => {
    expect run_command(each("leap.json out", "leap.json out --slow 4")).exit_code == 0
    expect saved_sheet().lines() == [
      "frame,seconds,x,y,angle,verdict",
      "1,0.000,0.0000,3.2000,0.00,ACCEPTED",
      "2,0.250,-0.3373,4.0500,32.50,ACCEPTED",
      "3,0.500,-0.5063,4.5511,65.00,ACCEPTED",
      "4,0.750,-0.3914,4.5715,97.50,ACCEPTED",
      "5,1.000,0.0340,3.9378,130.00,ACCEPTED",
      "6,1.250,0.6993,2.4897,162.50,ACCEPTED",
      "6.17,1.292,0.8258,2.1562,167.99,ACCEPTED",
    ]
  })
}

test "a miss has its sheet too, and the limbs' names are quoted" with scenarios {
  greedy = knife_file.replace(`"half_turns": 3`, `"half_turns": 9`)
  with_leap(at_rate(greedy, 24).replace(`"blade"`, `"6\" blade,\nleft"`), () => {
    expect run_command("leap.json out").exit_code == 1
    expect saved_sheet().starts_with("frame,seconds,x,y,angle,\"6\"\" blade,\nleft\",verdict\n1,")
    expect saved_sheet().lines()[2..].all(row => row.ends_with(",MISS"))
  })
}

test "without a frame rate, no sheet is saved or removed" with scenarios {
  scenarios.run(
    main,
    autostart: false,
    files: [("leap.json", stick_file), ("old/frames.csv", "kept")],
    () => {
      expect run_command("leap.json new").exit_code == 0 and read_file("new/frames.csv") is none
      expect run_command("leap.json old").exit_code == 0 and read_file("old/frames.csv") == "kept"
    },
  )
}

test "the sheet never replaces the leap's file, and exits with 3 if it can't be saved"
    with scenarios {
  source = at_rate(stick_file, 4)
  scenarios.run(
    main,
    autostart: false,
    files: [("frames.csv", source), ("out/frames.csv/x", "")],
    () => {
      expect run_command("frames.csv .").exit_code == 2 and read_file("frames.csv") == source
      expect run_command("frames.csv out").exit_code == 3
    },
  )
}

// A knife whose blade has room to swing past both of its poses.
const springy_knife = Knife {
  limits: "-70, 175",
  poses: `"open": {}, "shut": {"blade": 120}`,
  takeoff: `"height": 5, "forward": 1, "up": 4, "spin": 180, "board": false`,
  landing: `"half_turns": 3, "angle": 145, "tolerance": 3`,
}

// The knife shuts and opens again, in half a second each, at 8 frames a second.
fn snapping_knife(overshoot: Str) -> Text {
  changes = ["shut", "open"].map(
    pose => "\{\"pose\": \"{pose}\", \"seconds\": 0.5, \"overshoot\": {overshoot}}"
  )
  at_rate(Knife { ..springy_knife, changes: changes.join(", ") }.file(), 8)
}

// The knife makes these changes, and is asked for more half turns than it can make.
fn greedy_knife(changes: Str, half_turns: Int) -> Knife {
  landing = "\"half_turns\": {half_turns}, \"angle\": {half_turns % 2 * 180}, \"tolerance\": 3"
  Knife { ..springy_knife, changes, landing }
}

test "an overshoot is part of the leap that's judged, and is reported as one change"
    with scenarios {
  expect_report(snapping_knife("25"), 0, """
    A pocket knife
    ACCEPTED: 3 of 3 half turns, landing error +1.10° (tolerance 3°)
    The requested landing angle is 145°.

      0.000 s  frame 1: hold open, spinning at 180°/s
      0.000 s  frame 1: change to shut
      0.500 s  frame 5: hold shut, spinning at 411°/s
      1.000 s  frame 9: change to open
      1.500 s  frame 13: hold open, spinning at 180°/s
      1.512 s  frame 13.10: land, having turned 506.10°
    """)
}

test "with an overshoot of 0, the same leap misses, and its changes take as long" with scenarios {
  expect_report(snapping_knife("0"), 1, """
    A pocket knife
    MISS: 3 of 3 half turns, landing error -32.92° (tolerance 3°)
    This is the closest attempt, and it doesn't turn far enough.

      0.000 s  frame 1: hold open, spinning at 180°/s
      0.000 s  frame 1: change to shut
      0.500 s  frame 5: hold shut, spinning at 411°/s
      1.000 s  frame 9: change to open
      1.500 s  frame 13: hold open, spinning at 180°/s
      1.554 s  frame 13.43: land, having turned 472.08°
    """)
}

test "the diver can snap past her tuck, with holds and a leeway" with scenarios {
  source = held_dive(diver_file, 24, `"spin_leeway": 20, "hold": 2`, 4)
    .replace(`"seconds": 0.25`, `"seconds": 0.25, "overshoot": 6`)
  expect_report(source, 0, """
    Forward 1½ somersaults, tucked
    ACCEPTED: 3 of 3 half turns, landing error -2.76° (tolerance 3°)
    The requested landing angle is 172°.
    The spin was made 1°/s faster.

      0.000 s  frame 1: hold reach, spinning at 186°/s
      0.458 s  frame 12: change to tuck
      0.708 s  frame 18: hold tuck, spinning at 777°/s
      0.917 s  frame 23: change to entry
      1.208 s  frame 30: hold entry, spinning at 179°/s
      1.417 s  frame 35.00: land, having turned 514.24°
    """)
}

test "an overshoot works without frames, and with a backward spin" with scenarios {
  source = greedy_knife(`{"pose": "shut", "seconds": 0.5, "overshoot": 40}`, 8)
    .file()
    .replace(`"spin": 180`, `"spin": -180`)
  expect_report(source, 1, """
    A pocket knife
    MISS: 4 of 8 half turns, landing error -745.24° (tolerance 3°)
    This is the closest attempt, and it doesn't turn far enough.

      0.000 s  hold open, spinning at 180°/s
      0.000 s  change to shut
      0.500 s  hold shut, spinning at 411°/s
      1.545 s  land, having turned 694.76°
    """)
}

test "a figure that lands while it's settling hasn't reached its pose" with scenarios {
  knife = greedy_knife(`{"pose": "shut", "seconds": 1.75, "overshoot": 40}`, 6)
  expect_report(at_rate(knife.file(), 8), 1, """
    A pocket knife
    MISS: 3 of 6 half turns, landing error -527.73° (tolerance 3°)
    This is the closest attempt, and it lands before it has reached its last pose. The changes need 1.750 s.

      0.000 s  frame 1: hold open, spinning at 180°/s
      0.000 s  frame 1: change to shut
      1.545 s  frame 13.36: land, having turned 552.27°
    """)
}

test "an overshoot may turn back between frames, and the hold begins once it has settled"
    with scenarios {
  changes = `{"pose": "shut", "seconds": 0.1, "overshoot": 10, "hold": 2},`
    + `{"pose": "open", "seconds": 0.25, "overshoot": 50, "hold": 2}`
  expect_report(with_takeoff(at_rate(greedy_knife(changes, 5).file(), 8), `"hold": 1`), 1, """
    A pocket knife
    MISS: 3 of 5 half turns, landing error -418.09° (tolerance 3°)
    This is the closest attempt, and it doesn't turn far enough.

      0.000 s  frame 1: hold open, spinning at 180°/s
      0.125 s  frame 2: change to shut
      0.250 s  frame 3: hold shut, spinning at 411°/s
      1.000 s  frame 9: change to open
      1.250 s  frame 11: hold open, spinning at 180°/s
      1.540 s  frame 13.32: land, having turned 481.91°
    """)
}

test "an overshoot that's too large, or isn't whole, is refused" with scenarios {
  expect_refusal(snapping_knife(each("51", "12.5")), "overshoot")
}

test "the sheet shows an overshoot" with scenarios {
  with_leap(snapping_knife("25"), () => {
    expect run_command("leap.json out").exit_code == 0
    expect saved_sheet().lines()[4] == "4,0.375,-0.0873,6.6161,44.35,150.00,ACCEPTED"
  })
}

test "the sheet shows a joint turning back at its limit, if that cuts its overshoot short"
    with scenarios {
  with_leap(snapping_knife("25").replace("[-70, 175]", "[0, 135]"), () => {
    _ = run_command("leap.json out")
    bends = saved_sheet().lines()[1..].filter_map(row => row.split(',').get(5)?.to_float())
    expect bends.max() == 135.0 and bends.min() == 0.0 and bends.has(120.0)
  })
}

// Expects a dive to be accepted at its own spin, though it has a leeway.
fn expect_landed(dive: Str, half_turns: Int, angle: Int, tolerance: Int) {
  source = with_takeoff(dive, `"spin_leeway": 5`).replace(
    `"half_turns": 3, "angle": 172, "tolerance": 3`,
    "\"half_turns\": {half_turns}, \"angle\": {angle}, \"tolerance\": {tolerance}",
  )
  with_leap(source, () => {
    result = run_command("leap.json out")
    expect result.exit_code == 0 and not result.stdout.contains("The spin was made")
    expect result.stdout.contains("ACCEPTED: {half_turns} of {half_turns} half turns")
  })
}

test "a dive of four or six changes on frames is landed without its leeway" with scenarios {
  set_time_limit(120s)
  match each(48, 60, 50, 24) {
    48 => expect_landed(alternating_dive(48, 10, 345, [0.2, 0.25, 0.15, 0.15]), 7, 174, 1)
    60 => expect_landed(alternating_dive(60, 27, 290, [0.25, 0.25, 0.15, 0.2]), 7, 174, 5)
    50 => expect_landed(alternating_dive(50, 27, 390, [0.25, 0.25, 0.2, 0.15]), 8, 63, 1)
    else =>
      expect_landed(alternating_dive(24, 27, 315, [0.15, 0.2, 0.2, 0.2, 0.2, 0.15]), 10, 66, 1)
  }
}

const sheet_warning = "frames.csv was not saved by this run, and may show another leap.\n"

test "a miss without frames warns of an accepted leap's sheet, and is otherwise the same"
    with scenarios {
  miss = stick_file.replace(`"half_turns": 1`, `"half_turns": 3`)
  with_leap(at_rate(stick_file, 4), () => {
    expect run_command("leap.json out").exit_code == 0
    write_file("leap.json", miss)
    stdout = run_command("leap.json fresh").stdout
    expect run_command("leap.json out")
      == CommandResult { exit_code: 1, stdout, stderr: sheet_warning }
    expect saved_sheet().ends_with(",ACCEPTED\n")
  })
}

data StickRun { has_frames: Bool, is_miss: Bool, is_faster: Bool }

test "after any runs into one folder, she's warned just when its sheet isn't the last leap's" (
  runs: [StickRun; 3],
) with scenarios {
  set_time_limit(120s)
  with_leap("", () => {
    for i, kind in runs {
      source = stick_file
        .replace(
          `"half_turns": 1`,
          if kind.is_miss { `"half_turns": 3` } else { `"half_turns": 1` },
        )
        .replace(`"spin": 130`, if kind.is_faster { `"spin": 135` } else { `"spin": 130` })
      write_file("leap.json", if kind.has_frames { at_rate(source, 4) } else { source })
      alone = run_command("leap.json fresh{i}")
      earlier = read_file("out/frames.csv")
      result = run_command("leap.json out")
      now = read_file("out/frames.csv")
      stderr = if now == read_file("fresh{i}/frames.csv") { "" } else { sheet_warning }
      expect result == CommandResult { ..alone, stderr } and alone.stderr == ""
      expect kind.has_frames or now == earlier
    }
  })
}

const example_takeoff = `"height": 3, "forward": 1.1, "up": 4.8, "angle": 15, "spin": 185`

test "a toe that presses into the ground at takeoff is explained as that" with scenarios {
  source = at_rate(diver_file, 24)
    .replace(example_takeoff, `"height": 0, "forward": 1.1, "up": 4.1, "angle": -29, "spin": 400`)
    .replace(`"half_turns": 3, "angle": 172`, `"half_turns": 2, "angle": 339`)
  expect_report(source, 1, """
    Forward 1½ somersaults, tucked
    MISS: 0 of 2 half turns, landing error -368.00° (tolerance 3°)
    This is the closest attempt, and it presses into the surface at takeoff. Try more upward speed.

      0.000 s  frame 1: hold reach, spinning at 400°/s
      0.000 s  frame 1.00: land, having turned 0.00°
    """)
}

test "so is one that presses into the board" with scenarios {
  source = at_rate(diver_file, 24)
    .replace(example_takeoff, `"height": 10, "forward": 1.1, "up": 0.2, "angle": 15, "spin": 185`)
  expect_report(source, 1, """
    Forward 1½ somersaults, tucked
    MISS: 0 of 3 half turns, landing error -517.00° (tolerance 3°)
    This is the closest attempt, and it presses into the board at takeoff. Try more upward speed.

      0.000 s  frame 1: hold reach, spinning at 185°/s
      0.000 s  frame 1.00: hit the board, having turned 0.00°
    """)
}

test "a leap that's accepted at takeoff needs no more speed" with scenarios {
  source = stick(`"up": 0, "spin": 0`, 0)
  expect_report(source, 0, """
    Leap
    ACCEPTED: 0 of 0 half turns, landing error 0.00° (tolerance 30°)
    The requested landing angle is 0°.

      0.000 s  hold straight, spinning at 0°/s
      0.000 s  land, having turned 0.00°
    """)
}

// The diver has no spin, so her changes alone turn her back by 8.08°.
fn spinless_dive(angle: Int) -> Text {
  held_dive(diver_file, 24, `"hold": 7`, 6)
    .replace(`"spin": 185`, `"spin": 0`)
    .replace(`"seconds": 0.25`, `"seconds": 0.25, "hold": 7`)
    .replace(`"half_turns": 3, "angle": 172`, "\"half_turns\": 0, \"angle\": {angle}")
}

test "a turn backward is too far only if it's larger than the one requested" with scenarios {
  (angle, error, fault) =
    each((0, "+6.92", "doesn't turn far enough"), (12, "-5.08", "turns too far"))
  expect_report(spinless_dive(angle), 1, """
    Forward 1½ somersaults, tucked
    MISS: 0 of 0 half turns, landing error {error}° (tolerance 3°)
    This is the closest attempt, and it {fault}.

      0.000 s  frame 1: hold reach, spinning at 0°/s
      0.292 s  frame 8: change to tuck
      0.542 s  frame 14: hold tuck, spinning at 0°/s
      0.833 s  frame 21: change to entry
      1.125 s  frame 28: hold entry, spinning at 0°/s
      1.406 s  frame 34.74: land, having turned -8.08°
    """)
}

test "no turn at all isn't far enough, if she asked to turn back" with scenarios {
  source = stick(`"up": 4, "forward": 1, "angle": 45, "spin": 0`, 0)
  expect_report(source, 1, """
    Leap
    MISS: 0 of 0 half turns, landing error +45.00° (tolerance 30°)
    This is the closest attempt, and it doesn't turn far enough.

      0.000 s  hold straight, spinning at 0°/s
      0.815 s  land, having turned 0.00°
    """)
}

test "thousands of half turns are written as in the file" with scenarios {
  source = stick(`"height": 3, "forward": 0.8, "up": 4, "spin": 130`, 2001)
  expect_report(source, 1, """
    Leap
    MISS: 1 of 2001 half turns, landing error -360012.01° (tolerance 30°)
    This is the closest attempt, and it doesn't turn far enough.

      0.000 s  hold straight, spinning at 130°/s
      1.292 s  land, having turned 167.99°
    """)
}
