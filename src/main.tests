// These tests run the real main on a simulated machine. Those here are of a run as a whole, and
// those in command/ each take one subject, with the helpers below.
import server/scenarios { CommandResult, read_file, run_command, write_file }
import ./leap_files { Knife, fox_file, knife_file, stick }

pub fn with_files(files: [(Str, [u8])], scene: fn()) {
  scenarios.run(main, autostart: false, files: files, scene)
}

pub fn with_leap(source: Str, scene: fn()) { with_files([("leap.json", source)], scene) }

pub fn pictures() -> List<Text> {
  ["animation.svg", "strip.svg"].map(
    name => read_file("out/{name}") else panic("{name} wasn't saved")
  )
}

pub fn saved_sheet() -> Text {
  read_file("out/frames.csv") else panic("the sheet wasn't saved")
}

// Expects exactly this report, and its explanation in both pictures too.
pub fn expect_report(source: Str, exit_code: u8, report: Str) {
  with_leap(source, () => {
    expect run_command("leap.json out") == CommandResult { exit_code, stdout: "{report}\n" }
    for svg in pictures() {
      expect svg.replace("&#39;", "'").contains(">{report.lines()[2]}</text>")
    }
  })
}

// Expects the file to be refused, in a message that has this word.
pub fn expect_refusal(source: Str, word: Str) {
  with_leap(source, () => {
    result = run_command("leap.json out")
    expect result.exit_code == 2 and result.stdout == "" and result.stderr.contains(word)
  })
}

test "a leap that can be landed is accepted, with its timing" with scenarios {
  with_leap(knife_file, () => {
    expected = """
      Knife
      ACCEPTED: 3 of 3 half turns, landing error 0.00° (tolerance 2°)
      The requested landing angle is 180°.

        0.000 s  hold open, spinning at 180°/s
        0.613 s  change to shut
        0.813 s  hold shut, spinning at 704°/s
        1.026 s  change to open
        1.276 s  hold open, spinning at 180°/s
        1.889 s  land, having turned 535.00°

      """
    expect run_command("leap.json out") == CommandResult { stdout: expected }
    for svg in pictures() {
      expect svg.contains("ACCEPTED:")
        and svg.contains("landing error 0.00°")
        and not svg.contains("MISS")
    }
  })
}

test "a leap that can't be landed is a miss, and exits with 1" with scenarios {
  with_leap(knife_file.replace(`"half_turns": 3`, `"half_turns": 9`), () => {
    result = run_command("leap.json out")
    expect result.exit_code == 1 and not result.stdout.contains("ACCEPTED")
    expect result.stdout.contains("MISS: 7 of 9 half turns, landing error -416.44°")
    expect result.stdout.contains("This is the closest attempt, and it doesn't turn far enough.")
    for svg in pictures() {
      expect svg.contains("MISS:")
        and svg.contains("landing error -416.44°")
        and not svg.contains("ACCEPTED")
    }
  })
}

test "--slow stretches the flight, and not the pauses around it" with scenarios {
  with_leap(knife_file, () => {
    expect run_command("leap.json out").exit_code == 0 and pictures()[0].contains("dur='3.38")
    expect run_command("leap.json out --slow 2").exit_code == 0
      and pictures()[0].contains("dur='5.27")
    expect run_command("leap.json out --slow 0").exit_code == 2
  })
}

test "--slow doesn't change the example fox's report" with scenarios {
  expected = """
    A fox pounces on a mouse
    ACCEPTED: 1 of 1 half turn, landing error 0.00° (tolerance 4°)
    The requested landing angle is 160°.

      0.000 s  hold spring, spinning at 105°/s
      0.185 s  change to gather
      0.385 s  hold gather, spinning at 172°/s
      0.503 s  change to strike
      0.703 s  hold strike, spinning at 93°/s
      0.906 s  land, having turned 125.00°
    """
  with_leap(fox_file, () => {
    expect run_command("leap.json out --slow 4") == CommandResult { stdout: "{expected}\n" }
  })
}

test "a title can't add markup to a picture" with scenarios {
  with_leap(knife_file.replace("Knife", "<script>&"), () => {
    expect run_command("leap.json out").exit_code == 0
    for svg in pictures() {
      expect svg.contains("&lt;script&gt;&amp;") and not svg.contains("<script")
    }
  })
}

test "thousands of half turns are written as in the file" with scenarios {
  source = stick(`"height": 3, "forward": 0.8, "up": 4, "spin": 130`, 2001)
  expect_report(source, 1, """
    Leap
    MISS: 1 of 2001 half turns, landing error -360012.01° (tolerance 30°)
    This is the closest attempt, and it doesn't turn far enough.

      0.000 s  hold straight, spinning at 130°/s
      1.292 s  land, having turned 167.99°
    """)
}

test "input that can't be used exits with 2" with scenarios {
  with_leap(knife_file.replace(`"pose": "shut"`, `"pose": "tuck"`), () => {
    expect run_command("leap.json out") == CommandResult {
      exit_code: 2,
      stderr: "somersault: leap.json: there's no pose named \"tuck\"\n",
    }

    expect run_command("x out")
      == CommandResult { exit_code: 2, stderr: "somersault: x: no such file or folder\n" }
    expect run_command("--help").stdout.contains("usage")
  })
}

test "a pose that's past a limit is refused, even if it isn't used" with scenarios {
  poses = `"open": {}, "shut": {"blade": 170}, "spare": {"blade": 171}`
  expect_refusal(Knife { poses }.file(), "limits")
}

test "half turns that can't end at the requested angle are refused" with scenarios {
  expect_refusal(Knife { landing: `"half_turns": 2, "angle": 180` }.file(), "fewer")
}

test "a file that has the folder's name is reported, and nothing is printed" with scenarios {
  with_leap(Knife {}.file(), () => {
    write_file("out", "This is a file, and not a folder.\n")
    result = run_command("leap.json out")
    expect result.exit_code == 3 and result.stdout == "" and result.stderr.contains("out")
  })
}

test "a folder that can't be made exits with 3, and the leap's file is never replaced"
    with scenarios {
  with_files([("strip.svg", knife_file)], () => {
    expect run_command("strip.svg strip.svg").exit_code == 3
    expect run_command("strip.svg .").exit_code == 2
    expect read_file("strip.svg") == knife_file
  })
}
