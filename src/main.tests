// These tests run the real main on a simulated machine.
import server/scenarios { CommandResult, run_command }
import ./samples { knife_file }

fn with_leap(source: Str, scene: fn()) {
  scenarios.run(main, autostart: false, files: [("leap.json", source)], scene)
}

test "a leap that can be landed is accepted, with its timing" with scenarios {
  with_leap(knife_file, () => {
    expected = """
      Knife
      ACCEPTED: 3 of 3 half turns, landing error 0.00° (tolerance 2°)
      The requested landing angle is 180°.

        0.000 s  hold open, spinning at 180°/s
        0.613 s  change to shut
        0.813 s  hold shut, spinning at 704°/s
        1.026 s  change to open
        1.276 s  hold open, spinning at 180°/s
        1.889 s  land, having turned 535.00°

      """
    expect run_command("leap.json") == CommandResult { stdout: expected }
  })
}

test "a leap that can't be landed is a miss, and exits with 1" with scenarios {
  with_leap(knife_file.replace(`"half_turns": 3`, `"half_turns": 9`), () => {
    result = run_command("leap.json")
    expect result.exit_code == 1 and not result.stdout.contains("ACCEPTED")
    expect result.stdout.contains("MISS: 7 of 9 half turns, landing error -416.44°")
    expect result.stdout.contains("This is the closest attempt, and it doesn't turn far enough.")
  })
}

test "input that can't be used exits with 2" with scenarios {
  with_leap(knife_file.replace(`"pose": "shut"`, `"pose": "tuck"`), () => {
    expect run_command("leap.json") == CommandResult {
      exit_code: 2,
      stderr: "somersault: leap.json: there's no pose named \"tuck\"\n",
    }

    expect run_command("x")
      == CommandResult { exit_code: 2, stderr: "somersault: x: no such file or folder\n" }
    expect run_command("--help").stdout.contains("usage")
  })
}
