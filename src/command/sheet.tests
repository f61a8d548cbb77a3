// The sheet, frames.csv, and the warning of an old one.
import server/scenarios { CommandResult, read_file, run_command, write_file }
import ../leap_files { at_rate, knife_file, stick_file }
import ../main { saved_sheet, with_files, with_leap }

test "the sheet has a row for each frame, and one for the end, at any speed of playing"
    with scenarios {
  with_leap(at_rate(stick_file, 4), () => {
    expect run_command(each("leap.json out", "leap.json out --slow 4")).exit_code == 0
    expect saved_sheet().lines() == [
      "frame,seconds,x,y,angle,verdict",
      "1,0.000,0.0000,3.2000,0.00,ACCEPTED",
      "2,0.250,-0.3373,4.0500,32.50,ACCEPTED",
      "3,0.500,-0.5063,4.5511,65.00,ACCEPTED",
      "4,0.750,-0.3914,4.5715,97.50,ACCEPTED",
      "5,1.000,0.0340,3.9378,130.00,ACCEPTED",
      "6,1.250,0.6993,2.4897,162.50,ACCEPTED",
      "6.17,1.292,0.8258,2.1562,167.99,ACCEPTED",
    ]
  })
}

test "a miss has a sheet, in which the limbs' names are quoted" with scenarios {
  greedy = knife_file.replace(`"half_turns": 3`, `"half_turns": 9`)
  with_leap(at_rate(greedy, 24).replace(`"blade"`, `"6\" blade,\nleft"`), () => {
    expect run_command("leap.json out").exit_code == 1
    expect saved_sheet().starts_with("frame,seconds,x,y,angle,\"6\"\" blade,\nleft\",verdict\n1,")
    expect saved_sheet().lines()[2..].all(row => row.ends_with(",MISS"))
  })
}

test "without a frame rate, no sheet is saved or removed" with scenarios {
  with_files([("leap.json", stick_file), ("old/frames.csv", "kept")], () => {
    expect run_command("leap.json new").exit_code == 0 and read_file("new/frames.csv") is none
    expect run_command("leap.json old").exit_code == 0 and read_file("old/frames.csv") == "kept"
  })
}

test "the sheet never replaces the leap's file, and exits with 3 if it can't be saved"
    with scenarios {
  source = at_rate(stick_file, 4)
  with_files([("frames.csv", source), ("out/frames.csv/x", "")], () => {
    expect run_command("frames.csv .").exit_code == 2 and read_file("frames.csv") == source
    expect run_command("frames.csv out").exit_code == 3
  })
}

const sheet_warning = "frames.csv was not saved by this run, and may show another leap.\n"

test "a miss without frames warns of an accepted leap's sheet, and is otherwise the same"
    with scenarios {
  miss = stick_file.replace(`"half_turns": 1`, `"half_turns": 3`)
  with_leap(at_rate(stick_file, 4), () => {
    expect run_command("leap.json out").exit_code == 0
    write_file("leap.json", miss)
    stdout = run_command("leap.json fresh").stdout
    expect run_command("leap.json out")
      == CommandResult { exit_code: 1, stdout, stderr: sheet_warning }
    expect saved_sheet().ends_with(",ACCEPTED\n")
  })
}

data StickRun { has_frames: Bool, is_miss: Bool, is_faster: Bool }

test "after any runs into one folder, she's warned just when its sheet isn't the last leap's" (
  runs: [StickRun; 3],
) with scenarios {
  set_time_limit(120s)
  with_leap("", () => {
    for i, kind in runs {
      source = stick_file
        .replace(
          `"half_turns": 1`,
          if kind.is_miss { `"half_turns": 3` } else { `"half_turns": 1` },
        )
        .replace(`"spin": 130`, if kind.is_faster { `"spin": 135` } else { `"spin": 130` })
      write_file("leap.json", if kind.has_frames { at_rate(source, 4) } else { source })
      alone = run_command("leap.json fresh{i}")
      earlier = read_file("out/frames.csv")
      result = run_command("leap.json out")
      now = read_file("out/frames.csv")
      stderr = if now == read_file("fresh{i}/frames.csv") { "" } else { sheet_warning }
      expect result == CommandResult { ..alone, stderr } and alone.stderr == ""
      expect kind.has_frames or now == earlier
    }
  })
}
