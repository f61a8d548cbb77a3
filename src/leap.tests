import ./leap_files { at_rate, knife_file, with_takeoff }

// Returns why the sample is refused after this edit.
fn refusal(before: Str, after: Str) -> Text {
  _ = parse(knife_file.replace(before, after)) catch e { return e.message }
  "it was read"
}

test "a file gives the figure, its poses and the request" {
  leap = parse(knife_file)
  expect leap.pose_names == ["open", "shut", "open"] and leap.surface == :water
  expect leap.spins[0].holds.map(hold => hold.pose.bends[1]) == [0.0, 170.0, 0.0]
  expect leap.spins[0].changes.map(change => change.seconds) == [0.2, 0.25]
  expect leap.spins[0].takeoff
    == Takeoff { height: 10.0, forward: 1.0, up: 4.0, angle: 5.0, spin: 180.0 }
  expect leap.request.turn == 535 and leap.request.tolerance == 2
}

test "half turns are counted in the direction of the spin" {
  expect parse(knife_file.replace(`"spin": 180`, `"spin": -180`)).request.turn == 545
}

test "a pose may not pass a joint's limit" {
  expect refusal(`"blade": 170`, `"blade": 170.5`)
    == `pose "shut" bends "blade" by 170.5, but its limits are 0 to 170`
  expect refusal("[0, 170]", "[10, 170]")
    == `pose "open" bends "blade" by 0, but its limits are 10 to 170`
  expect refusal(`"blade": 170`, `"handle": 1`)
    == `pose "shut" bends "handle" by 1, but the trunk has no joint`
}

test "a name that's unknown or repeated is refused" {
  expect refusal(`"blade": 170`, `"blad": 170`) == `pose "shut" bends "blad", which isn't a limb`
  expect refusal(`"pose": "shut"`, `"pose": "tuck"`) == `there's no pose named "tuck"`
  expect refusal(`"name": "blade"`, `"name": "handle"`) == `there are two limbs named "handle"`
  expect refusal(`"parent": "handle"`, `"parent": "blade"`)
    == `limb "blade" needs a parent that's listed before it`
  expect refusal(`"tolerance"`, `"tolerence"`).contains("tolerence")
}

test "a figure has a trunk with no joint, and limits that are in order" {
  expect refusal(`"layer": 1`, `"rest": 90`).starts_with("the first limb is the trunk")
  expect refusal("[0, 170]", "[170, 0]") == `limb "blade" has its higher limit first`
  empty = `{"limbs": [], "poses": {}, "takeoff": {"pose": "a", "up": 1, "spin": 0}, "landing": {"half_turns": 0, "angle": 0}}`
  expect parse(empty) fails InvalidLeap { message: "the figure has no limbs" }
}

test "numbers and colors are checked as they're read" {
  expect refusal(`"mass": 6`, `"mass": 0`).contains("limbs[0].mass")
  expect refusal(`"up": 4`, `"up": "NaN"`).contains("takeoff.up")
  expect refusal(`"#123"`, `"url(x)"`).contains("must be a color")
  expect refusal(`"spin": 180`, `"spin": 30000`)
    == "the figure would spin at over 100 turns a second"
}

test "a request that contradicts itself is refused" {
  expect refusal(`"half_turns": 3`, `"half_turns": 2`)
    == "2 half turns from 5.00° can't end at 180.00°: ask for one more or one fewer"
  expect refusal(`"half_turns": 3`, `"half_turns": 2000`).starts_with("2000 half turns from ")
}

test "a mistake in the JSON is given with its line" {
  expect refusal(`"up": 4,`, `"up": 4`).starts_with("line 8: ")
  expect refusal(`"#123"`, `"red"`).starts_with("line 4: ")
}

test "there's a board unless the file says false, or the height is 0" {
  expect parse(knife_file).spins[0].board is not none
  expect parse(knife_file.replace(`, "board": true`, "")).spins[0].board is not none
  expect parse(knife_file.replace(`"board": true`, `"board": false`)).spins[0].board is none
  expect parse(knife_file.replace(`"height": 10`, `"height": 0`)).spins[0].board is none
  expect refusal("true", each(`"no"`, `"true"`, "0", "1", "null", "[]")).contains("takeoff.board")
}

test "a frame rate is a whole number from 1 to 240" {
  expect parse(at_rate(knife_file, each(1, 240))).spins[0].frame_rate is not none
  rate = each("0", "241", "-24", "23.976", `"24"`)
  expect refusal(`"limbs"`, "\"frame_rate\": {rate}, \"limbs\"").contains("frame_rate")
}

test "on frames, a change takes the nearest whole number of them, and at least one" {
  expect parse(at_rate(knife_file, 10)).spins[0].changes.map(change => change.seconds) == [0.2, 0.3]
  expect parse(at_rate(knife_file, 1)).spins[0].changes.map(change => change.seconds) == [1.0, 1.0]
}

test "on frames, a change is rounded before it's checked for spinning the figure too fast" {
  snap = knife_file.replace(`"seconds": 0.2`, `"seconds": 0.001`)
  expect parse(snap) fails InvalidLeap { .. }
  expect parse(at_rate(snap, 20)).spins[0].changes[0].seconds == 0.05
}

test "a hold is a whole number of frames, up to 10,000" {
  held = at_rate(knife_file, 24).replace(`"seconds": 0.2`, `"hold": 10000`)
  expect parse(with_takeoff(held, `"hold": 3`)).spins[0].least_frames == [3, 10_000, 0]
  message = {
    _ = parse(with_takeoff(held, "\"hold\": {each("-1", "10001", "1.5")}"))
    ""
  } catch e {
    e.message
  }

  expect message.contains("takeoff.hold")
}

test "a hold needs a frame rate, even if it's 0" {
  expect refusal(each(`"seconds": 0.2`, `"board": true`), each(`"hold": 2`, `"hold": 0`))
    == "a hold is counted in frames, so it needs a frame_rate"
}

fn leeway_refusal(spin: Str, leeway: Str) -> Text {
  refusal(`"spin": 180`, "\"spin\": {spin}, \"spin_leeway\": {leeway}")
}

test "a leeway offers the nearest spins first, and the slower of two, whichever way they turn" {
  sign = each(1.0, -1.0)
  file = knife_file.replace(`"spin": 180`, "\"spin\": {sign * 180.5}, \"spin_leeway\": 2")
  spins = parse(file).spins
  expect spins.size == 5
  for i, rate in [180.5, 179.5, 181.5, 178.5, 182.5] {
    expect spins[i].holds[0].rate.is_near(sign * rate, 1e-9)
  }
}

test "a leeway is a whole number up to 100" {
  expect leeway_refusal("180", each("0", "100")) == "it was read"
  expect leeway_refusal("180", each("-1", "101", "2.5")).contains("takeoff.spin_leeway")
}

test "a leeway may not stop or reverse the spin" {
  spin = each("10", "-10", "9.5", "0")
  expect leeway_refusal(spin, "10") == "a spin_leeway of 10 could stop or reverse a spin of {spin}"
  expect leeway_refusal(each("10.5", "-10.5"), "10") == "it was read"
  expect leeway_refusal("0", "0") == "it was read"
}

test "a leeway may not take any pose or change past 100 turns a second" {
  // The shut knife turns nearly four times as fast as the open one.
  spin = each("9150", "-9150")
  expect leeway_refusal(spin, "0") == "it was read"
  expect leeway_refusal(spin, "100")
    == "the spin_leeway could make the figure spin at over 100 turns a second"
}

test "an overshoot is a whole percentage from 0 to 50, and 0 by default" {
  overshoot = each(0, 1, 50)
  file = knife_file.replace(`"seconds": 0.2`, "\"overshoot\": {overshoot}")
  expect parse(file).spins[0].changes.map(change => change.overshoot) == [overshoot, 0]
  expect refusal(`"seconds": 0.2`, "\"overshoot\": {each("-1", "51", "12.5", `"10"`, "null")}")
    .contains("changes[0].overshoot")
}

test "only a change may overshoot" {
  expect refusal(`"board": true`, `"overshoot": 10`)
    .ends_with("the name at column 93 isn't allowed here")
}

test "a refusal gives its line once" {
  expect refusal(`"forward"`, `"forwad"`)
    == `line 8: "takeoff": forwad isn't allowed here. Did you mean forward?`
  expect refusal(`"title"`, `"titel"`) == "line 2: titel isn't allowed here. Did you mean title?"
  expect refusal(`"up": 4,`, `"up": 4`)
    == "line 8: must be JSON, but has a syntax error at column 67"
  expect refusal(`"blade": 170`, `"blade": 400`) == `line 7: "poses.*.*": must be -360.0 to 360.0`
}

test "whichever character is wrong, a refusal names no line but the one that it starts with" {
  set_time_limit(120s)

  // In the second layout, a name and its value are on different lines.
  file = each("{knife_file}", knife_file.replace(": ", ":\n").replace("}", "\n}"))
  typo = each("", "x", "999")
  for i in 0..file.size {
    _ = parse("{file[..i]}{typo}{file[i + 1..]}") catch e {
      expect e.message.count("line ") == Int(e.message.starts_with("line "))
      continue
    }
  }
}
