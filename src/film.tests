test "every time in whole milliseconds rounds as it would on paper" (rate: FrameRate) {
  for ms in 0..=60_000 {
    expect to_frames(F64(ms) / 1000.0, rate) == (ms * rate + 500) / 1000
  }
}

test "a half rounds up, even if the product of the floats is just under it" {
  expect to_frames(0.58, 25) == 15 and to_frames(0.145, 100) == 15
  expect to_frames(0.5799999, 25) == 14
}

test "whole frames survive being turned into seconds" (rate: FrameRate) {
  for count in 0..=20_000 { expect to_frames(to_seconds(count, rate), rate) == count }
}

test "a later cue is on a whole frame if there's a frame rate, and otherwise has none" {
  expect Cue.at_takeoff(4).after(4, 0.3, 2) == (Cue { time: 0.75, frame: 3 }, 0.75)
  expect Cue.at_takeoff(none).after(none, 0.3) == (Cue { time: 0.3, frame: none }, 0.3)
}
