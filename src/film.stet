// Counts time in frames. A count starts from 0 at the takeoff, which an animator calls frame 1.

pub type FrameRate = Int where 1 <= it <= 240
pub type HoldFrames = Int where 0 <= it <= 10_000

pub fn to_seconds(count: Int, rate: FrameRate) -> F64 { F64(count) / F64(rate) }

// Rounds a time to the nearest whole frames, and a half up.
pub fn to_frames(seconds: F64, rate: FrameRate) -> Size {
  below = (seconds * F64(rate)).to_int(0, 1 << 32) else panic("no time here is that long")

  // As floats, 0.58 × 25 falls short of 14.5, but 14.5 / 25 is the very number that 0.58 is.
  if seconds >= (F64(below) + 0.5) / F64(rate) { below + 1 } else { below }
}

// Returns the animator's number for a time that may fall between frames.
pub fn number_at(time: F64, rate: FrameRate) -> Text { (1.0 + time * F64(rate)).to_fixed(2) }

// A moment at which a stage can start. With a frame rate that's a whole frame, and without one it
// has no frame.
pub data Cue { time: F64, frame: Int? }

pub fn Cue.at_takeoff(frame_rate: FrameRate?) -> Cue {
  Cue { time: 0.0, frame: if frame_rate is none { none } else { 0 } }
}

// Returns the cue that's `seconds` later, and the time that it really takes to get there. With a
// frame rate, the seconds are rounded to whole frames, and `more_frames` are added.
pub fn Cue.after(self, frame_rate: FrameRate?, seconds: F64, more_frames: Int = 0) -> (Cue, F64) {
  rate = frame_rate else return (Cue { time: @time + seconds, frame: none }, seconds)

  // The time comes from the count, so that no rounding adds up.
  frame =
    (@frame else panic("on frames, every cue has one")) + more_frames + to_frames(seconds, rate)
  time = to_seconds(frame, rate)
  (Cue { time, frame }, time - @time)
}
