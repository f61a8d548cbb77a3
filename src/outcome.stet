// What came of a leap. The report, the pictures and the sheet are all made from one of these.
import ./leap { Leap }
import ./motion { Frame }
import ./routine { Routine }
import ./search { Attempt }

pub data Outcome {
  leap: Leap,        // As it was asked for.
  routine: Routine,  // At the spin that was chosen.
  attempt: Attempt,
}

pub fn Outcome.seconds(self) -> F64 { @attempt.flight.seconds() }

pub fn Outcome.frame_at(self, time: F64) -> Frame { @attempt.flight.frame_at(@routine, time) }

pub fn Outcome.landing(self) -> Frame { @attempt.flight.landing(@routine) }

// Returns frames at equal steps of time, from the takeoff to the landing.
pub fn Outcome.even_frames(self, steps: Int) -> List<Frame> {
  require steps > 0
  claim result.size == steps + 1 and identical(result[steps], @attempt.flight.landing(@routine))

  var frames = List<Frame>()
  for i in 0..steps { frames.push(@frame_at(@seconds() * (F64(i) / F64(steps)))) }
  frames.push(@frame_at(@seconds()))
  frames
}
