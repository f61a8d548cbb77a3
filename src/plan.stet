// Lays out a timing's holds and changes one after another, as if there were nothing to land on.
import ./film { Cue }
import ./routine { Routine }

// How long to hold the pose that comes before a change, beyond the least that it has to be held. On
// frames, it's rounded to whole ones.
pub type Wait = F64 where it >= 0.0

// A hold or a change, by its position in the routine.
pub type Action = hold(Size) | change(Size)

// `angle` is the trunk's at the start. Angles are never wrapped, so they count whole turns too.
// `frame` counts the frames from the takeoff to the start, if there's a frame rate.
pub data Stage { action: Action, start: F64, end: F64, angle: F64, frame: Int? }

// Holds and changes take turns from the first hold on, and none is skipped.
pub spec fn is_in_order(stages: [Stage]) -> Bool {
  every i, stage in stages {
    match stage.action {
      :hold(n) => i == 2 * n
      :change(n) => i == 2 * n + 1
    }
  }
}

// On frames, each stage starts on a whole one as the stage before it ends, and no change starts
// until the hold before it has had its frames. Otherwise no stage has a frame.
pub spec fn keeps_time(routine: Routine, stages: [Stage]) -> Bool {
  rate = routine.frame_rate else return every stage in stages { stage.frame is none }
  (every stage in stages {
    stage.frame is some(frame) and identical(stage.start, F64(frame) / F64(rate))
  })
    and (every i in 1..stages.size { identical(stages[i - 1].end, stages[i].start) })
    and every n in 0..stages.size / 2 {
      n < routine.least_frames.size
        and stages[2 * n].frame is some(arrives)
        and stages[2 * n + 1].frame is some(leaves)
        and leaves - arrives >= routine.least_frames[n]
    }
}

// Returns the stages as they would be if there were nothing to land on.
pub fn lay_out(routine: Routine, waits: [Wait]) -> List<Stage> {
  claim is_in_order(result)
  claim keeps_time(routine, result)

  var stages = List<Stage>(), arrival = Arrival.at_takeoff(routine)
  for wait in waits {
    (change, next) = arrival.change_after(routine, wait)
    stages.push(arrival.hold_until(change.start))
    stages.push(change)
    arrival = next
  }

  stages.push(arrival.hold_until(max(arrival.time(), routine.falls_to(0.0))))
  stages
}

// The start of a hold. The rest of a flight doesn't depend on how the figure got there.
pub data Arrival { hold: Size, cue: Cue, angle: F64 }

pub fn Arrival.at_takeoff(routine: Routine) -> Arrival {
  Arrival { hold: 0, cue: Cue.at_takeoff(routine.frame_rate), angle: routine.takeoff.angle }
}

pub fn Arrival.time(self) -> F64 { @cue.time }

pub fn Arrival.hold_until(self, end: F64) -> Stage {
  Stage { action: :hold(@hold), start: @cue.time, end, angle: @angle, frame: @cue.frame }
}

// Returns the angle that the hold would have had at the takeoff, which is the same all through it.
pub fn Arrival.phase(self, routine: Routine) -> F64 { @angle - routine.holds[@hold].rate * @time() }

// Returns the change that comes after this hold and its wait, and the arrival that it leads to.
pub fn Arrival.change_after(self, routine: Routine, wait: Wait) -> (Stage, Arrival) {
  (hold, change) = (routine.holds[@hold], routine.changes[@hold])
  (start, held) = @cue.after(routine.frame_rate, wait, routine.least_frames[@hold])
  (end, _) = start.after(routine.frame_rate, change.seconds)
  angle = @angle + hold.rate * held
  stage = Stage {
    action: :change(@hold),
    start: start.time,
    end: end.time,
    angle,
    frame: start.frame,
  }

  (stage, Arrival { hold: @hold + 1, cue: end, angle: angle + change.turn() })
}

// Returns the start of the next hold, if this one is held for `wait` and nothing is in the way.
pub fn Arrival.next(self, routine: Routine, wait: Wait) -> Arrival {
  @change_after(routine, wait).1
}

// If the last pose has to be kept for some frames, from this stage's first, returns when they end.
pub fn Stage.last_hold_ends(self, routine: Routine) -> F64? {
  least = routine.least_frames[routine.changes.size]
  if least == 0 {
    none
  } else {
    film.to_seconds((try @frame) + least, try routine.frame_rate)
  }
}
