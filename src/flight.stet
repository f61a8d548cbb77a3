// A routine flown with one timing, from its takeoff to its first touch of the surface or the
// board. plan.stet lays out its stages, touch.stet finds where they end, and motion.stet gives the
// figure within each.
import ./figure { is_within_limits }
import ./film { FrameRate }
import ./motion { Frame }
import ./plan { Stage, Wait, is_in_order, keeps_time }
import ./routine { Routine }
import ./touch
import ./verdict { Degrees, Direction, Turn }

// The stages are those that began before the landing, which is where the last of them ends. A
// flight that hits the board has its landing there.
pub type Flight { pub readonly stages: List<Stage>, pub readonly hits_board: Bool }
  claim is_in_order(@stages)

// The flight lasts until the frame on which the last hold has been kept for long enough.
pub spec fn Flight.has_held_last(self, routine: Routine) -> Bool {
  last = routine.changes.size
  (stage, least) = (@stages[2 * last], routine.least_frames[last])
  if routine.frame_rate is some(rate) and least > 0 {
    stage.frame is some(frame) and stage.end >= F64(frame + least) / F64(rate)
  }
}

// Flies the routine, with a wait before each of its changes.
pub fn Flight.new(routine: Routine, waits: [Wait]) -> Flight {
  require waits.size == routine.changes.size
  claim if result.hits_board { routine.board is not none }
  claim keeps_time(routine, result.stages)

  var stages = List<Stage>()
  for stage in plan.lay_out(routine, waits) {
    if touch.first(routine, stage) is some(first) {
      stages.push(Stage { ..stage, end: first.time })
      return Flight { stages, hits_board: first.is_board }
    }

    stages.push(stage)
  }

  panic("the last hold lasts until the center of mass is below the surface")
}

pub fn Flight.last_stage(self) -> Stage { @stages.last() else panic("a flight has a stage") }

pub fn Flight.seconds(self) -> F64 { @last_stage().end }

pub fn Flight.changes_begun(self) -> Size { @stages.size / 2 }

// Returns whether the figure had reached its last pose, and held it, by the time that it landed.
pub fn Flight.is_complete(self, routine: Routine) -> Bool {
  stage = @last_stage()
  if stage.action != :hold(routine.changes.size) { return false }
  stage.end >= (stage.last_hold_ends(routine) else return true)
}

// Returns the trunk's whole rotation, from the takeoff to the landing.
pub fn Flight.turn(self, routine: Routine, direction: Direction) -> Turn {
  rotation = F64(direction.sign) * (@landing(routine).angle - routine.takeoff.angle)
  Degrees.from_float(rotation, :half_even) else panic("a flight's turn is finite")
}

// Many timings land exactly. This favors the one that gives every pose time to be seen.
pub fn Flight.poise(self) -> F64 {
  @stages.sum(stage => if stage.action is :hold(_) {
    (stage.end - stage.start).sqrt()
  } else {
    0.0
  })
}

pub fn Flight.frame_at(self, routine: Routine, time: F64) -> Frame {
  require 0.0 <= time <= @seconds()

  // No joint is ever past its limit.
  claim is_within_limits(routine.body, result.pose)

  // Neither the timing nor the pose has any say in where the center of mass is.
  claim identical(result.center, routine.center_at(time))

  // A picture's last frame is the landing that's judged.
  claim if identical(time, @seconds()) { identical(result, @landing(routine)) }

  if time == @seconds() { return motion.frame_at(routine, @last_stage(), time) }
  begun = @stages.partition_point(stage => stage.start <= time)
  motion.frame_at(routine, @stages[begun - 1], time)
}

// Returns the figure on each whole frame before the landing, from the takeoff on.
pub fn Flight.whole_frames(self, routine: Routine, rate: FrameRate) -> List<Frame> {
  claim every i, frame in result {
    identical(frame, @frame_at(routine, film.to_seconds(i, rate)))
  }

  claim not (film.to_seconds(result.size, rate) < @seconds())

  var frames = List<Frame>()
  while film.to_seconds(frames.size, rate) < @seconds() {
    frames.push(@frame_at(routine, film.to_seconds(frames.size, rate)))
  }

  frames
}

pub fn Flight.landing(self, routine: Routine) -> Frame {
  claim is_within_limits(routine.body, result.pose)

  motion.frame_at(routine, @last_stage(), @seconds())
}
