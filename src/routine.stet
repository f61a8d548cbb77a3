// Everything about a leap that doesn't depend on its timing: the takeoff, the parabola that follows
// from it, and how the figure turns in each pose and between them.
import vectors { vec2 }
import ./board { Board }
import ./figure { Figure, Overshoot, Point, Pose, Shape, is_within_limits }
import ./film { FrameRate, HoldFrames }
import ./spin { Change, Hold, Seconds }

const gravity = 9.81

pub type Height = F64 where 0.0 <= it <= 1000.0
pub type Speed = F64 where -100.0 <= it <= 100.0
pub type Rate = F64 where -spin.max_rate <= it <= spin.max_rate

pub data Takeoff {
  height: Height,  // Of the figure's lowest point, above the surface that it lands on.
  forward: Speed,
  up: Speed,
  angle: F64,
  spin: Rate,
  has_board: Bool = true,  // Even so, there's none at a height of 0.
  hold: HoldFrames = 0,
  spin_change: Int = 0,  // How much faster than `spin` it turns, whichever way that goes.
}

fn Takeoff.rate(self) -> F64 {
  if @spin < 0.0 { @spin - F64(@spin_change) } else { @spin + F64(@spin_change) }
}

// Returns -1 for a leap to the left, and otherwise 1.
pub fn Takeoff.ahead(self) -> F64 {
  if @forward < 0.0 { -1.0 } else { 1.0 }
}

// A pose to move into, how the move goes, and the fewest frames to keep the pose for.
pub data Step { pose: Pose, seconds: Seconds, overshoot: Overshoot = 0, hold: HoldFrames = 0 }

// On frames, a move takes a whole number of them, and at least one.
pub fn rounded_seconds(seconds: Seconds, frame_rate: FrameRate?) -> Seconds {
  rate = frame_rate else return seconds
  film.to_seconds(max(film.to_frames(seconds, rate), 1), rate)
}

// The figure holds a pose before each change, and another after the last.
pub type Routine {
  pub readonly body: Figure,
  pub readonly takeoff: Takeoff,
  pub readonly frame_rate: FrameRate?,
  pub readonly board: Board?,
  pub readonly holds: List<Hold>,
  pub readonly changes: List<Change>,
  pub readonly least_frames: List<HoldFrames>,  // For each hold. They only count on frames.
  start_height: F64,                            // Of the center of mass.
}
  claim every hold in @holds { is_within_limits(@body, hold.pose) }
  claim every change in @changes {
    is_within_limits(@body, change.from)
      and is_within_limits(@body, change.peak)
      and is_within_limits(@body, change.to)
  }

  claim @least_frames.size == @holds.size

  // Each change leads from one hold to the next, so the pose never jumps.
  claim @holds.size == @changes.size + 1 and every i, change in @changes {
    identical(change.from, @holds[i].pose) and identical(change.to, @holds[i + 1].pose)
  }

pub fn Routine.new(
  body: Figure,
  takeoff: Takeoff,
  first: Pose,
  steps: [Step],
  frame_rate: FrameRate? = none,
) -> Routine {
  proved require is_within_limits(body, first)
  proved require every step in steps { is_within_limits(body, step.pose) }
  claim if succeeds {
    identical(result.body, body)
      and identical(result.takeoff, takeoff)
      and result.frame_rate == frame_rate
  }

  claim if succeeds {
    (result.board is not none) == (takeoff.has_board and takeoff.height > 0.0)
  }

  claim if succeeds {
    result.changes.size == steps.size
      and identical(result.holds[0].pose, first)
      and every i, step in steps { identical(result.holds[i + 1].pose, step.pose) }
  }

  // Each change has its step's overshoot, and takes as long as it would with none.
  claim if succeeds {
    every i, step in steps {
      result.changes[i].overshoot == step.overshoot
        and identical(result.changes[i].seconds, rounded_seconds(step.seconds, frame_rate))
    }
  }

  claim if succeeds {
    result.least_frames[0] == takeoff.hold
      and every i, step in steps { result.least_frames[i + 1] == step.hold }
  }

  shape = body.shape(first)
  momentum = body.inertia(shape) * takeoff.rate()
  var holds: List<Hold> = [Hold.new(body, momentum, first)], changes = List<Change>()
  for i, step in steps {
    seconds = rounded_seconds(step.seconds, frame_rate)
    changes.push(Change.new(body, momentum, holds[i].pose, step.pose, seconds, step.overshoot))
    holds.push(Hold.new(body, momentum, step.pose))
  }

  start_height = takeoff.height + body.extent(shape, 180.0 - takeoff.angle)
  Routine {
    body,
    takeoff,
    frame_rate,
    board: takeoff.board(body, shape),
    holds,
    changes,
    least_frames: [takeoff.hold] + steps.map(step => step.hold),
    start_height,
  }
}

fn Takeoff.board(self, body: Figure, shape: Shape) -> Board? {
  if not (@has_board and @height > 0.0) { return none }
  Board.under(body, shape, @angle, @height, @ahead())
}

pub fn Routine.without_board(self) -> Routine {
  Routine { ..self, takeoff: Takeoff { ..@takeoff, has_board: false }, board: none }
}

// Returns where the center of mass is. It takes off at x = 0, and the landing surface is y = 0.
pub fn Routine.center_at(self, time: F64) -> Point {
  vec2(@takeoff.forward * time, @start_height + (@takeoff.up - gravity / 2.0 * time) * time)
}

// Returns the last moment at which a change leaves time for itself and for all that follows.
pub fn Routine.latest_start(self, change: Size) -> F64 { @falls_to(0.0) - @seconds_from(change) }

// Returns the most that the waits can add up to, if the last pose is to be reached.
pub fn Routine.spare_seconds(self) -> F64 { @falls_to(0.0) - @needs_from(0) }

// Returns the least time that a change takes, with all the changes and holds after it.
fn Routine.seconds_from(self, change: Size) -> F64 {
  @changes[change..].sum(later => F64(later.seconds))
    + @frames_as_seconds(@least_frames[change + 1..].sum(frames => Int(frames)))
}

// Returns the least time that a hold takes, with all the changes and holds after it.
pub fn Routine.needs_from(self, hold: Size) -> F64 { @least_seconds(hold) + @seconds_from(hold) }

pub fn Routine.least_seconds(self, hold: Size) -> F64 { @frames_as_seconds(@least_frames[hold]) }

fn Routine.frames_as_seconds(self, count: Int) -> F64 {
  film.to_seconds(count, @frame_rate else return 0.0)
}

pub fn Routine.has_holds(self) -> Bool { @least_frames.any(frames => frames > 0) }

// Returns how long it takes a point to move `distance` at the quickest, from `time` on, if it goes
// around the center of mass at up to `swing` meters a second.
pub fn Routine.time_to_cover(self, distance: F64, time: F64, swing: F64) -> F64 {
  speed = swing + vec2(@takeoff.forward, @takeoff.up - gravity * time).length()
  2.0 * distance / (speed + (speed * speed + 2.0 * gravity * distance).sqrt())
}

// Returns when the center of mass comes down through a height that it has reached.
pub fn Routine.falls_to(self, height: F64) -> F64 {
  (@takeoff.up + (@takeoff.up.powi(2) + 2.0 * gravity * (@start_height - height)).sqrt()) / gravity
}

// Returns the first moment, from `time` on, at which the center of mass is at most this high.
pub fn Routine.first_below(self, height: F64, time: F64) -> F64 {
  if @center_at(time).y > height { @falls_to(height) } else { time }
}
