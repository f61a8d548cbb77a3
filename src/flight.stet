// A routine flown with one timing, from its takeoff to its first touch of the surface or the
// board.
import ./board { Board }
import ./figure { Point, Pose, is_within_limits }
import ./film { FrameRate }
import ./routine { Routine }
import ./verdict { Degrees, Direction, Turn }

// How long to hold the pose that comes before a change, beyond the least that it has to be held. On
// frames, it's rounded to whole ones.
pub type Wait = F64 where it >= 0.0

// A hold or a change, by its position in the routine.
pub type Action = hold(Size) | change(Size)

// `angle` is the trunk's at the start. Angles are never wrapped, so they count whole turns too.
// On frames, `frame` counts those from the takeoff to the start.
pub data Stage { action: Action, start: F64, end: F64, angle: F64, frame: Int }

// The figure at one instant.
pub data Frame { time: F64, center: Point, angle: F64, rate: F64, pose: Pose }

// The stages are those that began before the landing, which is where the last of them ends. A
// flight that hits the board has its landing there.
pub type Flight { pub readonly stages: List<Stage>, pub readonly hits_board: Bool }
  claim is_in_order(@stages)

// Holds and changes take turns from the first hold on, and none is skipped.
pub spec fn is_in_order(stages: [Stage]) -> Bool {
  every i, stage in stages {
    match stage.action {
      :hold(n) => i == 2 * n
      :change(n) => i == 2 * n + 1
    }
  }
}

// On frames, each stage starts on a whole one as the stage before it ends, and no change starts
// until the hold before it has had its frames.
pub spec fn keeps_time(routine: Routine, stages: [Stage]) -> Bool {
  rate = routine.frame_rate else return true
  (every stage in stages { identical(stage.start, F64(stage.frame) / F64(rate)) })
    and (every i in 1..stages.size { identical(stages[i - 1].end, stages[i].start) })
    and every n in 0..stages.size / 2 {
      n < routine.least_frames.size
        and stages[2 * n + 1].frame - stages[2 * n].frame >= routine.least_frames[n]
    }
}

// The flight lasts until the frame on which the last hold has been kept for long enough.
pub spec fn Flight.has_held_last(self, routine: Routine) -> Bool {
  last = routine.changes.size
  (stage, least) = (@stages[2 * last], routine.least_frames[last])
  if routine.frame_rate is some(rate) and least > 0 {
    stage.end >= F64(stage.frame + least) / F64(rate)
  }
}

// Flies the routine, with a wait before each of its changes.
pub fn Flight.new(routine: Routine, waits: [Wait]) -> Flight {
  require waits.size == routine.changes.size
  claim if result.hits_board { routine.board is not none }
  claim keeps_time(routine, result.stages)

  var stages = List<Stage>()
  for stage in planned_stages(routine, waits) {
    if stage.first_touch(routine) is some(touch) {
      stages.push(Stage { ..stage, end: touch.time })
      return Flight { stages, hits_board: touch.is_board }
    }

    stages.push(stage)
  }

  panic("the last hold lasts until the center of mass is below the surface")
}

// Returns how far the outline would dip into the surface or the board before the last pose, if
// nothing stopped it. That's 0 for a timing whose flight reaches the last pose.
pub fn deepest_dip(routine: Routine, waits: [Wait]) -> F64 {
  var stages = planned_stages(routine, waits)
  last = stages.pop() else panic("a flight has a stage")
  if last.last_hold_ends(routine) is some(end) { stages.push(Stage { ..last, end }) }
  var deepest = depth_in_board(routine, stages)
  for stage in stages {
    var time = stage.start
    while time < stage.end {
      time = min(stage.next_look(routine, time), stage.end)
      deepest = max(deepest, stage.dip(routine, time))
    }
  }

  deepest
}

// Returns the stages as they would be if there were nothing to land on.
fn planned_stages(routine: Routine, waits: [Wait]) -> List<Stage> {
  claim is_in_order(result)
  claim keeps_time(routine, result)

  var stages = List<Stage>(), arrival = Arrival.at_takeoff(routine)
  for wait in waits {
    change = arrival.change_after(routine, wait)
    stages.push(arrival.hold_until(change.start))
    stages.push(change)
    arrival = arrival.next(routine, wait)
  }

  stages.push(arrival.hold_until(max(arrival.time, routine.falls_to(0.0))))
  stages
}

// The start of a hold. The rest of a flight doesn't depend on how the figure got there.
pub data Arrival { hold: Size, time: F64, angle: F64, frame: Int }

pub fn Arrival.at_takeoff(routine: Routine) -> Arrival {
  Arrival { hold: 0, time: 0.0, angle: routine.takeoff.angle, frame: 0 }
}

pub fn Arrival.hold_until(self, end: F64) -> Stage {
  Stage { action: :hold(@hold), start: @time, end, angle: @angle, frame: @frame }
}

pub fn Arrival.is_touching(self, routine: Routine) -> Bool {
  @hold_until(@time).is_touching(routine, @time)
}

pub fn Arrival.is_in_board(self, routine: Routine) -> Bool {
  routine.board is some(solid) and @hold_until(@time).look_at(routine, solid, @time).is_hit()
}

// Returns when the hold would first touch something, if it went on.
pub fn Arrival.deadline(self, routine: Routine) -> F64 {
  hold = @hold_until(routine.falls_to(0.0))
  hold.first_touch(routine)?.time else hold.end
}

// Returns the angle that the hold would have had at the takeoff, which is the same all through it.
pub fn Arrival.phase(self, routine: Routine) -> F64 { @angle - routine.holds[@hold].rate * @time }

pub fn Arrival.change_after(self, routine: Routine, wait: Wait) -> Stage {
  (hold, change) = (routine.holds[@hold], routine.changes[@hold])
  rate = routine.frame_rate else {
    start = @time + wait
    angle = @angle + hold.rate * wait
    return Stage { action: :change(@hold), start, end: start + change.seconds, angle, frame: 0 }
  }

  // The times come from the counts, so that no rounding adds up.
  frame = @frame + routine.least_frames[@hold] + film.to_frames(wait, rate)
  start = film.to_seconds(frame, rate)
  end = film.to_seconds(frame + routine.frames_in_change(@hold), rate)
  Stage { action: :change(@hold), start, end, angle: @angle + hold.rate * (start - @time), frame }
}

// Returns the start of the next hold, if this one is held for `wait` and nothing is in the way.
pub fn Arrival.next(self, routine: Routine, wait: Wait) -> Arrival {
  change = @change_after(routine, wait)
  Arrival {
    hold: @hold + 1,
    time: change.end,
    angle: change.angle + routine.changes[@hold].turn(),
    frame: change.frame + routine.frames_in_change(@hold),
  }
}

pub fn Flight.last_stage(self) -> Stage { @stages.last() else panic("a flight has a stage") }

pub fn Flight.seconds(self) -> F64 { @last_stage().end }

pub fn Flight.changes_begun(self) -> Size { @stages.size / 2 }

// Returns whether the figure had reached its last pose, and held it, by the time that it landed.
pub fn Flight.is_complete(self, routine: Routine) -> Bool {
  stage = @last_stage()
  if stage.action != :hold(routine.changes.size) { return false }
  stage.end >= (stage.last_hold_ends(routine) else return true)
}

// If the last pose has to be kept for some frames, from this stage's first, returns when they end.
fn Stage.last_hold_ends(self, routine: Routine) -> F64? {
  least = routine.least_frames[routine.changes.size]
  if least == 0 { none } else { film.to_seconds(@frame + least, try routine.frame_rate) }
}

// Returns the trunk's whole rotation, from the takeoff to the landing.
pub fn Flight.turn(self, routine: Routine, direction: Direction) -> Turn {
  rotation = F64(direction.sign) * (@landing(routine).angle - routine.takeoff.angle)
  Degrees.from_float(rotation, :half_even) else panic("a flight's turn is finite")
}

// Many timings land exactly. This favors the one that gives every pose time to be seen.
pub fn Flight.poise(self) -> F64 {
  @stages.sum(stage => if stage.action is :hold(_) {
    (stage.end - stage.start).sqrt()
  } else {
    0.0
  })
}

pub fn Flight.frame_at(self, routine: Routine, time: F64) -> Frame {
  require 0.0 <= time <= @seconds()

  // No joint is ever past its limit.
  claim is_within_limits(routine.body, result.pose)

  // Neither the timing nor the pose has any say in where the center of mass is.
  claim identical(result.center, routine.center_at(time))

  // A picture's last frame is the landing that's judged.
  claim if identical(time, @seconds()) { identical(result, @landing(routine)) }

  if time == @seconds() { return @last_stage().frame_at(routine, time) }
  @stages[@stages.partition_point(stage => stage.start <= time) - 1].frame_at(routine, time)
}

// Returns the figure on each whole frame before the landing, from the takeoff on.
pub fn Flight.whole_frames(self, routine: Routine, rate: FrameRate) -> List<Frame> {
  claim every i, frame in result {
    identical(frame, @frame_at(routine, film.to_seconds(i, rate)))
  }

  claim not (film.to_seconds(result.size, rate) < @seconds())

  var frames = List<Frame>()
  while film.to_seconds(frames.size, rate) < @seconds() {
    frames.push(@frame_at(routine, film.to_seconds(frames.size, rate)))
  }

  frames
}

pub fn Flight.landing(self, routine: Routine) -> Frame {
  claim is_within_limits(routine.body, result.pose)

  @last_stage().frame_at(routine, @seconds())
}

fn Stage.frame_at(self, routine: Routine, time: F64) -> Frame {
  (angle, rate) = @angle_and_rate(routine, time)
  pose = match @action {
    :hold(i) => routine.holds[i].pose
    :change(i) => routine.changes[i].pose_at(time - @start)
  }

  Frame { time, center: routine.center_at(time), angle, rate, pose }
}

fn Stage.angle_and_rate(self, routine: Routine, time: F64) -> (F64, F64) {
  match @action {
    :hold(i) => (@angle + routine.holds[i].rate * (time - @start), routine.holds[i].rate)
    :change(i) => {
      sample = routine.changes[i].sample_at(time - @start)
      (@angle + sample.turn, sample.rate)
    }
  }
}

// Between two looks for a touch, the figure turns by about this many degrees at most. A graze that
// falls between them is a few ten-thousandths of the figure's size deep.
const max_unseen_turn = 2.0
const min_looks_per_change = 64.0
const bisections = 32

pub data Touch { time: F64, is_board: Bool }

pub fn Stage.first_touch(self, routine: Routine) -> Touch? {
  hit = @first_hit(routine)
  landing = Stage { ..self, end: hit else @end }.first_landing(routine)
  if landing is some(time) { return Touch { time, is_board: false } }
  Touch { time: try hit, is_board: true }
}

fn Stage.first_landing(self, routine: Routine) -> F64? {
  var clear = @start
  while clear < @end {
    next = min(@next_look(routine, clear), @end)
    if @is_touching(routine, next) {
      return bisect(clear, next, time => @is_touching(routine, time))
    }

    clear = next
  }

  none
}

// Returns the moment between these two at which a touch begins.
fn bisect(clear: F64, touching: F64, is_touching: fn(F64) -> Bool) -> F64 {
  var before = clear, after = touching
  for _ in 0..bisections {
    middle = (before + after) / 2.0
    if is_touching(middle) { after = middle } else { before = middle }
  }

  after
}

// Falling needs no small steps, since a parabola is lowest at one end of any span of time.
fn Stage.next_look(self, routine: Routine, time: F64) -> F64 {
  var step = max_unseen_turn / @angle_and_rate(routine, time).1.abs()
  var reach = 0.0
  match @action {
    :hold(i) => reach = routine.holds[i].reach
    :change(i) => {
      reach = routine.body.max_reach()
      looks = min_looks_per_change * F64(routine.changes[i].sharpness())
      step = min(step, routine.changes[i].seconds / looks)
    }
  }

  is_out_of_reach = routine.center_at(time).y > reach
  if is_out_of_reach { max(time + step, routine.falls_to(reach)) } else { time + step }
}

fn Stage.is_touching(self, routine: Routine, time: F64) -> Bool { @dip(routine, time) > 0.0 }

// Returns how far the outline's lowest point is below the surface.
fn Stage.dip(self, routine: Routine, time: F64) -> F64 {
  down = 180.0 - @angle_and_rate(routine, time).0
  depth = match @action {
    :hold(i) => routine.body.extent(routine.holds[i].shape, down)
    :change(i) => {
      pose = routine.changes[i].pose_at(time - @start)
      routine.body.extent(routine.body.shape(pose), down)
    }
  }

  depth - routine.center_at(time).y
}

// The board has no thickness, so looks at fixed steps could fall on both sides of it. Instead each
// comes before any limb could have closed its gap and gone this much further. To get through the
// board, even the thinnest limb has to go a millimeter.
const max_unseen_depth = 0.0008

fn Stage.first_hit(self, routine: Routine) -> F64? {
  solid = try routine.board
  var clear = @start, next = @start
  while clear < @end {
    look = @look_at(routine, solid, next)
    if look.is_hit() {
      return bisect(clear, next, time => @look_at(routine, solid, time).is_hit())
    }

    clear = next
    next = min(look.next(routine, clear, 0.0), @end)
  }

  none
}

// Returns about how far these stages would take a limb into the board, which is 0 if they clear it.
pub fn depth_in_board(routine: Routine, stages: [Stage]) -> F64 {
  solid = routine.board else return 0.0
  var deepest = 0.0
  for stage in stages {
    var time = stage.start
    loop {
      look = stage.look_at(routine, solid, time)
      if look.is_hit() { deepest = max(deepest, -look.gap) }
      if time == stage.end { break }

      // There's no need to look again until a limb could be half as deep again.
      time = min(look.next(routine, time, 1.5 * deepest), stage.end)
    }
  }

  deepest
}

// The outline is at least `gap` from the board, and `swing` is how fast its turning can close that.
data Look { gap: F64, swing: F64 }

// Standing on the board is no hit.
fn Look.is_hit(self) -> Bool { @gap < -board.rounding }

// Returns when to look again, so that nothing much deeper than `depth` goes unseen.
fn Look.next(self, routine: Routine, time: F64, depth: F64) -> F64 {
  time + routine.time_to_cover(@gap + depth + max_unseen_depth, time, @swing)
}

fn Stage.look_at(self, routine: Routine, solid: Board, time: F64) -> Look {
  (reach, swing) = match @action {
    :hold(i) =>
      (routine.holds[i].reach, routine.holds[i].rate.abs().to_radians() * routine.holds[i].reach)
    :change(i) => (routine.changes[i].max_reach, routine.changes[i].max_speed)
  }

  center = routine.center_at(time)
  if solid.distance(center) > reach {
    return Look { gap: solid.distance(center) - reach, swing: 0.0 }
  }

  angle = @angle_and_rate(routine, time).0
  gap = match @action {
    :hold(i) => solid.gap(routine.body, routine.holds[i].shape, center, angle)
    :change(i) => {
      pose = routine.changes[i].pose_at(time - @start)
      solid.gap(routine.body, routine.body.shape(pose), center, angle)
    }
  }

  Look { gap, swing }
}
