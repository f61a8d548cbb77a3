// Finds where a figure touches the surface or the board.
//
// Each word here has one meaning. The outline *dips* below the surface, it *hits* the board, and a
// *touch* is either of those.
import ./board { Board }
import ./motion
import ./plan { Arrival, Stage, Wait }
import ./routine { Routine }

pub data Touch { time: F64, is_board: Bool }

pub fn first(routine: Routine, stage: Stage) -> Touch? {
  hit = first_hit(routine, stage)
  until_hit = Stage { ..stage, end: hit else stage.end }
  if first_dip(routine, until_hit) is some(time) { return Touch { time, is_board: false } }
  Touch { time: try hit, is_board: true }
}

// Whether a change gets through to the hold after it, and if not, how that was seen.
pub type Passage = clear | ends_touching | touches_on_the_way

pub fn passage(routine: Routine, change: Stage, next: Arrival) -> Passage {
  // Most changes that touch are still touching at their end, which is much quicker to see.
  if is_touching(routine, next.hold_until(next.time()), next.time()) { return :ends_touching }
  if first(routine, change) is none { :clear } else { :touches_on_the_way }
}

fn is_touching(routine: Routine, stage: Stage, time: F64) -> Bool {
  is_dipping(routine, stage, time)
    or (routine.board is some(solid) and look_at_board(routine, stage, solid, time).is_hit())
}

// Returns when a hold would first touch something, if it went on.
pub fn deadline(routine: Routine, arrival: Arrival) -> F64 {
  hold = arrival.hold_until(routine.falls_to(0.0))
  first(routine, hold)?.time else hold.end
}

// Returns how far the outline would go into the surface or the board before the last pose, if
// nothing stopped it. That's 0 for a timing whose flight reaches the last pose.
pub fn depth_before_last_pose(routine: Routine, waits: [Wait]) -> F64 {
  var stages = plan.lay_out(routine, waits)
  last = stages.pop() else panic("a flight has a stage")
  if last.last_hold_ends(routine) is some(end) { stages.push(Stage { ..last, end }) }
  max(deepest_hit(routine, stages), deepest_dip(routine, stages))
}

const bisections = 32

// Returns the moment between these two at which a touch begins.
fn bisect(clear: F64, touching: F64, touches_at: fn(F64) -> Bool) -> F64 {
  var before = clear, after = touching
  for _ in 0..bisections {
    middle = (before + after) / 2.0
    if touches_at(middle) { after = middle } else { before = middle }
  }

  after
}

// Between two looks for a dip, the trunk turns by about this many degrees at most. A graze that
// falls between them is a few ten-thousandths of the figure's size deep, or more if a limb swings
// far in one change.
const max_unseen_turn = 2.0
const min_looks_per_change = 64.0

fn first_dip(routine: Routine, stage: Stage) -> F64? {
  var clear = stage.start
  while clear < stage.end {
    next = min(next_look_for_dip(routine, stage, clear), stage.end)
    if is_dipping(routine, stage, next) {
      return bisect(clear, next, time => is_dipping(routine, stage, time))
    }

    clear = next
  }

  none
}

// Returns about how far these stages would take a limb below the surface, which is 0 if they stay
// above it.
fn deepest_dip(routine: Routine, stages: [Stage]) -> F64 {
  var deepest = 0.0
  for stage in stages {
    var time = stage.start
    while time < stage.end {
      time = min(next_look_for_dip(routine, stage, time), stage.end)
      deepest = max(deepest, dip(routine, stage, time))
    }
  }

  deepest
}

// Falling needs no small steps, since a parabola is lowest at one end of any span of time.
fn next_look_for_dip(routine: Routine, stage: Stage, time: F64) -> F64 {
  var step = max_unseen_turn / motion.angle_and_rate(routine, stage, time).1.abs()
  var reach = 0.0
  match stage.action {
    :hold(i) => reach = routine.holds[i].reach
    :change(i) => {
      reach = routine.body.max_reach()
      looks = min_looks_per_change * F64(routine.changes[i].sharpness())
      step = min(step, routine.changes[i].seconds / looks)
    }
  }

  is_out_of_reach = routine.center_at(time).y > reach
  if is_out_of_reach { max(time + step, routine.falls_to(reach)) } else { time + step }
}

fn is_dipping(routine: Routine, stage: Stage, time: F64) -> Bool { dip(routine, stage, time) > 0.0 }

// Returns how far the outline's lowest point is below the surface.
fn dip(routine: Routine, stage: Stage, time: F64) -> F64 {
  down = 180.0 - motion.angle_and_rate(routine, stage, time).0
  depth = motion.measure_shape(routine, stage, time, shape => routine.body.extent(shape, down))
  depth - routine.center_at(time).y
}

// The board has no thickness, so looks at fixed steps could fall on both sides of it. Instead each
// comes before any limb could have closed its gap and gone this much further. To get through the
// board, even the thinnest limb has to go a millimeter.
const max_unseen_depth = 0.0008

fn first_hit(routine: Routine, stage: Stage) -> F64? {
  solid = try routine.board
  var clear = stage.start, next = stage.start
  while clear < stage.end {
    look = look_at_board(routine, stage, solid, next)
    if look.is_hit() {
      return bisect(clear, next, time => look_at_board(routine, stage, solid, time).is_hit())
    }

    clear = next
    next = min(look.next(routine, clear, 0.0), stage.end)
  }

  none
}

// Returns about how far these stages would take a limb into the board, which is 0 if they clear it.
pub fn deepest_hit(routine: Routine, stages: [Stage]) -> F64 {
  solid = routine.board else return 0.0
  var deepest = 0.0
  for stage in stages {
    var time = stage.start
    loop {
      look = look_at_board(routine, stage, solid, time)
      if look.is_hit() { deepest = max(deepest, -look.gap) }
      if time == stage.end { break }

      // There's no need to look again until a limb could be half as deep again.
      time = min(look.next(routine, time, 1.5 * deepest), stage.end)
    }
  }

  deepest
}

// The outline is at least `gap` from the board, and `swing` is how fast its turning can close that.
data Look { gap: F64, swing: F64 }

// Standing on the board is no hit.
fn Look.is_hit(self) -> Bool { @gap < -board.rounding }

// Returns when to look again, so that nothing much deeper than `depth` goes unseen.
fn Look.next(self, routine: Routine, time: F64, depth: F64) -> F64 {
  time + routine.time_to_cover(@gap + depth + max_unseen_depth, time, @swing)
}

fn look_at_board(routine: Routine, stage: Stage, solid: Board, time: F64) -> Look {
  (reach, swing) = match stage.action {
    :hold(i) =>
      (routine.holds[i].reach, routine.holds[i].rate.abs().to_radians() * routine.holds[i].reach)
    :change(i) => (routine.changes[i].max_reach, routine.changes[i].max_speed)
  }

  center = routine.center_at(time)
  if solid.distance(center) > reach {
    return Look { gap: solid.distance(center) - reach, swing: 0.0 }
  }

  angle = motion.angle_and_rate(routine, stage, time).0
  gap = motion.measure_shape(
    routine,
    stage,
    time,
    shape => solid.gap(routine.body, shape, center, angle),
  )
  Look { gap, swing }
}
