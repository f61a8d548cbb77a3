// Goes through the timings on frames that land clear and in their last pose, even when they're far
// too many to fly.
//
// Whole frames turn the figure in coarse steps, so the timings that land well may be nowhere near
// those that almost do. But two things leave few to follow:
// - The figure can only land at a given angle at about one time, so its last hold has to have about
//   one phase. Arithmetic shows whether the frames that are left can add up to that.
// - Timings that reach a hold with one phase go on alike, so only the earliest is followed. That
//   saves most of them, if a pose is held more than once.
import ../film { FrameRate }
import ../plan { Arrival, Stage, Wait }
import ../routine { Routine }
import ../touch
import ../verdict { Degrees, Direction, Request, Verdict }

// The solver gives up after this much work, so that it takes less time than the rest of the search.
// The unit is one call of `can_add_up`.
const max_work = 6_000_000
const work_per_wait = 4
const work_per_look = 20
const work_per_stage = 200

// A hold that's being followed. It touches nothing until `deadline`, and `tried` counts its waits.
data Branch { arrival: Arrival, deadline: F64, tried: Size = 0 }

// The solver goes through the timings twice: for one that's accepted, and then for one that beats
// the closest miss so far.
type Pass = for_landing | to_beat(Verdict)

pub type Solver {
  routine: read Routine,
  rate: FrameRate,
  steps: List<List<F64>>,  // The `phase_steps` from each hold on.
  pass: Pass = :for_landing,
  aim: Aim,  // What that pass is looking for.
  path: List<Branch> = [],
  followed: Map<(Size, Int), List<Branch>> = Map(),  // By hold and phase.
  work_left: Int = max_work,
}

pub fn Solver.new(routine: Routine, rate: FrameRate, request: Request) -> Solver {
  require routine.changes.size > 0

  steps = List.filled_by(routine.holds.size, hold => phase_steps(routine, rate, hold))
  var solver = Solver { routine, rate, steps, aim: Aim.to_be_accepted(routine, request) }
  solver.start()
  solver
}

// Returns another timing that may do better than the best so far, until that's accepted.
pub fn Solver.next_timing(edit self, best: Verdict) -> List<Wait>? {
  if best.is_accepted() { return none }
  match @pass {
    :for_landing => {
      if @advance() is some(timing) { return timing }
      @start_second_pass(best)
    }
    :to_beat(miss) => if miss != best { @aim_to_beat(best) }
  }

  @advance()
}

fn Solver.start_second_pass(edit self, miss: Verdict) {
  @work_left /= 3  // A closer miss is worth less than a landing.
  @aim_to_beat(miss)
  @start()
}

fn Solver.aim_to_beat(edit self, miss: Verdict) {
  (@pass, @aim) = (:to_beat(miss), Aim.closer_than(@routine, miss))
}

fn Solver.start(edit self) {
  @followed.clear()
  @path = [@follow(Arrival.at_takeoff(@routine))]
}

// Goes on to the next timing that reaches the last hold within the aim, with nothing in its way.
fn Solver.advance(edit self) -> List<Wait>? {
  while not @path.is_empty() and @work_left > 0 {
    edit branch = @path[@path.size - 1]
    wait = film.to_seconds(branch.tried, @rate)
    branch.tried += 1
    (change, next) = branch.arrival.change_after(@routine, wait)
    is_late = change.start > branch.deadline or @spare_seconds(next) < 0.0
    @work_left -= work_per_wait
    if is_late {
      _ = @path.pop()
    } else if @may_meet_aim(next) and not @has_followed(next) and @is_clear(change, next) {
      reached = @follow(next)
      if next.hold == @routine.changes.size {
        @work_left -= work_per_stage * (2 * next.hold + 1)  // It's about to be flown.
        return @path.map(held => Wait(film.to_seconds(held.tried - 1, @rate)))
      }

      @path.push(reached)
    }
  }

  none
}

// Returns the most that the waits can add up to, from this hold on.
fn Solver.spare_seconds(self, arrival: Arrival) -> F64 {
  @aim.latest - arrival.time() - @routine.needs_from(arrival.hold)
}

fn Solver.may_meet_aim(edit self, arrival: Arrival) -> Bool {
  var last = arrival
  while last.hold < @routine.changes.size { last = last.next(@routine, 0.0) }
  @work_left -= last.hold - arrival.hold

  phase = last.phase(@routine)
  frames = (@spare_seconds(arrival) * F64(@rate)).to_int() else panic("a flight ends")
  can_add_up(@steps[arrival.hold], frames, @aim.low - phase, @aim.high - phase, edit @work_left)
}

// Returns what a frame of waiting adds to the last hold's phase, for each pose from this hold on.
fn phase_steps(routine: Routine, rate: FrameRate, hold: Size) -> List<F64> {
  last = routine.holds[routine.changes.size]
  var steps = List<F64>()
  for held in routine.holds[hold..] {
    if held.rate != last.rate { steps.push_unique((held.rate - last.rate) / F64(rate)) }
  }

  steps
}

// Returns whether up to `count` steps, each of one of these sizes, can make from `low` to `high`.
fn can_add_up(steps: [F64], count: Int, low: F64, high: F64, edit work_left: Int) -> Bool {
  work_left -= 1
  if low <= 0.0 <= high { return true }

  // Unless both ends are below 0, they're both above it.
  nearest = if high < 0.0 { high } else { low }
  if not steps.any(step => step * F64(count) / nearest >= 1.0) { return false }

  step = steps[0]
  if steps.size == 1 {
    return min(low / step, high / step).ceil() <= max(low / step, high / step)
  }

  for taken in 0..=count {
    if work_left <= 0 { break }
    sum = step * F64(taken)
    if can_add_up(steps[1..], count - taken, low - sum, high - sum, edit work_left) { return true }
  }

  false
}

fn Solver.is_clear(edit self, change: Stage, next: Arrival) -> Bool {
  passage = touch.passage(@routine, change, next)
  @work_left -= work_per_look
  if passage != :ends_touching { @work_left -= work_per_stage }
  passage == :clear
}

fn Solver.follow(edit self, arrival: Arrival) -> Branch {
  @work_left -= work_per_stage
  branch = Branch { arrival, deadline: touch.deadline(@routine, arrival) }
  @followed.get_or_insert(@key(arrival), []).push(branch)
  branch
}

// Returns whether an earlier arrival becomes this one just by waiting.
fn Solver.has_followed(self, arrival: Arrival) -> Bool {
  @followed.get(@key(arrival)) is some(branches)
    and branches.any(branch => branch.arrival.time() <= arrival.time() < branch.deadline)
}

// Phases within a millionth of a degree differ only by rounding.
fn Solver.key(self, arrival: Arrival) -> (Size, Int) {
  (arrival.hold, (arrival.phase(@routine) * 1e6).round().to_int() else panic("a phase is finite"))
}

// Bounds on the last hold's phase, and on the time of the landing, that every good landing meets.
data Aim { low: F64, high: F64, latest: F64 }

const sample_turn = 0.1
const min_samples = 16

fn Aim.to_be_accepted(routine: Routine, request: Request) -> Aim {
  (least, most) = request.accepted_turns()
  Aim.between(routine, request.direction, least, most)
}

fn Aim.closer_than(routine: Routine, miss: Verdict) -> Aim {
  if miss.hits_board or not miss.is_complete {
    return Aim { low: -F64.infinity(), high: F64.infinity(), latest: routine.falls_to(0.0) }
  }

  (request, error) = (miss.request, miss.error().abs() - 0.01)
  Aim.between(routine, request.direction, request.turn - error, request.turn + error)
}

// Aims for the landings whose turn is from `least` to `most`.
fn Aim.between(routine: Routine, direction: Direction, least: Degrees, most: Degrees) -> Aim {
  (last, ready) = (routine.holds[routine.changes.size], routine.needs_from(0))
  from = verdict.to_float(least) - verdict.max_rounding
  to = verdict.to_float(most) + verdict.max_rounding

  // The outline's depth repeats with each whole turn, so the extremes are within one of each end.
  span = min(to - from, 360.0)
  samples = max((span / sample_turn).to_int() else panic("it's at most 3,600"), min_samples)
  step = span / F64(samples)
  blur = last.reach * step.to_radians()  // The most that the depth changes between two samples.
  var aim = Aim { low: F64.infinity(), high: -F64.infinity(), latest: 0.0 }
  for i in 0..=samples {
    for turn in [from + step * F64(i), to - step * F64(i)] {
      angle = routine.takeoff.angle + F64(direction.sign) * turn
      depth = routine.body.extent(last.shape, 180.0 - angle)
      latest = routine.falls_to(depth - blur)
      if latest.is_nan() { continue }  // The figure is never high enough to be at this angle.
      aim.latest = max(aim.latest, latest)
      for time in [routine.first_below(depth + blur, ready), latest] {
        phase = angle - last.rate * time
        (aim.low, aim.high) = (min(aim.low, phase), max(aim.high, phase))
      }
    }
  }

  aim
}
