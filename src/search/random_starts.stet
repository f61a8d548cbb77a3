// Finds timings that no clear path leads to: those that only just get past the board, and those
// that hit it or land before their last pose.
//
// The error jumps wherever a limb just misses something, so there are many valleys. This scatters
// trials over all the timings, and follows the most promising valleys down. A trial that falls
// short of the goal is ranked by how far, which leads to windows that are too narrow for any trial
// to hit.
import random
import ../film
import ../flight { Flight }
import ../plan { Wait }
import ../routine { Routine }
import ../touch
import ../verdict { Degrees, Request, Verdict }

// What a flight has to do before its error counts, from the best kind of attempt to the worst.
pub table Goal | needs_last_pose: Bool | avoids_board: Bool {
  finish_clear | true                  | true
  finish       | true                  | false
  clear        | false                 | true
  anything     | false                 | false
}

pub fn Goal.is_met_by(self, judged: Verdict) -> Bool {
  (judged.is_complete or not @needs_last_pose) and not (judged.hits_board and @avoids_board)
}

const scattered = 1024
const valley_width = 0.04  // As a share of the time that the waits can take.
const valleys = 10
const first_steps = 120
const finalists = 3
const last_steps = 500

fn finest_step(routine: Routine) -> F64 { film.to_seconds(1, routine.frame_rate else return 1e-5) }

// Returns timings that may meet the goal and land closer than `to_beat`.
pub fn timings(routine: Routine, goal: Goal, to_beat: Verdict) -> List<List<Wait>> {
  span = if goal.needs_last_pose { routine.spare_seconds() } else { routine.falls_to(0.0) }
  if span <= 0.0 or routine.changes.is_empty() { return [] }

  flown = if goal.avoids_board { routine.without_board() } else { routine }
  below_board = if routine.board is some(solid) {
    solid.end.y - routine.body.max_reach()
  } else {
    0.0
  }

  early = min(span, routine.falls_to(below_board))
  var course = Course {
    routine,
    flown,
    goal,
    request: to_beat.request,
    span,
    early,
    rng: random.new(0),
  }

  var trials = course.scatter()
  if goal.is_met_by(to_beat) {
    trials.retain(
      trial => verdict.to_float(trial.error - to_beat.error().abs()) <= course.valley_turn()
    )

    // The clear paths are all that there is, unless the board was in their way.
    if goal == :finish_clear and trials.all(trial => trial.hit_depth == 0.0) { return [] }
  }

  starts = course.valley_floors(trials)
  course.descend(starts.filter(trial => trial.shortfall() == 0.0))
    + course.descend(starts.filter(trial => trial.shortfall() > 0.0))
}

// `hit_depth` is how far it goes into a board that it has to avoid, and `touch_depth` how far into
// whatever keeps it from a last pose that it needs.
data Trial { waits: List<Wait>, hit_depth: F64, touch_depth: F64, error: Degrees, poise: F64 }

fn Trial.shortfall(self) -> F64 { @hit_depth + @touch_depth }

fn Trial.rank(self) -> (F64, Int, F64) { (@shortfall(), @error.units, -@poise) }

// Returns whether each change starts within `seconds` of when it does in the other trial.
fn Trial.is_within(self, seconds: F64, other: Trial) -> Bool {
  var lead = 0.0
  for i, wait in @waits {
    lead += wait - other.waits[i]
    if lead.abs() > seconds { return false }
  }

  true
}

// To avoid the board, trials are `flown` without it, which shows how they'd land if they cleared
// it. The seed is fixed, so a leap always gets the same timing.
data Course {
  routine: read Routine,
  flown: Routine,
  goal: Goal,
  request: Request,
  span: F64,   // The most that the waits can add up to.
  early: F64,  // The part of that in which the board may be in reach, which gets more trials.
  rng: random.Rng,
}

fn Course.trial(self, waits: [Wait]) -> Trial {
  path = Flight.new(@flown, waits)
  is_cut_short = @goal.needs_last_pose and not path.is_complete(@flown)
  Trial {
    waits: trimmed(@routine, waits, path),
    hit_depth: if @goal.avoids_board { touch.deepest_hit(@routine, path.stages) } else { 0.0 },
    touch_depth: if is_cut_short { touch.depth_before_last_pose(@flown, waits) } else { 0.0 },
    error: (path.turn(@flown, @request.direction) - @request.turn).abs(),
    poise: path.poise(),
  }
}

// Drops the waiting that would come after the landing, so that any small step makes a difference.
fn trimmed(routine: Routine, waits: [Wait], path: Flight) -> List<Wait> {
  List.filled_by(waits.size, i => {
    hold = path.stages.get(2 * i) else return 0.0
    waited = max(hold.end - hold.start - routine.least_seconds(i), 0.0)
    min(waits[i], waited + finest_step(routine))
  })
}

// The most and the least rotation come from spending all the time in one or two holds, so most
// trials wait in only a few.
fn Course.scatter(edit self) -> List<Trial> {
  changes = @routine.changes
  reachable = List
    .filled_by(changes.size, i => i)
    .filter(i => changes[..i].sum(change => F64(change.seconds)) < @routine.falls_to(0.0))
  var trials = List<Trial>()
  for _ in 0..scattered {
    var count = 1
    while count < reachable.size and @rng.chance(0.7) { count += 1 }
    var cuts: List<F64> = [0.0], waits = List.filled(changes.size, Wait(0.0))
    for _ in 0..count {
      cuts.push((if @rng.chance(0.5) { @early } else { @span }) * @rng.float())
    }

    cuts.sort_by(cut => cut)
    for i, hold in @rng.sample(reachable, count).sorted() { waits[hold] = cuts[i + 1] - cuts[i] }
    trials.push(@trial(waits))
  }

  trials
}

// Returns about how much less error there can be at the bottom of a valley than at its side.
fn Course.valley_turn(self) -> F64 {
  fastest = @routine.holds.map(hold => hold.rate.abs()).max() else panic("there's a first hold")
  fastest * valley_width * @span
}

// Returns the trials that have no better one near them, best first.
fn Course.valley_floors(self, trials: [Trial]) -> List<Trial> {
  ranked = trials.sorted_by(trial => trial.rank())
  var floors = List<Trial>()
  for i, trial in ranked {
    if not ranked[..i].any(better => better.is_within(valley_width * @early, trial)) {
      floors.push(trial)
    }
  }

  floors
}

// Takes the first few starts a little way down, and the best of those to the bottom.
fn Course.descend(edit self, starts: [Trial]) -> List<List<Wait>> {
  var leaders = List<Trial>(), found = List<List<Wait>>()
  for start in starts.first_items(valleys) { leaders.push(@improve(start, first_steps)) }
  leaders.sort_by(trial => trial.rank())
  for leader in leaders.first_items(finalists) { found.push(@improve(leader, last_steps).waits) }
  found
}

// Tries ever smaller steps, and keeps those that help. The best timing is usually at the end of an
// edge that few random steps stay on, so every third step carries on the way that it has been
// going.
fn Course.improve(edit self, take start: Trial, steps: Int) -> Trial {
  widest = valley_width * @early
  var best = start, trail = List<List<Wait>>()
  for step in 0..steps {
    progress = F64(step) / F64(steps) * (0.5 + 0.5 * @rng.float())
    waits = if step % 3 == 2 and @rng.choice(trail.last_items(8)) is some(earlier) {
      onward(earlier, best.waits, 2.0 * @rng.float())
    } else {
      @nudged(best.waits, widest * (finest_step(@routine) / widest).pow(progress))
    }

    next = @trial(waits)
    if next.rank() < best.rank() { trail.push(replace(edit best, next).waits) }
  }

  best
}

fn onward(earlier: [Wait], now: [Wait], stretch: F64) -> List<Wait> {
  List.filled_by(now.size, i => max(now[i] + stretch * (now[i] - earlier[i]), 0.0))
}

// Changes two or three waits. Half the time, one gives up what the last gained, so that the changes
// after both stay where they were.
fn Course.nudged(edit self, waits: [Wait], seconds: F64) -> List<Wait> {
  var moved = copy waits, gained = 0.0
  for _ in 0..@rng.between(2, 3) {
    (hold, shift) = (@rng.below(waits.size), seconds * @rng.normal())
    moved[hold] = max(moved[hold] + shift - gained, 0.0)
    gained = if @rng.chance(0.5) { shift } else { 0.0 }
  }

  moved
}
