// Searches for when to change pose, so that the figure lands as requested.
//
// It has six stages, each of which finds timings that those before it can't. They only propose
// timings, and `Search.fly` judges each one and keeps the best. In order, they try:
// 1. Every timing, if the leap is on frames. Unless they're too many, that ends the search.
// 2. Two dials, which set all the waits at once. That's enough in clear air, so if it lands the
//    leap, the search ends here.
// 3. Clear paths, which set the waits one by one. Near the surface or the board each wait matters,
//    since a limb may brush either in mid-flight.
// 4. Narrow gaps, where a timing only just gets past the surface between two that were tried.
// 5. Random starts, for timings that the board gets in the way of or that don't reach the last
//    pose.
// 6. Frame sums, which work out by arithmetic which whole frames can add up to the turn.
//
// The last three only run while the best is still a miss. The dials are in this file, and each
// other stage has a module of its name in search/.
import ./film { FrameRate }
import ./flight { Flight }
import ./plan { Wait, keeps_time }
import ./routine { Routine }
import ./search/clear_paths { Detail, Window }
import ./search/every_timing
import ./search/frame_sums
import ./search/narrow_gaps
import ./search/random_starts { Goal }
import ./verdict { Degrees, Request, Verdict }

// A flight, with the verdict on its landing.
pub type Attempt { pub readonly flight: Flight, pub readonly verdict: Verdict }

// The verdict answers this request, and it's about the last frame of the flight that's beside it.
pub spec fn Attempt.is_judged_by(self, routine: Routine, request: Request) -> Bool {
  opaque  // Most proofs only pass this along, and leeway.stet's gets lost if it looks inside.

  landing = @flight.landing(routine)
  sign = if request.direction == :clockwise { 1.0 } else { -1.0 }
  @verdict.request == request
    and Degrees.from_float(sign * (landing.angle - routine.takeoff.angle), :half_even)
      == @verdict.turn
    and @verdict.is_complete
      == (@flight.stages.size == 2 * routine.changes.size + 1 and @flight.has_held_last(routine))
    and @verdict.hits_board == @flight.hits_board
    and keeps_time(routine, @flight.stages)
    and if @verdict.is_complete {
      identical(landing.pose, routine.holds[routine.changes.size].pose)
    }
}

pub fn Attempt.new(routine: Routine, request: Request, waits: [Wait]) -> Attempt {
  claim result.is_judged_by(routine, request)

  flight = Flight.new(routine, waits)
  turn = flight.turn(routine, request.direction)
  is_complete = flight.is_complete(routine)
  Attempt { flight, verdict: Verdict { request, turn, is_complete, hits_board: flight.hits_board } }
}

fn Attempt.beats(self, other: Attempt) -> Bool {
  if @verdict.is_closer_than(other.verdict) { return true }
  not other.verdict.is_closer_than(@verdict) and @flight.poise() > other.flight.poise()
}

// Returns the best attempt that it can find, which is a miss if none is accepted.
pub fn best_attempt(routine: Routine, request: Request) -> Attempt {
  // A leap that hits the board is never accepted.
  claim if result.flight.hits_board { not result.verdict.is_accepted() }

  // No accepted leap cuts a hold short.
  claim if result.verdict.is_accepted() {
    result.flight.changes_begun() == routine.changes.size
      and keeps_time(routine, result.flight.stages)
      and result.flight.has_held_last(routine)
  }

  // No timing that was flown did better. So a leap is never called a miss if one was accepted.
  claim is_best_so_far(result)

  claim result.is_judged_by(routine, request)

  at_once = Attempt.new(routine, request, waits(routine, 0.0, 0.0))
  var search = Search { routine, request, best: at_once }
  if routine.frame_rate is some(rate) and search.try_every_timing(rate) { return search.best }

  dialed = search.try_dial(:total)
  if search.best.verdict.is_accepted() { return search.best }

  search.try_clear_paths(dialed)
  search.try_narrow_gaps()
  search.try_random_starts()
  if routine.frame_rate is some(rate) { search.try_frame_sums(rate) }
  search.best
}

// No timing that has been flown did better.
spec fn is_best_so_far(best: Attempt) -> Bool {
  every Attempt.new(_, _, _) returned tried { verdict.is_as_good(best.verdict, tried.verdict) }
}

spec fn keeps_best(earlier: Search, now: Search) -> Bool {
  identical(now.routine, earlier.routine)
    and now.request == earlier.request
    and verdict.is_as_good(now.best.verdict, earlier.best.verdict)
    and is_best_so_far(now.best)
    and (identical(now.best, earlier.best) or now.best.is_judged_by(now.routine, now.request))
}

// However a timing is thought of, it's flown by `fly`, which keeps the best of them all.
type Search { routine: read Routine, request: Request, best: Attempt }

fn Search.fly(edit self, timing: [Wait]) -> Attempt {
  claim keeps_best(old self, self)

  attempt = Attempt.new(@routine, @request, timing)
  if attempt.beats(@best) { @best = attempt }
  attempt
}

// The first stage gives up once it has flown this many changes. Two changes in 120 frames have
// under 7,500 timings, and this is enough for 30,000.
const max_changes_flown = 60_000
const rulings_per_flight = 100  // Ruling a timing out is about this much quicker than flying it.

// Stage 1 flies every timing on frames that could win, and returns false if there were too many.
fn Search.try_every_timing(edit self, rate: FrameRate) -> Bool {
  claim keeps_best(old self, self)

  var timing = List.filled(@routine.changes.size, Wait(0.0)), work = 0
  while work * timing.size < max_changes_flown * rulings_per_flight {
    ruling = every_timing.ruled_out(@routine, timing, @best.verdict)
    work += if ruling is none { rulings_per_flight } else { 1 }
    settled = ruling else @fly(timing).flight.changes_begun()
    if not every_timing.advance(edit timing, settled, rate) { return true }
  }

  false
}

// In clear air, the landing depends on the waits through just two numbers: when the last change
// ends, and how far the figure has turned by then. So two dials are enough: the total of the waits,
// and their bias toward the fast poses. Each setting of the total is tried with every bias.
type Dial = total | bias(total: F64)

const refinements = 20

// Stage 2 tries evenly spaced settings of a dial, and then finer ones around the best of them.
fn Search.try_dial(edit self, dial: Dial) -> Attempt {
  claim keeps_best(old self, self)

  (low, high, intervals) = match dial {
    :total => (0.0, max(@routine.spare_seconds(), 0.0), 48)
    :bias(_) => (-1.0, 1.0, 8)
  }

  var leader = @try_setting(dial, low), best_setting = low
  if high == low { return leader }

  for i in 1..=intervals {
    setting = low + (high - low) * F64(i) / F64(intervals)
    attempt = @try_setting(dial, setting)
    if attempt.beats(leader) { (leader, best_setting) = (attempt, setting) }
  }

  var step = (high - low) / F64(intervals)
  for _ in 0..refinements {
    step /= 2.0
    for setting in [best_setting - step, best_setting + step] {
      if not (low <= setting <= high) { continue }
      attempt = @try_setting(dial, setting)
      if attempt.beats(leader) { (leader, best_setting) = (attempt, setting) }
    }
  }

  leader
}

fn Search.try_setting(edit self, dial: Dial, setting: F64) -> Attempt {
  claim keeps_best(old self, self)

  match dial {
    :total => @try_dial(:bias(setting))
    :bias(total) => @fly(waits(@routine, total, setting))
  }
}

// With no bias the waits are equal. At 1 the fastest pose gets all the time, and at -1 the slowest.
fn waits(routine: Routine, total: F64, bias: F64) -> List<Wait> {
  holds = routine.holds[..routine.changes.size]
  favorite = holds.find_max_by(hold => hold.rate.abs() * bias) else return []
  share = total * (1.0 - bias.abs()) / F64(holds.size)
  List.filled_by(holds.size, i => if i == favorite { share + total * bias.abs() } else { share })
}

const overview = Detail { waits: 64, bands: 256 }
const close_up = Detail { waits: 12, bands: 16 }
const close_ups = 24

// Stage 3 looks over the whole flight, and then closes in on the best of that and of the dials.
fn Search.try_clear_paths(edit self, dialed: Attempt) {
  claim keeps_best(old self, self)

  whole_flight = List.filled_by(@routine.changes.size, i => Window {
    earliest: 0.0,
    latest: @routine.latest_start(i),
  })

  leader = @best_in_windows(whole_flight, overview, dialed)

  // Even if the dials' best is behind now, it may have more to gain.
  @close_in(dialed)
  if leader.beats(dialed) { @close_in(leader) }
}

// Tries the clear paths in ever narrower windows around a timing, and moves the windows whenever it
// finds a better one.
fn Search.close_in(edit self, take start: Attempt) {
  claim keeps_best(old self, self)

  if not start.verdict.is_complete { return }

  var center = start, radius = @routine.falls_to(0.0) / 8.0
  for _ in 0..close_ups {
    windows = center.flight.stages
      .filter(stage => stage.action is :change(_))
      .map(stage => Window { earliest: stage.start - radius, latest: stage.start + radius })
    center = @best_in_windows(windows, close_up, center)
    radius *= 0.7
  }
}

// Returns the best clear path in the windows, or `to_beat` if that's no worse.
fn Search.best_in_windows(
  edit self,
  windows: [Window],
  detail: Detail,
  take to_beat: Attempt,
) -> Attempt {
  claim keeps_best(old self, self)

  var leader = to_beat
  for timing in clear_paths.timings(@routine, windows, detail) {
    attempt = @fly(timing)
    if attempt.beats(leader) { leader = attempt }
  }

  leader
}

// Stage 4 flies the timings that only just get past, and closes in on any that takes the lead.
fn Search.try_narrow_gaps(edit self) {
  claim keeps_best(old self, self)

  spare = @routine.spare_seconds()
  if @best.verdict.is_accepted() or spare < 0.0 { return }

  earlier = @best.verdict
  for hold in 0..@routine.changes.size {
    for timing in narrow_gaps.timings(@routine, hold, spare) { _ = @fly(timing) }
  }

  if @best.verdict.is_closer_than(earlier) { @close_in(@best) }
}

// Stage 5 looks for each kind of attempt in turn, from the best down, until it has the closest of
// one kind.
fn Search.try_random_starts(edit self) {
  claim keeps_best(old self, self)

  for goal in Goal.all {
    if @best.verdict.is_accepted() { return }

    // With no board, stages 3 and 4 have covered the flights that reach the last pose.
    if @routine.board is not none or not goal.needs_last_pose {
      earlier = @best.verdict
      for timing in random_starts.timings(@routine, goal, earlier) { _ = @fly(timing) }
      if @best.verdict.is_closer_than(earlier) { @close_in(@best) }
    }

    if goal.is_met_by(@best.verdict) { return }
  }
}

// Stage 6 flies the timings whose frames add up. It's for three changes or more, since with fewer
// the first stage gets through all but the longest flights.
fn Search.try_frame_sums(edit self, rate: FrameRate) {
  claim keeps_best(old self, self)

  if @best.verdict.is_accepted() or @routine.changes.size < 3 { return }

  var solver = frame_sums.Solver.new(@routine, rate, @request)
  while solver.next_timing(@best.verdict) is some(timing) { _ = @fly(timing) }
}
