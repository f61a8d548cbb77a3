// Searches for when to change pose, so that the figure lands as requested.
//
// In clear air, the landing depends on the waits through just two numbers: when the last change
// ends, and how far the figure has turned by then. So the search starts with two dials, the total
// of the waits and their bias toward the fast poses, and it flies each setting that it tries.
//
// Near the surface, every wait matters, since a limb may brush it in mid-flight. So before the
// search settles for a miss, it sweeps through the waits one by one.
import ./flight { Flight, Wait }
import ./routine { Routine }
import ./sweep { Detail, Window }
import ./verdict { Degrees, Request, Turn, Verdict }

// A flight, with the verdict on its landing.
pub type Attempt { pub readonly flight: Flight, pub readonly verdict: Verdict }

pub fn Attempt.new(routine: Routine, request: Request, waits: [Wait]) -> Attempt {
  flight = Flight.new(routine, waits)
  rotation = F64(request.direction.sign) * (flight.landing(routine).angle - routine.takeoff.angle)
  turn: Turn = Degrees.from_float(rotation, :half_even) else panic("a flight's turn is finite")
  Attempt { flight, verdict: Verdict { request, turn, is_complete: flight.is_complete(routine) } }
}

// Returns the best attempt that it can find, which is a miss if none is accepted.
pub fn best_attempt(routine: Routine, request: Request) -> Attempt {
  dialed = best_on_dials(routine, request)
  if dialed.verdict.is_accepted() { return dialed }

  swept = best_in_sweep(routine, request, whole_flight(routine), overview, dialed)
  if not swept.beats(dialed) { return close_in(routine, request, dialed) }

  // The one that's behind may still have more to gain.
  better(close_in(routine, request, dialed), close_in(routine, request, swept))
}

fn best_on_dials(routine: Routine, request: Request) -> Attempt {
  spare_time = max(routine.falls_to(0.0) - routine.changes.sum(change => F64(change.seconds)), 0.0)
  best_between(0.0, spare_time, 48, total => {
    best_between(-1.0, 1.0, 8, bias => Attempt.new(routine, request, waits(routine, total, bias)))
  })
}

// With no bias the waits are equal. At 1 the fastest pose gets all the time, and at -1 the slowest.
fn waits(routine: Routine, total: F64, bias: F64) -> List<Wait> {
  holds = routine.holds[..routine.changes.size]
  favorite = holds.find_max_by(hold => hold.rate.abs() * bias) else return []
  share = total * (1.0 - bias.abs()) / F64(holds.size)
  List.filled_by(holds.size, i => if i == favorite { share + total * bias.abs() } else { share })
}

const refinements = 20

// Tries evenly spaced settings of a dial, and then closes in on the best of them.
fn best_between(low: F64, high: F64, intervals: Int, attempt_at: fn(F64) -> Attempt) -> Attempt {
  var best = attempt_at(low), best_setting = low
  for i in 1..=intervals {
    setting = low + (high - low) * F64(i) / F64(intervals)
    attempt = attempt_at(setting)
    if attempt.beats(best) { (best, best_setting) = (attempt, setting) }
  }

  var step = (high - low) / F64(intervals)
  for _ in 0..refinements {
    step /= 2.0
    for setting in [best_setting - step, best_setting + step] {
      if not (low <= setting <= high) { continue }
      attempt = attempt_at(setting)
      if attempt.beats(best) { (best, best_setting) = (attempt, setting) }
    }
  }

  best
}

const overview = Detail { waits: 64, bands: 256 }
const close_up = Detail { waits: 12, bands: 32 }
const close_ups = 24

// Lets each change start at any time that leaves room for it and those after it.
fn whole_flight(routine: Routine) -> List<Window> {
  List.filled_by(routine.changes.size, i => Window {
    earliest: 0.0,
    latest: routine.falls_to(0.0) - routine.changes[i..].sum(change => F64(change.seconds)),
  })
}

// Sweeps ever narrower windows around the best timing so far.
fn close_in(routine: Routine, request: Request, take start: Attempt) -> Attempt {
  if not start.verdict.is_complete { return start }

  var best = start, radius = routine.falls_to(0.0) / 8.0
  for _ in 0..close_ups {
    windows = best.flight.stages
      .filter(stage => stage.action is :change(_))
      .map(stage => Window { earliest: stage.start - radius, latest: stage.start + radius })
    best = best_in_sweep(routine, request, windows, close_up, best)
    radius *= 0.7
  }

  best
}

// Returns `to_beat` if nothing in the windows does better.
fn best_in_sweep(
  routine: Routine,
  request: Request,
  windows: [Window],
  detail: Detail,
  take to_beat: Attempt,
) -> Attempt {
  var best = to_beat
  for timing in sweep.clear_timings(routine, windows, detail) {
    best = better(best, Attempt.new(routine, request, timing))
  }

  best
}

fn better(take first: Attempt, take second: Attempt) -> Attempt {
  if second.beats(first) { second } else { first }
}

fn Attempt.beats(self, other: Attempt) -> Bool {
  if @verdict.is_closer_than(other.verdict) { return true }
  not other.verdict.is_closer_than(@verdict) and @poise() > other.poise()
}

// Many timings land exactly. This favors the one that gives every pose time to be seen.
fn Attempt.poise(self) -> F64 {
  @flight.stages.sum(stage => if stage.action is :hold(_) {
    (stage.end - stage.start).sqrt()
  } else {
    0.0
  })
}
