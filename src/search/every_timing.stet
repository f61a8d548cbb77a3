// Steps through all the timings on frames, as an odometer does, with the last wait turning fastest.
//
// Often the first few waits settle the matter: the flight ends before the others come up, or no
// flight that begins that way could win. Then all the timings that share them are passed at once.
import ../film { FrameRate }
import ../plan { Arrival, Wait }
import ../routine { Routine }
import ../verdict { Verdict }

// Moves on to the next timing that differs in its first `settled` waits, and returns false if
// there's none.
pub fn advance(edit waits: [Wait], settled: Size, rate: FrameRate) -> Bool {
  if settled == 0 { return false }
  waits[settled - 1] += film.to_seconds(1, rate)
  for edit wait in waits[settled..] { wait = 0.0 }
  true
}

// If it's plain that a timing would rank below `to_beat`, returns how many of its waits settle
// that.
pub fn ruled_out(routine: Routine, waits: [Wait], to_beat: Verdict) -> Size? {
  if not to_beat.is_complete { return none }

  var arrival = Arrival.at_takeoff(routine)
  for i, wait in waits {
    arrival = arrival.next(routine, wait)
    ready = arrival.time() + routine.needs_from(arrival.hold)

    // It's too late for the last pose, and a longer wait here would only be later.
    if ready > routine.falls_to(0.0) { return i }
    if not to_beat.hits_board and not may_land_closer(routine, arrival, ready, to_beat) {
      return i + 1
    }
  }

  none
}

// A tie still has to be flown, so this leaves room for the turn's rounding, and as much again for
// the sums below being slightly off.
const tie_margin = 2.0 * verdict.max_rounding

// Returns whether a flight that goes on from here, and lands in its last pose, may do as well as
// `to_beat`. The soonest that it can have held that pose is `ready`.
fn may_land_closer(routine: Routine, arrival: Arrival, ready: F64, to_beat: Verdict) -> Bool {
  var angle = arrival.angle, slowest = F64.infinity(), fastest = 0.0
  for change in routine.changes[arrival.hold..] { angle += change.turn() }
  for i in arrival.hold..routine.holds.size {
    rate = routine.holds[i].rate
    angle += rate * routine.least_seconds(i)
    (slowest, fastest) = (min(slowest, rate.abs()), max(fastest, rate.abs()))
  }

  // All the time from then until the landing goes to the holds.
  earliest = routine.first_below(routine.holds[routine.changes.size].reach, ready)
  request = to_beat.request
  error =
    F64(request.direction.sign) * (angle - routine.takeoff.angle) - verdict.to_float(request.turn)
  least = error + slowest * (earliest - ready)
  most = error + fastest * (routine.falls_to(0.0) - ready)

  // An accepted leap beats a miss even with more error.
  var allowed = to_beat.error().abs()
  if not to_beat.is_accepted() { allowed = max(allowed, request.tolerance) }
  max(least, -most) <= verdict.to_float(allowed) + tie_margin
}
