import ./routine { Step, Takeoff }
import ./samples { CreatureLeap, CreaturePose, Small, creature, folded, jackknife, jackknife_dive }
import ./verdict { Direction, HalfTurns, Heading }

fn headfirst(half_turns: HalfTurns) -> Request {
  Request.new(0, :clockwise, half_turns, 180, 2) else panic("the half turns are odd")
}

// Asks for this much rotation from a creature's takeoff.
fn request_for(leap: CreatureLeap, turn: Turn) -> Request {
  direction: Direction = if leap.spin < 0 { :counterclockwise } else { :clockwise }
  angle: Heading = Degrees.units((leap.angle * 100 + direction.sign * turn.units).floor_mod(36_000))
  Request.new(Degrees.units(leap.angle * 100), direction, verdict.count_half_turns(turn), angle, 1)
    else panic("the angle was worked out from the turn")
}

test "one takeoff can make one and a half somersaults, or two and a half" {
  routine = jackknife_dive(10.0, 180.0)
  found = best_attempt(routine, headfirst(each(3, 5)))
  expect found.verdict.is_accepted() and found.verdict.error() == 0
  expect found.flight.landing(routine).angle.floor_mod(360.0).is_near(180.0, 0.005)
  expect found.flight.stages.all(stage => stage.end - stage.start > 0.05)
}

test "with too little spin, the closest attempt tucks at once and opens at the last moment" {
  found = best_attempt(jackknife_dive(10.0, 180.0), headfirst(9))
  expect not found.verdict.is_accepted() and found.verdict.is_complete and found.verdict.error() < 0
  [before, _, _, _, after] = found.flight.stages else panic("there are five stages")
  expect before.end < 0.001 and after.end - after.start < 0.001
}

test "with too much spin, the closest attempt opens as soon as it has closed" {
  found = best_attempt(jackknife_dive(10.0, 180.0), headfirst(1))
  expect not found.verdict.is_accepted() and found.verdict.error() > 0
  tuck = found.flight.stages[2]
  expect tuck.end - tuck.start < 0.001
}

test "a flight that's too short for its changes is a miss" {
  takeoff = Takeoff { height: 0.0, forward: 0.0, up: 3.0, angle: 0.0, spin: 0.0 }
  routine =
    Routine.new(jackknife(), takeoff, folded(0.0), [Step { pose: folded(2.0), seconds: 5.0 }])
  found = best_attempt(routine, Request.new(0, :clockwise, 0, 0, 5) else panic("it's possible"))
  expect found.verdict.is_within_tolerance() and not found.verdict.is_accepted()
}

test "if some timing lands a leap, the search lands it too" (
  leap: CreatureLeap,
  a: Small,
  b: Small,
) {
  set_time_limit(120s)
  routine = leap.routine()
  known = Attempt.new(routine, request_for(leap, 0), [F64(a) / 20.0, F64(b) / 10.0]).verdict
  if not known.is_complete or known.half_turns() < 0 { return }
  expect best_attempt(routine, request_for(leap, known.turn)).verdict.is_accepted()
}

test "no timing on a plain grid lands closer than the search's" (leap: CreatureLeap, turns: Small) {
  set_time_limit(120s)
  (routine, request) = (leap.routine(), request_for(leap, Degrees.units(turns * 13_000)))
  found = best_attempt(routine, request).verdict
  for first in 0..20 {
    for second in 0..20 - first {
      tried = Attempt.new(routine, request, [F64(first) / 10.0, F64(second) / 10.0]).verdict
      if tried.is_complete {
        expect found.is_complete and found.error().abs() <= tried.error().abs() + 0.05
      }
    }
  }
}

data Move { pose: CreaturePose, wait: Small }

test "the search also lands a dive with several more poses" (leap: CreatureLeap, moves: [Move; 4]) {
  set_time_limit(120s)
  takeoff = Takeoff { ..leap.routine().takeoff, height: 10.0 }
  steps = moves.map(move => Step { pose: move.pose.pose(), seconds: 0.15 })
  routine = Routine.new(creature(), takeoff, leap.first.pose(), steps)
  known =
    Attempt.new(routine, request_for(leap, 0), moves.map(move => F64(move.wait) / 25.0)).verdict
  if not known.is_complete or known.half_turns() < 0 { return }
  expect best_attempt(routine, request_for(leap, known.turn)).verdict.is_accepted()
}
