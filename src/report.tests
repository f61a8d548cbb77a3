import ./leap as leaps
import ./leap_files { knife_file }
import ./plan { Wait }
import ./routine { Step, Takeoff }
import ./samples { CreatureLeap, Small, request_for }
import ./verdict { Request }

type Hundredths = Int where 0 <= it <= 12

// Expects the report's explanation to be the one that fits the flight, and no other.
fn expect_true_explanation(flown: Routine, request: Request, waits: [Wait]) {
  attempt = Attempt.new(flown, request, waits)
  if attempt.verdict.is_accepted() { return }

  knife = leaps.parse(knife_file) catch e { panic("{e.message}") }
  said = text(Outcome { leap: knife, routine: flown, attempt }).lines()[2]
  (is_brief, is_hit) = (attempt.flight.seconds() <= 0.01, attempt.flight.hits_board)
  is_in_last_pose =
    attempt.flight.changes_begun() == waits.size and attempt.flight.last_stage().action is :hold(_)
  expect said.contains("presses into the board at takeoff") == (is_brief and is_hit)
  expect said.contains("presses into the surface at takeoff") == (is_brief and not is_hit)
  expect said.ends_with(" Try more upward speed.") == is_brief
  expect said.contains("hits the board") == (is_hit and not is_brief)
  expect said.contains("before it has reached") == not (is_brief or is_hit or is_in_last_pose)
  expect said.contains(" far") == (is_in_last_pose and not is_brief and not is_hit)
  if not said.contains(" far") { return }

  // Of two turns the same way, the larger went further. Otherwise it's the one with the spin.
  (made, wanted) = (attempt.verdict.turn, request.turn)
  went_further = if (made > 0) == (wanted > 0) { made.abs() > wanted.abs() } else { made > wanted }

  expect said.ends_with(if went_further { "turns too far." } else { "doesn't turn far enough." })
}

test "a miss's explanation is true of its flight" (
  leap: CreatureLeap,
  has_board: Bool,
  slow_up: Hundredths?,
  changes: Small,
  wait: Small,
  turn: Small,
) {
  plain = leap.routine()
  up = slow_up.map(speed => F64(speed) / 100.0) else plain.takeoff.up
  takeoff = Takeoff { ..plain.takeoff, up, has_board }
  steps = samples.steps_of(plain)[..changes % 3]
  flown = samples.remade(plain, takeoff, steps)
  waits = steps.map(_ => Wait(F64(wait) / 20.0))
  expect_true_explanation(flown, request_for(flown, Degrees.units(6000 * (turn - 1)), 0), waits)
}

// With no spin, these come back down after 0.0098 s and 0.0102 s.
test "a miss's explanation is true on each side of a hundredth of a second" {
  (up, height) = (each(0.048, 0.05), each(0.0, 1.0))
  takeoff = Takeoff { height, forward: 0.0, up, angle: 0.0, spin: 0.0 }
  flown = Routine.new(samples.jackknife(), takeoff, samples.folded(0.0), [])
  expect_true_explanation(flown, request_for(flown, 180, 0), [])
}

test "a miss's explanation is true of every pair of turns backward, forward or of none" {
  takeoff = Takeoff { height: 5.0, forward: 0.0, up: 0.0, angle: 0.0, spin: 0.0, has_board: false }

  // With no spin, the handle turns against the blade, by half as much.
  bend = Step { pose: samples.folded(each(-60.0, 0.0, 60.0)), seconds: 0.2 }
  flown = Routine.new(samples.jackknife(), takeoff, samples.folded(0.0), [bend])
  expect_true_explanation(flown, request_for(flown, each(-50, -10, 0, 10, 50), 0), [0.0])
}
