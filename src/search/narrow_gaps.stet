// Finds timings that only just get past the surface, or the board, before their last pose.
//
// A figure that turns faster than it falls can swing its limbs clear and gain half a turn. At the
// edge of what it can do, the window for that is too narrow for any spacing of samples to hit. But
// the timings on each side go less deep the nearer they are to it, so this follows the depth down.
//
// The most and the least rotation come from spending all the spare time in one pose, so those are
// the timings that it looks through.
import ../plan { Wait }
import ../routine { Routine }
import ../touch

// The depth rises and falls with each half turn, so samples this many degrees apart show its
// valleys.
const sample_turn = 10.0
const min_samples = 32
const max_samples = 2048
const refinements = 16

// Returns timings that reach the last pose, and wait for up to `spare` seconds in just one hold.
pub fn timings(routine: Routine, hold: Size, spare: F64) -> List<List<Wait>> {
  require spare >= 0.0

  turn = routine.holds[hold].rate.abs() * spare
  count = (turn / sample_turn).to_int_clamped(min_samples, max_samples)
  step = spare / F64(count)
  trials = List.filled_by(count + 1, i => Trial.new(routine, hold, step * F64(i)))

  var timings = List<List<Wait>>()
  for i, trial in trials {
    is_valley = (i == 0 or trial.depth < trials[i - 1].depth)
      and (i == count or trial.depth <= trials[i + 1].depth)
    best = if is_valley { trial.descend(routine, hold, step) } else { trial }
    if best.depth == 0.0 { timings.push(timing(routine, hold, best.wait)) }
  }

  timings
}

// `depth` is how far the timing goes into the surface or the board.
data Trial { wait: Wait, depth: F64 }

fn Trial.new(routine: Routine, hold: Size, wait: Wait) -> Trial {
  Trial { wait, depth: touch.depth_before_last_pose(routine, timing(routine, hold, wait)) }
}

// Looks within `radius` of this wait for the least depth, and stops if it gets to 0.
fn Trial.descend(self, routine: Routine, hold: Size, radius: F64) -> Trial {
  var best = self, step = radius
  for _ in 0..refinements {
    if best.depth == 0.0 { break }
    step /= 2.0
    for wait in [best.wait - step, best.wait + step] {
      if wait < 0.0 { continue }
      trial = Trial.new(routine, hold, wait)
      if trial.depth < best.depth { best = trial }
    }
  }

  best
}

fn timing(routine: Routine, hold: Size, wait: Wait) -> List<Wait> {
  List.filled_by(routine.changes.size, i => if i == hold { wait } else { 0.0 })
}
