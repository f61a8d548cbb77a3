// Finds timings that keep clear of the surface and the board until the last pose, and that end as
// differently as they can.
//
// It follows many timings at once, a change at a time. It drops those that touch either, and
// those that only join another's path, so its work grows with the number of changes, and not with
// the number of ways to combine them.
import ../plan { Arrival, Wait }
import ../routine { Routine }
import ../touch

// The times at which a change may start. If the one before ends too late, it starts at once.
pub data Window { earliest: F64, latest: F64 }

// Each hold is tried for `waits` lengths of time, and the angles after each change are told apart
// to one part in `bands` of their range.
pub data Detail { waits: Int, bands: Int }

// A timing as far as one hold, which touches nothing from its arrival until `deadline`.
data Branch { waits: List<Wait>, arrival: Arrival, deadline: F64 }

// A branch's next wait, before it's known whether the change after it touches anything.
data Fork { branch: Size, wait: Wait, arrival: Arrival }

pub fn timings(routine: Routine, windows: [Window], detail: Detail) -> List<List<Wait>> {
  require windows.size == routine.changes.size

  var branches: List<Branch> = [Branch.new(routine, [], Arrival.at_takeoff(routine))]
  for window in windows {
    all_forks = forks(routine, branches, window, detail.waits)
    branches = survivors(routine, branches, all_forks, detail.bands)
  }

  branches.map(branch => branch.waits)
}

fn Branch.new(routine: Routine, waits: [Wait], arrival: Arrival) -> Branch {
  Branch { waits, arrival, deadline: touch.deadline(routine, arrival) }
}

// Returns the ways to go on from the branches, in the order that they reach the next hold.
fn forks(routine: Routine, branches: [Branch], window: Window, count: Int) -> List<Fork> {
  var found = List<Fork>()
  for i, branch in branches {
    ready = branch.arrival.time() + routine.least_seconds(branch.arrival.hold)
    shortest = max(window.earliest - ready, 0.0)
    longest = max(min(window.latest, branch.deadline) - ready, 0.0)
    if longest < shortest { continue }
    for step in 0..count {
      wait = shortest + (longest - shortest) * F64(step) / F64(count)
      found.push(Fork { branch: i, wait, arrival: branch.arrival.next(routine, wait) })
      if longest == shortest { break }
    }
  }

  found.sorted_by(fork => fork.arrival.time())
}

// Two arrivals of one phase are on one path, and the earlier can become the later just by waiting,
// unless something is in the way. So each band of phases needs only one for each clear stretch.
fn survivors(routine: Routine, branches: [Branch], forks: [Fork], bands: Int) -> List<Branch> {
  phases = forks.map(fork => fork.arrival.phase(routine))
  least = phases.min() else return []
  range = (phases.max() else least) - least
  var kept = List<Branch>(), covered_until = List.filled(bands + 1, 0.0)
  for i, fork in forks {
    band = ((phases[i] - least) / range * F64(bands)).to_int_clamped(0, bands)
    if fork.arrival.time() < covered_until[band] { continue }

    from = branches[fork.branch]
    (change, _) = from.arrival.change_after(routine, fork.wait)
    if change.start > from.deadline { continue }
    if touch.passage(routine, change, fork.arrival) != :clear { continue }

    branch = Branch.new(routine, from.waits + [fork.wait], fork.arrival)
    covered_until[band] = branch.deadline
    kept.push(branch)
  }

  kept
}
