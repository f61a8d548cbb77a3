import random
import ../leap_files { alternating_dive, read_leap }
import ../routine { Step, Takeoff }
import ../samples { CreatureLeap, Drift, Small, request_for }
import ../search { Attempt }
import ../verdict { Turn }

type Stride = Int where -9 <= it <= 9

test "steps add up just when some counts of them do" (
  sizes: [Stride; 3],
  count: Small,
  low: Stride,
  width: Small,
) {
  (from, to) = (F64(4 * low) + 0.25, F64(4 * low) + 0.25 + F64(width) / 4.0)
  var is_possible = false, work_left = max_work
  for a in 0..=count {
    for b in 0..=count - a {
      for c in 0..=count - a - b {
        if from <= F64(a * sizes[0] + b * sizes[1] + c * sizes[2]) <= to { is_possible = true }
      }
    }
  }

  steps = sizes.filter(size => size != 0).map(size => F64(size))
  expect can_add_up(steps, count, from, to, edit work_left) == is_possible
}

// Returns every timing whose waits add up to at most this many frames.
fn all_timings(rate: FrameRate, changes: Size, frames: Int) -> List<List<Wait>> {
  if changes == 0 { return [[]] }
  var timings = List<List<Wait>>()
  for count in 0..=frames {
    for rest in all_timings(rate, changes - 1, frames - count) {
      timings.push(rest + [film.to_seconds(count, rate)])
    }
  }

  timings
}

// Returns the best that the solver finds, with no help from the rest of the search.
fn solved(routine: Routine, rate: FrameRate, request: Request) -> Verdict {
  var solver = Solver.new(routine, rate, request)
  var best = Verdict { request, turn: 0, is_complete: false }
  while solver.next_timing(best) is some(timing) {
    tried = Attempt.new(routine, request, timing).verdict
    if tried.is_closer_than(best) { best = tried }
  }

  best
}

// Flies every timing, and then asks for turns that can be made, or nearly, or not at all.
fn expect_none_overlooked(routine: Routine, rate: FrameRate) {
  frames = film.to_frames(max(routine.spare_seconds(), 0.0), rate)
  any_request = request_for(routine, 0, 0)
  turns = all_timings(rate, routine.changes.size, frames)
    .map(timing => Attempt.new(routine, any_request, timing).verdict)
    .filter(tried => tried.is_complete and not tried.hits_board)
    .map(tried => tried.turn)
    .sorted()
  if turns.is_empty() { return }

  var rng = random.new(0)
  var targets: List<Turn> = [
    turns[0] - 400,
    turns[0],
    turns[turns.size - 1],
    turns[turns.size - 1] + 30,
  ]
  for _ in 0..30 {
    turn = turns[rng.below(turns.size)]
    targets.append([turn, turn + Degrees.units(rng.between(-900, 900))])
  }

  for target in targets.filter(turn => turn >= -90) {
    request = request_for(routine, target, if rng.chance(0.5) { 0 } else { 4 })
    found = solved(routine, rate, request)
    expect found.is_accepted()
      or turns.all(turn => not Verdict { request, turn, is_complete: true }.is_closer_than(found))
  }
}

type Changes = Int where 3 <= it <= 5
type PoseNumber = Int where 0 <= it <= 2

test "no timing that lands clear is overlooked, whichever poses come again" (
  leap: CreatureLeap,
  drift: Drift?,
  poses: [PoseNumber; 5],
  changes: Changes,
  has_holds: Bool,
) {
  set_time_limit(120s)
  plain = if drift is some(speed) { leap.from_board(speed) } else { leap.routine() }
  steps = poses[..changes].map(i => Step { pose: plain.holds[i].pose, seconds: 0.125 })
  takeoff = Takeoff { ..plain.takeoff, height: plain.takeoff.height / 2.0 }
  routine = samples.remade(plain, takeoff, steps)
  expect_none_overlooked(
    samples.on_frames(routine, 8, if has_holds { [1, 0, 1, 1] } else { [] }),
    8,
  )
}

test "no timing that lands clear is overlooked in a dive that passes close to the board" {
  set_time_limit(120s)
  file = alternating_dive(
    20,
    5,
    each(345, -250),
    each([0.2, 0.25, 0.15, 0.15], [0.15, 0.1, 0.1, 0.3]),
  ).replace(`"forward": 1.1`, "\"forward\": {each(0.3, 0.4, 0.5, 0.7, 1.1)}")
  expect_none_overlooked(read_leap(file).0, 20)
}

test "a landing within tolerance that has too few half turns doesn't use up the solver's work" {
  set_time_limit(120s)
  (dive, _) = read_leap(alternating_dive(100, 27, 385, [0.15, 0.2, 0.25, 0.2, 0.25]))
  expect solved(dive, 100, request_for(dive, 2790.79, 5)).is_accepted()
}
