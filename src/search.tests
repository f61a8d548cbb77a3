import random
import ./board_model
import ./figure { Overshoot }
import ./film
import ./leap_files { diver_file, fox_file, read_leap }
import ./routine { Step, Takeoff }
import ./samples {
  CreatureLeap, CreaturePose, Drift, Small, creature, folded, jackknife, jackknife_dive, remade,
  request_for, steps_of,
}
import ./verdict { HalfTurns, Tolerance, Turn }

fn headfirst(half_turns: HalfTurns) -> Request {
  Request.new(0, :clockwise, half_turns, 180, 2) else panic("the half turns are odd")
}

test "one takeoff can make one and a half somersaults, or two and a half" {
  routine = jackknife_dive(10.0, 180.0)
  found = best_attempt(routine, headfirst(each(3, 5)))
  expect found.verdict.is_accepted() and found.verdict.error() == 0
  expect found.flight.landing(routine).angle.floor_mod(360.0).is_near(180.0, 0.005)
  expect found.flight.stages.all(stage => stage.end - stage.start > 0.05)
}

test "with too little spin, the closest attempt tucks at once and opens at the last moment" {
  found = best_attempt(jackknife_dive(10.0, 180.0), headfirst(9))
  expect not found.verdict.is_accepted() and found.verdict.is_complete and found.verdict.error() < 0
  [before, _, _, _, after] = found.flight.stages else panic("there are five stages")
  expect before.end < 0.001 and after.end - after.start < 0.001
}

test "with too much spin, the closest attempt opens as soon as it has closed" {
  found = best_attempt(jackknife_dive(10.0, 180.0), headfirst(1))
  expect not found.verdict.is_accepted() and found.verdict.error() > 0
  tuck = found.flight.stages[2]
  expect tuck.end - tuck.start < 0.001
}

test "a flight that's too short for its changes is a miss" {
  takeoff = Takeoff { height: 0.0, forward: 0.0, up: 3.0, angle: 0.0, spin: 0.0 }
  routine =
    Routine.new(jackknife(), takeoff, folded(0.0), [Step { pose: folded(2.0), seconds: 5.0 }])
  found = best_attempt(routine, Request.new(0, :clockwise, 0, 0, 5) else panic("it's possible"))
  expect found.verdict.is_within_tolerance() and not found.verdict.is_accepted()
}

test "if some timing lands a leap, the search lands it too" (
  leap: CreatureLeap,
  a: Small,
  b: Small,
) {
  set_time_limit(120s)
  routine = leap.routine()
  known = Attempt.new(routine, request_for(routine, 0), [F64(a) / 20.0, F64(b) / 10.0]).verdict
  if not known.is_complete or known.half_turns() < 0 { return }
  expect best_attempt(routine, request_for(routine, known.turn)).verdict.is_accepted()
}

test "no timing on a plain grid lands closer than the search's" (leap: CreatureLeap, turns: Small) {
  set_time_limit(120s)
  routine = leap.routine()
  request = request_for(routine, Degrees.units(turns * 13_000))
  found = best_attempt(routine, request).verdict
  for first in 0..20 {
    for second in 0..20 - first {
      tried = Attempt.new(routine, request, [F64(first) / 10.0, F64(second) / 10.0]).verdict
      if tried.is_complete {
        expect found.is_complete and found.error().abs() <= tried.error().abs() + 0.05
      }
    }
  }
}

data Move { pose: CreaturePose, wait: Small }

test "if some timing lands a dive of four changes, the search lands it too" (
  leap: CreatureLeap,
  moves: [Move; 4],
) {
  set_time_limit(120s)
  plain = leap.routine()
  steps = moves.map(move => Step { pose: move.pose.pose(), seconds: 0.15 })
  routine = remade(plain, Takeoff { ..plain.takeoff, height: 10.0 }, steps)
  known =
    Attempt.new(routine, request_for(routine, 0), moves.map(move => F64(move.wait) / 25.0)).verdict
  if not known.is_complete or known.half_turns() < 0 { return }
  expect best_attempt(routine, request_for(routine, known.turn)).verdict.is_accepted()
}

// Expects the search to do as well as a timing that's known to reach the last pose.
fn expect_as_close(routine: Routine, request: Request, known_waits: [Wait], known_turn: Turn) {
  known = Attempt.new(routine, request, known_waits).verdict
  expect known.is_complete and (known.turn - known_turn).abs() <= 0.05
  found = best_attempt(routine, request).verdict
  expect found.is_complete and found.error().abs() <= known.error().abs()
}

test "a fox that brushes the ground in mid-flight still gets its closest miss" {
  set_time_limit(120s)
  changes = `{"pose": "gather", "seconds": 0.05}, {"pose": "strike", "seconds": 0.15},`
    + `{"pose": "gather", "seconds": 0.05}, {"pose": "gather", "seconds": 0.15}`
  (fox, request) = read_leap(
    fox_file
      .replace(`"up": 4.4, "angle": 35, "spin": 105`, `"up": 2.6, "angle": -20, "spin": 260`)
      .replace(`{"pose": "gather", "seconds": 0.2}, {"pose": "strike", "seconds": 0.2}`, changes)
      .replace(`"half_turns": 1, "angle": 160`, `"half_turns": 7, "angle": 115`)
  )
  expect_as_close(fox, request, [0.0298, 0.0052, 0.0, 0.0086], 250.8)
}

test "a fast diver gets the extra turn that only a very late opening allows" {
  set_time_limit(120s)
  (diver, request) = read_leap(
    diver_file
      .replace(`"up": 4.8, "angle": 15, "spin": 185`, `"up": 4.7, "angle": 7, "spin": 782`)
      .replace(`"seconds": 0.25`, `"seconds": 0.1`)
      .replace(`"seconds": 0.3`, `"seconds": 0.05`)
      .replace(`"half_turns": 3`, `"half_turns": 27`)
  )
  expect_as_close(diver, request, [0.0, 1.334], 4591.75)
}

test "a leap is landed even if nearly every timing hits the ground on the way up" {
  set_time_limit(120s)
  first = CreaturePose { arm: 90, hip: -7, knee: 103 }.pose()
  open = CreaturePose { arm: -53, hip: -28, knee: 18 }.pose()
  curled = CreaturePose { arm: -121, hip: -128, knee: -143 }.pose()
  steps = [(open, 0.05), (open, 0.15), (curled, 0.15), (curled, 0.1)].map(
    ((pose, seconds)) => Step { pose, seconds }
  )
  takeoff = Takeoff { height: 0.0, forward: 1.0, up: 3.7, angle: 45.0, spin: -514.0 }
  request = Request.new(45, :counterclockwise, 2, 327.55, 1) else panic("it's possible")
  found = best_attempt(Routine.new(creature(), takeoff, first, steps), request).verdict
  expect found.is_accepted() and found.error() == 0
}

test "a leap is landed even if it has to open within a few milliseconds of one moment" {
  set_time_limit(120s)
  (diver, request) = read_leap(
    diver_file
      .replace(`"height": 3`, `"height": 0`)
      .replace(`"up": 4.8, "angle": 15, "spin": 185`, `"up": 1.5, "angle": 29, "spin": -559`)
      .replace(`"seconds": 0.25`, `"seconds": 0.1`)
      .replace(`"pose": "entry"`, `"pose": "reach"`)
      .replace(`"half_turns": 3, "angle": 172`, `"half_turns": 5, "angle": 255`)
  )
  expect Attempt.new(diver, request, [0.0, 0.166]).verdict.is_accepted()
  expect best_attempt(diver, request).verdict.is_accepted()
}

type HopChanges = Int where 3 <= it <= 5
type Seed = Int where 0 <= it < 16  // Each run takes half a second, so there are few.

// The creature springs from the ground, and is never far above it.
fn random_hop(edit rng: random.Rng, changes: HopChanges, overshoot: Overshoot = 0) -> Routine {
  var poses = List<CreaturePose>()
  for _ in 0..=changes {
    poses.push(CreaturePose {
      arm: rng.between(-150, 150),
      hip: rng.between(-150, 150),
      knee: rng.between(-150, 150),
    })
  }

  leap = CreatureLeap {
    first: poses[0],
    middle: poses[1],
    last: poses[2],
    height: 0,
    up: rng.between(3, 4),
    angle: rng.between(-60, 60),
    spin: rng.between(-150, 150),
    overshoots: none,
  }

  steps = poses[1..].map(pose => Step { pose: pose.pose(), seconds: 0.08, overshoot })
  remade(leap.routine(), steps: steps)
}

// Returns the turns of those of 300 random timings that reach the last pose, from least to most.
fn random_turns(edit rng: random.Rng, routine: Routine, request: Request) -> List<Turn> {
  longest = routine.falls_to(0.0) / F64(routine.changes.size)
  var turns = List<Turn>()
  for _ in 0..300 {
    var timing = List<Wait>()
    for _ in routine.changes {
      timing.push(if rng.chance(0.25) { 0.0 } else { longest * rng.float() })
    }

    tried = Attempt.new(routine, request, timing).verdict
    if tried.is_complete { turns.push(tried.turn) }
  }

  turns.sorted()
}

test "on a hop from the ground, no random timing lands closer than the search's" (
  seed: Seed,
  changes: HopChanges,
) {
  set_time_limit(120s)
  expect_closest_hop(seed, changes, 0)
}

test "on a hop with overshoots, no random timing lands closer than the search's" (seed: Seed) {
  set_time_limit(120s)
  expect_closest_hop(seed, 3 + seed % 3, 5 + 3 * seed)
}

fn expect_closest_hop(seed: Seed, changes: HopChanges, overshoot: Overshoot) {
  var rng = random.new(seed)
  routine = random_hop(edit rng, changes, overshoot)
  turns = random_turns(edit rng, routine, request_for(routine, 0))
  reachable = rng.choice(turns) else return
  target: Turn = match rng.below(3) {
    0 => reachable
    1 => turns[0] - 30
    else => turns[turns.size - 1] + 30
  }

  if target < -90 { return }  // Nobody can ask for fewer than no half turns.
  found = best_attempt(routine, request_for(routine, target)).verdict
  expect found.is_complete
  if turns.has(target) {
    expect found.is_accepted()
  } else {
    expect turns.all(turn => found.error().abs() <= (turn - target).abs() + 0.05)
  }
}

// Returns how far the outline stays above the surface, from the takeoff to the last pose.
fn clearance(routine: Routine, timing: [Wait]) -> F64 {
  flight = Flight.new(routine, timing)
  seconds = flight.last_stage().start
  var least = F64.infinity()
  for i in 0..=1000 {
    frame = flight.frame_at(routine, seconds * F64(i) / 1000.0)
    depth = routine.body.extent(routine.body.shape(frame.pose), 180.0 - frame.angle)
    least = min(least, frame.center.y - depth)
  }

  least
}

// As one wait grows, the clearance rises and falls with each half turn. This finds its last peak,
// and lowers the takeoff until 3 mm are left, so that only timings very near that one get through.
test "a leap that only just clears the surface is landed" (seed: Seed, changes: HopChanges) {
  set_time_limit(120s)
  var rng = random.new(seed)
  hop = random_hop(edit rng, changes)
  takeoff = Takeoff { ..hop.takeoff, height: 20.0, spin: 3.0 * hop.takeoff.spin }
  high = remade(hop, takeoff)

  // Only the fastest or the slowest pose gives a turn that no other timing has.
  sign = if rng.chance(0.5) { 1.0 } else { -1.0 }
  hold = high.holds[..changes].find_max_by(each_hold => sign * each_hold.rate.abs())
  timings = List.filled_by(
    200,
    step => List.filled_by(changes, i => Wait(if hold == i { F64(step) / 250.0 } else { 0.0 })),
  )
  gaps = timings.map(timing => clearance(high, timing))
  for i in reverse 1..gaps.size - 1 {
    if gaps[i] <= max(gaps[i - 1], gaps[i + 1]) { continue }
    low = remade(hop, Takeoff { ..takeoff, height: takeoff.height - gaps[i] + 0.003 })
    known = Attempt.new(low, request_for(low, 0), timings[i]).verdict
    expect known.is_complete
    if known.half_turns() < 0 { return }
    expect best_attempt(low, request_for(low, known.turn)).verdict.is_accepted()
    return
  }
}

test "a reverse dive is timed so that it clears the board" {
  (diver, request) = read_leap(leap_files.reverse_dive_file(1.1))
  found = best_attempt(diver, request)
  expect found.verdict.is_accepted()
  expect board_model.least_gap(diver, found.flight) > -0.001
}

test "a reverse dive that can't clear the board is a miss" {
  (diver, request) = read_leap(leap_files.reverse_dive_file(0.5))
  expect not best_attempt(diver, request).verdict.is_accepted()
}

// Expects the search's attempt to rank with the best of these timings, give or take 0.05°.
fn expect_closest(routine: Routine, request: Request, timings: [List<Wait>]) {
  found = best_attempt(routine, request).verdict
  for timing in timings {
    tried = Attempt.new(routine, request, timing).verdict
    if found.is_accepted() { continue }
    expect not tried.is_accepted()
    ours = (found.is_complete, not found.hits_board)
    theirs = (tried.is_complete, not tried.hits_board)
    expect ours >= theirs
    if ours == theirs { expect found.error().abs() <= tried.error().abs() + 0.05 }
  }
}

// Each of two changes starts at every twentieth of a second, for as long as any leap here lasts.
fn grid() -> List<List<Wait>> {
  List.filled_by(50 * 50, i => [Wait(F64(i / 50) / 20.0), Wait(F64(i % 50) / 20.0)])
}

test "from a board, no timing on a plain grid ranks above the search's" (
  leap: CreatureLeap,
  drift: Drift,
  turns: Small,
) {
  set_time_limit(120s)
  routine = leap.from_board(drift)
  expect_closest(routine, request_for(routine, Degrees.units(turns * 13_000)), grid())
}

// Returns whether a timing lands clear and complete, with half a millisecond to spare in each wait.
fn has_window(routine: Routine, timing: [Wait]) -> Bool {
  for corner in 0..(1 << timing.size) {
    waits = List.filled_by(
      timing.size,
      i => Wait(max(timing[i] + F64((corner >> i) & 1) / 1000.0 - 0.0005, 0.0)),
    )
    flight = Flight.new(routine, waits)
    if flight.hits_board or not flight.is_complete(routine) { return false }
  }

  true
}

type DiveChanges = Int where 1 <= it <= 2

// This slows the diver's travel for as long as some timing near the last still clears the board.
test "a dive that clears the board in a window of a millisecond is landed" (
  seed: Seed,
  changes: DiveChanges,
) {
  set_time_limit(120s)
  var rng = random.new(seed)
  (diver, _) = read_leap(diver_file)
  takeoff = Takeoff { ..diver.takeoff, forward: 1.6, angle: 0.0, spin: F64(rng.between(150, 400)) }
  var routine = remade(diver, takeoff, steps_of(diver)[..changes]), step = 0.2
  var timing = List.filled(changes, Wait(0.8 * rng.float() / F64(changes)))
  expect has_window(routine, timing)
  while step > 0.0005 {
    slower = remade(routine, Takeoff { ..takeoff, forward: routine.takeoff.forward - step })
    var nearby: List<List<Wait>> = [timing]
    for _ in 0..100 {
      var waits = List<Wait>()
      for wait in timing { waits.push(max(wait + step / 4.0 * rng.normal(), 0.0)) }
      nearby.push(waits)
    }

    if slower.takeoff.forward > 0.0
        and nearby.first_where(waits => has_window(slower, waits)) is some(clear) {
      (routine, timing) = (slower, clear)
    } else {
      step /= 2.0
    }
  }

  turn = Flight.new(routine, timing).turn(routine, :clockwise)
  found = best_attempt(routine, request_for(routine, turn))
  expect found.verdict.is_accepted() and board_model.least_gap(routine, found.flight) > -0.001
}

test "a diver whose opening outlasts her flight does best never to change" {
  (diver, request) = read_leap(
    diver_file
      .replace(`"seconds": 0.3`, `"seconds": 2`)
      .replace(`"half_turns": 3`, `"half_turns": 1`)
  )
  found = best_attempt(diver, request)
  expect found.verdict.error() == 121.09 and found.flight.stages.size == 1
}

type SlowChanges = Int where 1 <= it <= 4

test "when the changes outlast the flight, no random timing ranks above the search's" (
  seed: Seed,
  changes: SlowChanges,
) {
  set_time_limit(120s)
  var rng = random.new(seed * 4 + changes)
  hop = random_hop(edit rng, 4)
  var steps = hop.changes[..changes].map(change => Step { pose: change.to, seconds: 0.15 })
  steps[rng.below(changes)].seconds = 2.0
  takeoff = Takeoff {
    ..hop.takeoff,
    height: F64(rng.below(3)),
    forward: rng.float(),
    has_board: true,
  }

  var timings = List<List<Wait>>()
  for _ in 0..1000 {
    var timing = List<Wait>()
    for _ in steps { timing.push(1.5 * rng.float().powi(3)) }
    timings.push(timing)
  }

  routine = remade(hop, takeoff, steps)
  expect_closest(routine, request_for(routine, Degrees.units(rng.below(50_000))), timings)
}

test "of timings that are cut short equally, the one with the longer holds wins" {
  takeoff = Takeoff { height: 0.0, forward: 0.0, up: 3.0, angle: 0.0, spin: 0.0 }
  routine =
    Routine.new(jackknife(), takeoff, folded(0.0), [Step { pose: folded(0.0), seconds: 5.0 }])
  expect best_attempt(routine, headfirst(1)).flight.stages.map(stage => stage.action) == [:hold(0)]
}

// Flies every timing in which the changes start within this many frames, with nothing ruled out.
fn best_of_all(routine: Routine, request: Request, frames: Int, waits: [Wait]) -> Attempt {
  if waits.size == routine.changes.size { return Attempt.new(routine, request, waits) }
  rate = F64(routine.frame_rate else panic("it's on frames"))
  var best = best_of_all(routine, request, frames, waits + [0.0])
  for count in 1..=frames {
    tried = best_of_all(routine, request, frames - count, waits + [F64(count) / rate])
    if tried.beats(best) { best = tried }
  }

  best
}

fn expect_none_overlooked(routine: Routine, request: Request) {
  rate = F64(routine.frame_rate else panic("it's on frames"))
  frames = (routine.falls_to(0.0) * rate).to_int() else panic("it lands")
  (found, best) = (best_attempt(routine, request), best_of_all(routine, request, frames + 1, []))
  expect not best.verdict.is_closer_than(found.verdict)
  expect not found.verdict.is_closer_than(best.verdict)

  // Two waits that outlast a flight can find its landing a nanosecond apart, and poise takes roots.
  expect found.flight.poise().is_near(best.flight.poise(), 1e-4)
}

type LowRate = Int where 1 <= it <= 16

test "on frames, no timing of one or two changes is overlooked" (
  leap: CreatureLeap,
  drift: Drift?,
  rate: LowRate,
  changes: DiveChanges,
  turn: Seed,
  is_tolerant: Bool,
  holds: [Small; 3]?,
) {
  set_time_limit(120s)
  plain = if drift is some(speed) { leap.from_board(speed) } else { leap.routine() }
  shortened = remade(plain, steps: steps_of(plain)[..changes])
  routine = samples.on_frames(shortened, rate, holds else [0, 0, 0])
  tolerance: Tolerance = if is_tolerant { 40 } else { 1 }
  expect_none_overlooked(routine, request_for(routine, Degrees.units(turn * 4400), tolerance))
}

test "no timing of a dive of 120 frames is overlooked, near the board or clear of it" {
  set_time_limit(120s)
  file = each(diver_file, leap_files.reverse_dive_file(1.1), leap_files.reverse_dive_file(0.5))
  (diver, request) = read_leap(leap_files.at_rate(file, 85))
  expect_none_overlooked(diver, request)
}

test "on frames, no timing of a short hop with several changes is overlooked" (
  seed: Seed,
  changes: HopChanges,
) {
  set_time_limit(120s)
  var rng = random.new(seed)
  hop = random_hop(edit rng, changes)
  request = request_for(hop, Degrees.units(rng.below(30_000)))
  expect_none_overlooked(samples.on_frames(hop, 12), request)
}

test "with too many timings on frames to try them all, a leap that can be landed still is" (
  seed: Seed,
) {
  set_time_limit(120s)
  var rng = random.new(seed)
  hop = random_hop(edit rng, 5)
  dive = remade(hop, Takeoff { ..hop.takeoff, height: 10.0 })
  routine = samples.on_frames(dive, 240, each([0, 0, 0, 0, 0, 0], [8, 3, 0, 8, 5, 8]))
  turn = rng.choice(random_turns(edit rng, routine, request_for(routine, 0))) else return
  if turn < -90 { return }  // Nobody can ask for fewer than no half turns.
  expect best_attempt(routine, request_for(routine, turn)).verdict.is_accepted()
}

test "no accepted leap cuts a hold short" (
  leap: CreatureLeap,
  holds: [Small; 3],
  a: Small,
  b: Small,
) {
  set_time_limit(120s)

  // It asks for a turn that some timing makes if there are no holds.
  free = samples.on_frames(leap.routine(), 24)
  turn = Attempt.new(free, request_for(free, 0), [F64(a) / 24.0, F64(b) / 12.0]).verdict.turn
  if turn < -90 { return }  // Nobody can ask for fewer than no half turns.
  found = best_attempt(samples.on_frames(free, 24, holds), request_for(free, turn))
  for stage in found.flight.stages {
    :hold(i) = stage.action else continue
    if found.verdict.is_accepted() or stage.end < found.flight.seconds() {
      expect (stage.end - stage.start) * 24.0 > F64(holds[i]) - 1e-9
    }
  }
}

// The diver tucks and opens three to six times, and is asked for just what a random timing does.
// Returns that timing too, in frames.
fn landable_dive(seed: Int) -> (Routine, Request, List<Int>) {
  var rng = random.new(seed), seconds = List<F64>()
  for _ in 0..3 + seed % 4 { seconds.push(F64(rng.between(3, 5)) / 20.0) }
  (rate, height) = ([24, 25, 30, 48, 50, 60][rng.below(6)], [10, 27][rng.below(2)])
  file = leap_files.alternating_dive(rate, height, rng.between(180, 420), seconds)
  (diver, request) = read_leap(file)
  spare = film.to_frames(diver.spare_seconds(), rate)
  tolerance: Tolerance = if rng.chance(0.5) { 0.1 } else { 1 }
  loop {
    var frames = List<Int>()
    for _ in seconds { frames.push(rng.below(spare)) }
    timing = frames.map(count => Wait(film.to_seconds(count, rate)))
    known = Attempt.new(diver, request, timing).verdict
    if not known.is_complete or known.hits_board { continue }
    return (diver, request_for(diver, known.turn, tolerance), frames)
  }
}

test "a dive on frames that's accepted with longer holds is accepted without them" {
  set_time_limit(120s)
  (free, request, frames) = landable_dive(each(0..48))
  held = samples.on_frames(free, free.frame_rate else panic("it's on frames"), frames)
  expect best_attempt(held, request).verdict.is_accepted()
  expect best_attempt(free, request).verdict.is_accepted()
}
