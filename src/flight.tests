import vectors { vec2 }
import ./board_model
import ./figure { Figure, Joint, Limb, Overshoot, Point }
import ./film { FrameRate }
import ./routine { Step, Takeoff }
import ./samples {
  CreatureBend, CreatureLeap, CreaturePose, Drift, Small, creature, folded, jackknife,
  jackknife_dive,
}

// The model works from where the limbs are in the world, and shares no formula with the code.
data Rod { base: Point, tip: Point, mass: F64 }

fn rods(body: Figure, frame: Frame) -> List<Rod> {
  (sin, cos) = (frame.angle.to_radians().sin(), frame.angle.to_radians().cos())
  var placed = List<Rod>()
  for i, bone in body.shape(frame.pose).bones {
    ends = [bone.base, bone.tip].map(p => vec2(p.x * cos + p.y * sin, p.y * cos - p.x * sin))
    placed.push(Rod {
      base: frame.center + ends[0],
      tip: frame.center + ends[1],
      mass: body.limbs[i].mass,
    })
  }

  placed
}

// An even rod moves exactly as three weights do: a sixth of it at each end, and the rest between.
fn weights(body: Figure, frame: Frame) -> List<(Point, F64)> {
  var all = List<(Point, F64)>()
  for rod in rods(body, frame) {
    all.push((rod.base, rod.mass / 6.0))
    all.push(((rod.base + rod.tip) / 2, rod.mass * 4.0 / 6.0))
    all.push((rod.tip, rod.mass / 6.0))
  }

  all
}

fn center_of(all: [(Point, F64)]) -> Point {
  vec2(all.sum(((p, mass)) => p.x * mass), all.sum(((p, mass)) => p.y * mass))
    / all.sum(((_, mass)) => mass)
}

// Measures the clockwise momentum about the center of mass, from two frames that are close in time.
fn measured_momentum(body: Figure, early: Frame, late: Frame) -> F64 {
  (before, after) = (weights(body, early), weights(body, late))
  var swept = 0.0
  for i, (point, mass) in before {
    swept += mass * (after[i].0 - center_of(after)).cross(point - center_of(before))
  }

  swept.to_degrees() / (late.time - early.time)
}

// The samples' limbs are all 0.1 wide.
fn lowest_point(body: Figure, frame: Frame) -> F64 {
  (rods(body, frame).map(rod => min(rod.base.y, rod.tip.y)).min() else panic("no limbs")) - 0.05
}

fn fly(routine: Routine, first: Small, second: Small) -> Flight {
  Flight.new(routine, [F64(first) / 20.0, F64(second) / 10.0])
}

test "the center of mass follows the takeoff's parabola" (leap: CreatureLeap, a: Small, b: Small) {
  routine = leap.routine()
  flight = fly(routine, a, b)
  start = center_of(weights(routine.body, flight.frame_at(routine, 0.0)))
  for i in 0..=32 {
    t = flight.seconds() * F64(i) / 32.0
    expected = start + vec2(1.5 * t, F64(leap.up) * t - 4.905 * t * t)
    expect (center_of(weights(routine.body, flight.frame_at(routine, t))) - expected).length()
      < 1e-9
  }
}

fn expect_constant_momentum(routine: Routine, flight: Flight) {
  start = weights(routine.body, flight.frame_at(routine, 0.0))
  inertia = start.sum(((p, mass)) => mass * (p - center_of(start)).length_squared())
  var time = 0.0
  while time + 1e-5 < flight.seconds() {
    (early, late) = (flight.frame_at(routine, time), flight.frame_at(routine, time + 1e-5))

    // A spin of one degree a second would have a momentum of `inertia`.
    expect measured_momentum(routine.body, early, late)
      .is_near(inertia * routine.takeoff.spin, 0.02 * inertia)
    time += 0.0173
  }
}

test "the momentum stays what it was at takeoff" (leap: CreatureLeap, a: Small, b: Small) {
  routine = leap.routine()
  expect_constant_momentum(routine, fly(routine, a, b))
}

type QuickPoses = List<CreaturePose> where it.size <= 5

test "the momentum stays the same through any number of quick changes" (
  leap: CreatureLeap,
  poses: QuickPoses,
  wait: Small,
) {
  steps = poses.map(pose => Step { pose: pose.pose(), seconds: 0.05 })
  routine = samples.remade(leap.routine(), steps: steps)
  expect_constant_momentum(routine, Flight.new(routine, List.filled(steps.size, F64(wait) / 100.0)))
}

test "a figure with no spin gains none by kicking out in a twentieth of a second" {
  takeoff = Takeoff { height: 1.0, forward: 0.0, up: 0.0, angle: 0.0, spin: 0.0, has_board: false }
  first = CreaturePose { arm: 38, hip: 129, knee: 139 }.pose()
  kick = Step { pose: CreaturePose { arm: 0, hip: 0, knee: -57 }.pose(), seconds: 0.05 }
  routine = Routine.new(creature(), takeoff, first, [kick])
  expect_constant_momentum(routine, Flight.new(routine, [0.0]))
}

test "the trunk doesn't jump between one stage and the next" (
  leap: CreatureLeap,
  a: Small,
  b: Small,
) {
  routine = leap.routine()
  stages = fly(routine, a, b).stages
  for i in 1..stages.size {
    before = motion.frame_at(routine, stages[i - 1], stages[i - 1].end)
    after = motion.frame_at(routine, stages[i], stages[i].start)
    expect before.time == after.time and before.angle.is_near(after.angle, 1e-9)
    expect before.pose == after.pose
  }
}

test "a flight starts at its height, and ends at its first touch" (
  leap: CreatureLeap,
  a: Small,
  b: Small,
) {
  routine = leap.routine()
  flight = fly(routine, a, b)
  expect lowest_point(routine.body, flight.frame_at(routine, 0.0)).is_near(F64(leap.height), 1e-9)
  expect lowest_point(routine.body, flight.landing(routine)).is_near(0.0, 1e-6)
  for i in 0..200 {
    expect lowest_point(routine.body, flight.frame_at(routine, flight.seconds() * F64(i) / 200.0))
      > -0.001
  }
}

test "a rod that's dropped upright lands when a stone would" {
  takeoff = Takeoff {
    height: 4.905,
    forward: 0.0,
    up: 0.0,
    angle: 0.0,
    spin: 0.0,
    has_board: false,
  }

  routine = Routine.new(jackknife(), takeoff, folded(0.0), [])
  flight = Flight.new(routine, [])
  expect flight.seconds().is_near(1.0, 1e-6) and flight.is_complete(routine)
}

test "a longer tuck turns further, and one that's held too long is still closed at the landing" {
  routine = jackknife_dive(10.0, 100.0)
  expect Flight.new(routine, [0.1, 0.8]).landing(routine).angle
    > Flight.new(routine, [0.1, 0.3]).landing(routine).angle + 140.0
  late = Flight.new(routine, [0.1, 5.0])
  expect not late.is_complete(routine) and late.landing(routine).pose == folded(180.0)
}

test "no part of the figure passes through the board" (
  leap: CreatureLeap,
  drift: Drift,
  a: Small,
  b: Small,
) {
  set_time_limit(120s)
  routine = leap.from_board(drift)
  flight = fly(routine, a, b)
  expect board_model.least_gap(routine, flight) > -0.001

  // It ends against whichever it says that it hit.
  if flight.hits_board {
    expect board_model.gap_at(routine, flight, flight.seconds()).is_near(0.0, 0.0002)
  } else {
    expect lowest_point(routine.body, flight.landing(routine)).is_near(0.0, 1e-6)
  }
}

// A wire is in the board for far less time than the model's steps, so this looks for a change of
// side: a point of the wire that's above the board at one step, and below it at the next.
test "the thinnest limb can't slip through the board at any speed" (
  spin: CreatureBend,
  whip: CreatureBend,
  drift: Drift,
  overshoot: Overshoot?,
) {
  set_time_limit(120s)
  body = Figure {
    limbs: jackknife().limbs.map(limb => Limb { ..limb, base_width: 0.001, tip_width: 0.001 }),
  }

  takeoff = Takeoff {
    height: 3.0,
    forward: F64(drift) / 8.0,
    up: 6.0,
    angle: 0.0,
    spin: 10.0 * F64(spin),
  }

  steps = [F64(whip), -F64(whip)].map(bend => Step {
    pose: folded(bend),
    seconds: 0.02,
    overshoot: overshoot else 0,
  })

  routine = Routine.new(body, takeoff, folded(0.0), steps)
  flight = Flight.new(routine, [1.1, 0.15])
  var before = weights(body, flight.frame_at(routine, 0.0))
  for step in 1..5000 {
    after = weights(body, flight.frame_at(routine, flight.seconds() * F64(step) / 5000.0))
    for i, (point, _) in after {
      earlier = before[i].0
      if (point.y > 3.0) == (earlier.y > 3.0) { continue }

      // It may only change sides beyond the board's end, though one step can take it well behind
      // that.
      crossing = earlier.mix(point, (3.0 - earlier.y) / (point.y - earlier.y))
      expect (if drift < 0 { crossing.x } else { -crossing.x }) <= 0.02
    }

    before = after
  }
}

test "on frames, every change starts and ends on a whole one, and the flight at its first touch" (
  leap: CreatureLeap,
  rate: FrameRate,
  a: Small,
  b: Small,
) {
  routine = samples.on_frames(leap.routine(), rate)
  flight = fly(routine, a, b)
  for i, stage in flight.stages {
    frame = stage.frame else panic("it's on frames")
    expect stage.start == F64(frame) / F64(rate)
    if i == 0 { continue }
    before = flight.stages[i - 1]
    expect before.end == stage.start
    expect motion.frame_at(routine, before, before.end).angle.is_near(stage.angle, 1e-9)
    if before.action is :change(n) {
      expect before.frame == frame - max(((2 + n) * rate + 5) / 10, 1)
    }
  }

  expect_constant_momentum(routine, flight)
  expect lowest_point(routine.body, flight.landing(routine)).is_near(0.0, 1e-6)
}

test "the last pose only counts once its hold is over, and dips until then count too" {
  // It lands after 7.6 frames.
  takeoff = Takeoff { height: 2.83, forward: 0.0, up: 0.0, angle: 0.0, spin: 0.0, has_board: false }
  hold = each(0, 7, 8)
  routine = samples.on_frames(Routine.new(jackknife(), takeoff, folded(0.0), []), 10, [hold])
  expect Flight.new(routine, []).is_complete(routine) == (hold < 8)
  expect (touch.depth_before_last_pose(routine, []) > 0.0) == (hold == 8)
}

test "no joint passes its limit, and each change ends in its pose, on time" (
  leap: CreatureLeap,
  a: Small,
  b: Small,
) {
  routine = leap.routine()
  flight = fly(routine, a, b)
  for i in 0..200 {
    pose = flight.frame_at(routine, flight.seconds() * F64(i) / 200.0).pose
    expect pose.bends.all(bend => bend.abs() <= 150.0)
  }

  for stage in flight.stages {
    :change(i) = stage.action else continue
    if stage.end == flight.seconds() { continue }
    expect (stage.end - stage.start).is_near([0.2, 0.3][i], 1e-12)
    expect flight.frame_at(routine, stage.end).pose == [leap.middle, leap.last][i].pose()
  }
}

// A level log, too heavy to be turned by the 1 m twig at its tip. Bent by 90°, that points down.
fn twig_flick(takeoff: Takeoff, flick: Step) -> Routine {
  hinge = Joint { parent: 0, along: 1.0, rest: 0.0, low: -360.0, high: 360.0 }
  body = Figure { limbs: [samples.rod(0.5, 1_000_000.0, none), samples.rod(1.0, 0.001, hinge)] }
  samples.build(body, takeoff, folded(-30.0), [flick])
}

test "a limb that only reaches the surface or the board in its overshoot ends the flight there" {
  (has_board, overshoot) = (each(false, true), each(0, 50))

  // The log flicks at the top of its flight, 90 cm above whichever it is.
  (up, wait) = if has_board { (4.2, 0.42) } else { (0.0, 0.0) }
  takeoff = Takeoff { height: 0.9, forward: 0.0, up, angle: 90.0, spin: 0.0, has_board }
  routine = twig_flick(takeoff, Step { pose: folded(55.0), seconds: 0.02, overshoot })
  flight = Flight.new(routine, [wait])
  expect flight.hits_board == has_board and flight.is_complete(routine) == (overshoot == 0)
  expect (flight.landing(routine).pose.bends[1] > 55.0) == (overshoot > 0)
}

test "an overshoot's faster swing can't hide a graze of a millimeter" {
  takeoff = Takeoff {
    height: 0.999,
    forward: 0.0,
    up: 0.0,
    angle: 90.0,
    spin: 0.0,
    has_board: false,
  }

  flick = Step { pose: folded(F64(each(120..140))), seconds: 0.01, overshoot: each(0, 50) }
  expect Flight.new(twig_flick(takeoff, flick), [0.0]).last_stage().action == :change(0)
}
