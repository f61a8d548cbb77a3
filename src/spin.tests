import ./samples { CreaturePose, creature, folded, jackknife }

test "closing a jackknife makes it spin four times as fast" {
  expect Hold.new(jackknife(), 400.0, folded(0.0)).rate.is_near(100.0, 1e-9)
  expect Hold.new(jackknife(), 400.0, folded(180.0)).rate.is_near(400.0, 1e-9)
}

test "with no spin, a jackknife's halves close by turning equally in opposite directions" {
  change = Change.new(jackknife(), 0.0, folded(0.0), folded(120.0), 0.3)
  expect change.turn().is_near(-60.0, 1e-6)
  expect change.sample_at(0.15).turn.is_near(-30.0, 1e-6)
}

test "a change to the same pose turns as a hold does" {
  change = Change.new(jackknife(), 400.0, folded(0.0), folded(0.0), 0.5)
  expect change.turn().is_near(50.0, 1e-9)
}

test "a figure with no spin can turn, as a cat does, by going round a loop of poses" {
  corners = [(0, 0), (120, 0), (120, 120), (0, 120), (0, 0)]
  poses = corners.map(((hip, knee)) => CreaturePose { arm: 0, hip, knee }.pose())
  var turn = 0.0
  for i in 1..poses.size {
    turn += Change.new(creature(), 0.0, poses[i - 1], poses[i], 0.2).turn()
  }

  expect turn.abs() > 5.0
}

test "a spin of over a hundred turns a second is refused" {
  expect Hold.new(jackknife(), 40_000.0, folded(180.0)) fails TooFast {}
  expect Change.new(jackknife(), 0.0, folded(0.0), folded(180.0), 0.001) fails TooFast {}
}

test "an overshoot eases out to its peak in three quarters of the time, and back in the rest" {
  change = Change.new(jackknife(), 400.0, folded(20.0), folded(120.0), 2.0, 10)
  bends = [0.0, 0.375, 0.75, 1.5, 1.625, 1.75, 2.0].map(time => change.pose_at(time).bends[1])
  expect bends == [20.0, 37.1875, 75.0, 130.0, 128.4375, 125.0, 120.0]
}

test "with no overshoot, a change eases once over its whole time" {
  change = Change.new(jackknife(), 400.0, folded(20.0), folded(120.0), 2.0, 0)
  expect [0.5, 1.0, 1.5].map(time => change.pose_at(time).bends[1]) == [35.625, 70.0, 104.375]
}

test "an overshoot turns the trunk as two changes would, by way of its peak" (
  from: CreaturePose,
  to: CreaturePose,
  overshoot: Overshoot,
) {
  if overshoot == 0 { return }
  whole = Change.new(creature(), 900.0, from.pose(), to.pose(), 0.4, overshoot)
  out = Change.new(creature(), 900.0, from.pose(), whole.peak, 0.3)
  back = Change.new(creature(), 900.0, whole.peak, to.pose(), 0.1)
  expect whole.sample_at(0.3).turn.is_near(out.turn(), 1e-4)
  expect whole.turn().is_near(out.turn() + back.turn(), 1e-4)
  expect whole.max_speed.is_near(max(out.max_speed, back.max_speed), 0.01 * whole.max_speed)
}

test "an overshoot that spins the figure at over a hundred turns a second is refused" {
  expect Change.new(jackknife(), 0.0, folded(0.0), folded(120.0), 0.004).turn().is_near(-60.0, 1e-6)
  expect Change.new(jackknife(), 0.0, folded(0.0), folded(120.0), 0.004, 50) fails TooFast {}
}
