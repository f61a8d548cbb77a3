import ./samples { CreaturePose, creature, folded, jackknife }

test "closing a jackknife makes it spin four times as fast" {
  expect Hold.new(jackknife(), 400.0, folded(0.0)).rate.is_near(100.0, 1e-9)
  expect Hold.new(jackknife(), 400.0, folded(180.0)).rate.is_near(400.0, 1e-9)
}

test "with no spin, a jackknife's halves close by turning equally in opposite directions" {
  change = Change.new(jackknife(), 0.0, folded(0.0), folded(120.0), 0.3)
  expect change.turn().is_near(-60.0, 1e-6)
  expect change.sample_at(0.15).turn.is_near(-30.0, 1e-6)
}

test "a change to the same pose turns as a hold does" {
  change = Change.new(jackknife(), 400.0, folded(0.0), folded(0.0), 0.5)
  expect change.turn().is_near(50.0, 1e-9)
}

test "a figure with no spin can turn, as a cat does, by going round a loop of poses" {
  corners = [(0, 0), (120, 0), (120, 120), (0, 120), (0, 0)]
  poses = corners.map(((hip, knee)) => CreaturePose { arm: 0, hip, knee }.pose())
  var turn = 0.0
  for i in 1..poses.size {
    turn += Change.new(creature(), 0.0, poses[i - 1], poses[i], 0.2).turn()
  }

  expect turn.abs() > 5.0
}

test "a spin of over a hundred turns a second is refused" {
  expect Hold.new(jackknife(), 40_000.0, folded(180.0)) fails TooFast {}
  expect Change.new(jackknife(), 0.0, folded(0.0), folded(180.0), 0.001) fails TooFast {}
}
