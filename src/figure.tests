import ./samples { CreaturePose, creature, folded, jackknife }

test "an open jackknife has the inertia of one rod, and a closed one a quarter of that" {
  knife = jackknife()
  expect knife.inertia(knife.shape(folded(0.0))).is_near(4.0, 1e-12)
  expect knife.inertia(knife.shape(folded(180.0))).is_near(1.0, 1e-12)
}

test "a positive bend turns a limb clockwise" {
  blade = jackknife().shape(folded(90.0)).bones[1]
  expect (blade.base - vec2(-0.25, 0.25)).length() < 1e-12
  expect (blade.tip - vec2(0.75, 0.25)).length() < 1e-12
}

test "the outline includes the limbs' widths" {
  knife = jackknife()
  shape = knife.shape(folded(0.0))
  expect knife.extent(shape, 180.0).is_near(1.05, 1e-12)
  expect knife.extent(shape, 90.0).is_near(0.05, 1e-12)
  expect knife.reach(shape).is_near(1.05, 1e-12)
}

test "any pose balances on the origin, and keeps its limbs whole and joined" (bends: CreaturePose) {
  body = creature()
  bones = body.shape(bends.pose()).bones
  var moment = vec2(0.0, 0.0)
  for i, limb in body.limbs {
    moment += (bones[i].base + bones[i].tip) * limb.mass
    expect (bones[i].tip - bones[i].base).length().is_near(limb.length, 1e-12)
  }

  expect moment.length() < 1e-12
  expect (bones[1].base - (bones[0].base * 0.1 + bones[0].tip * 0.9)).length() < 1e-12
  expect bones[2].base == bones[0].base
  expect (bones[3].base - bones[2].tip).length() < 1e-12
}

test "a blend of poses doesn't round its way past the goal" {
  expect folded(10.0).toward(folded(30.0), 0.25) == folded(15.0)
  expect folded(-100.0).toward(folded(0.7), 1.0) == folded(0.7)
}

test "each joint overshoots by a percentage of its own move, whichever way that goes" {
  from = CreaturePose { arm: 20, hip: 120, knee: 70 }.pose()
  to = CreaturePose { arm: 120, hip: 20, knee: 70 }.pose()
  expect creature().peak(from, to, 10) == CreaturePose { arm: 130, hip: 10, knee: 70 }.pose()
  expect creature().peak(from, to, 0) == to
}

test "an overshoot stops at a joint's limit, and the other joints still swing in full" {
  from = CreaturePose { arm: 0, hip: 0, knee: 0 }.pose()
  to = CreaturePose { arm: 120, hip: -150, knee: 80 }.pose()
  expect creature().peak(from, to, 50) == CreaturePose { arm: 150, hip: -150, knee: 120 }.pose()
}
