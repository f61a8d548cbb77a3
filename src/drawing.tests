fn limb(base_width: F64, tip_width: F64) -> Limb {
  Limb { length: 1.0, mass: 1.0, base_width, tip_width, joint: none }
}

test "an even limb has straight sides and round ends" {
  expect outline(limb(0.2, 0.2), 10.0) == "M-1 0L-1 -10A1 1 0 0 1 1 -10L1 0A1 1 0 0 1 -1 0Z"
}

test "a limb with one end inside the other is a circle" {
  expect outline(limb(3.0, 0.2), 10.0) == "M-15 0A15 15 0 0 1 15 0A15 15 0 0 1 -15 0Z"
  expect outline(limb(0.2, 3.0), 10.0) == "M-15 -10A15 15 0 0 1 15 -10A15 15 0 0 1 -15 -10Z"
}

test "a limb whose small end only just fits inside its large one is still drawn" {
  cap = Limb { length: 0.05, mass: 1.0, base_width: 0.15, tip_width: 0.05, joint: none }
  expect outline(cap, 97.7) == "M-7.33 0A7.33 7.33 0 0 1 7.33 0A7.33 7.33 0 0 1 -7.33 0Z"
}
