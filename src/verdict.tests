fn forward(takeoff_angle: Heading, half_turns: HalfTurns, angle: Heading) -> Request {
  Request.new(takeoff_angle, :clockwise, half_turns, angle, 5) else panic("the request is possible")
}

fn is_accepted(request: Request, turn: Turn) -> Bool {
  Verdict { request, turn, is_complete: true }.is_accepted()
}

test "a request names one turn, whichever way the figure spins" {
  expect forward(10, 3, 175).turn == 525
  expect forward(10, 3, -185).turn == 525
  expect forward(60, 0, 40).turn == -20
  expect Request.new(-5, :counterclockwise, 2, 10, 5)?.turn == 345
}

test "an angle that the half turns can't end at is refused" {
  expect Request.new(0, :clockwise, 1, 0, 5) is none
  expect Request.new(0, :clockwise, 2, 180, 5) is none
  expect Request.new(0, :clockwise, 0, 90, 5) is none
}

test "the tolerance is met at its edge, and not a hundredth beyond" {
  request = forward(0, 3, 180)
  expect is_accepted(request, 535) and is_accepted(request, 545)
  expect not is_accepted(request, 534.99) and not is_accepted(request, 545.01)
}

test "the right angle after a somersault too few or too many is a miss" {
  request = forward(0, 3, 180)
  expect not is_accepted(request, 180) and not is_accepted(request, 900)
  expect Verdict { request, turn: 180, is_complete: true }.error() == -360
}

test "a landing within tolerance is a miss if it's short of the last half turn" {
  request = forward(0, 1, 92)
  expect is_accepted(request, 90) and not is_accepted(request, 89.99)
}

test "the turns that can be accepted end at the tolerance, or where the half turns do" {
  expect forward(0, 3, 180).accepted_turns() == (535, 545)
  expect forward(0, 1, 92).accepted_turns() == (90, 97)
  expect forward(0, 1, 268).accepted_turns() == (263, 269.99)
}

test "a perfect angle is a miss if the figure hasn't reached its last pose" {
  expect not Verdict { request: forward(0, 3, 180), turn: 540, is_complete: false }.is_accepted()
}

test "an accepted landing is closer than a miss with a smaller error" {
  request = forward(0, 1, 91)
  accepted = Verdict { request, turn: 95, is_complete: true }
  expect accepted.is_closer_than(Verdict { request, turn: 89, is_complete: true })
  expect not accepted.is_closer_than(Verdict { request, turn: 90, is_complete: true })
}

test "a perfect angle is a miss if the figure hits the board" {
  hit = Verdict { request: forward(0, 3, 180), turn: 540, is_complete: true, hits_board: true }
  expect not hit.is_accepted()
}

test "reaching the last pose counts before keeping off the board, and that before the error" {
  request = forward(0, 3, 180)
  ranked = [
    Verdict { request, turn: 100, is_complete: true },
    Verdict { request, turn: 200, is_complete: true, hits_board: true },
    Verdict { request, turn: 300, is_complete: false },
    Verdict { request, turn: 540, is_complete: false, hits_board: true },
  ]
  (i, j) = (each(0..4), each(0..4))
  expect ranked[i].is_closer_than(ranked[j]) == (i < j)
}
