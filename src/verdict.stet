// Decides whether a landing is the one that was asked for.
//
// Angles here are exact hundredths of a degree, so the error that's printed is the one that was
// judged. A turn is the trunk's whole rotation since takeoff, in the direction of the spin.

pub type Degrees = Decimal(2)
pub type Heading = Degrees where -360 <= it <= 360
pub type Tolerance = Degrees where 0 <= it <= 180
pub type HalfTurns = Int where 0 <= it <= 10_000

// A turn this large would take hours at the fastest spin.
pub type Turn = Degrees where -1_000_000_000 <= it <= 1_000_000_000

pub fn to_float(angle: Degrees) -> F64 { F64(angle.units) / 100.0 }

// The most that a turn changes by when it's rounded to be judged, in degrees.
pub const max_rounding = 0.005

pub table Direction | sign: Int {
  clockwise         | 1
  counterclockwise  | -1
}

// These two are in hundredths of a degree.
const half_turn = 18_000
const whole_turn = 36_000

// The claims' own terms. Their angles are in hundredths of a degree too.
pub spec fn makes_half_turns(turn: Int, count: Int) -> Bool {
  -9000 <= turn - 18_000 * count < 9000
}

pub spec fn ends_at(start: Int, direction: Direction, turn: Int, end: Int) -> Bool {
  (if direction == :clockwise { start + turn - end } else { start - turn - end }) % 36_000 == 0
}

// Rounds to the nearest half turn, and up from exactly a quarter.
pub fn count_half_turns(turn: Turn) -> Int {
  claim makes_half_turns(turn.units, result)

  (turn.units + half_turn / 2).floor_div(half_turn)
}

// Returns the smallest turn that makes these half turns, in hundredths of a degree.
fn least_turn(count: HalfTurns) -> Int { count * half_turn - half_turn / 2 }

// Int.with_noun would put commas in the count.
pub fn half_turns_text(count: HalfTurns) -> Text {
  if count == 1 { "1 half turn" } else { "{count} half turns" }
}

// `turn` is the one rotation that both makes the half turns and ends at the requested angle.
pub type Request {
  pub readonly direction: Direction,
  pub readonly half_turns: HalfTurns,
  pub readonly angle: Heading,
  pub readonly turn: Turn,
  pub readonly tolerance: Tolerance,
}
  claim count_half_turns(@turn) == @half_turns

// Returns none if the request contradicts itself, as one half turn from upright to upright does.
pub fn Request.new(
  takeoff_angle: Heading,
  direction: Direction,
  half_turns: HalfTurns,
  angle: Heading,
  tolerance: Tolerance,
) -> Request? {
  claim if result is some(request) {
    request.direction == direction
      and request.half_turns == half_turns
      and request.angle == angle
      and request.tolerance == tolerance
      and makes_half_turns(request.turn.units, half_turns)
      and ends_at(takeoff_angle.units, direction, request.turn.units, angle.units)
  }

  // No request that could be met is refused.
  claim if result is none {
    every turn: Int {
      not (makes_half_turns(turn, half_turns)
        and ends_at(takeoff_angle.units, direction, turn, angle.units))
    }
  }

  least = least_turn(half_turns)
  beyond_least =
    (direction.sign * (angle.units - takeoff_angle.units) - least).floor_mod(whole_turn)
  if beyond_least >= half_turn { return none }
  Request { direction, half_turns, angle, turn: Degrees.units(least + beyond_least), tolerance }
}

// Returns the least and the most turn that can be accepted.
pub fn Request.accepted_turns(self) -> (Degrees, Degrees) {
  claim every turn: Turn {
    (result.0 <= turn <= result.1)
      == Verdict { request: self, turn, is_complete: true }.is_accepted()
  }

  least = least_turn(@half_turns)
  most = least + half_turn - 1
  (max(@turn - @tolerance, Degrees.units(least)), min(@turn + @tolerance, Degrees.units(most)))
}

// What a flight did, beside what was asked of it.
pub data Verdict {
  request: Request,
  turn: Turn,
  is_complete: Bool,  // It had reached its last pose, and held it.
  hits_board: Bool = false,
}

pub fn Verdict.half_turns(self) -> Int { count_half_turns(@turn) }

// This is positive in the direction of the spin. It doesn't wrap, so a whole turn short is -360.
pub fn Verdict.error(self) -> Degrees { @turn - @request.turn }

// If neither turn goes with the spin, it's the larger that goes further.
pub fn Verdict.turns_too_far(self) -> Bool {
  if @turn <= 0 and @request.turn <= 0 { @error() < 0 } else { @error() > 0 }
}

pub fn Verdict.has_half_turns(self) -> Bool { @half_turns() == @request.half_turns }

pub fn Verdict.is_within_tolerance(self) -> Bool { @error().abs() <= @request.tolerance }

pub fn Verdict.is_accepted(self) -> Bool {
  claim result
    == (@is_complete
      and not @hits_board
      and makes_half_turns(@turn.units, @request.half_turns)
      and -@request.tolerance.units
        <= @turn.units - @request.turn.units
        <= @request.tolerance.units)

  @is_complete and not @hits_board and @has_half_turns() and @is_within_tolerance()
}

// What it takes for one attempt to be at least as good as another, in the claims' own terms.
pub spec fn is_as_good(one: Verdict, other: Verdict) -> Bool {
  if one.is_accepted() != other.is_accepted() { return one.is_accepted() }
  if one.is_complete != other.is_complete { return one.is_complete }
  if one.hits_board != other.hits_board { return other.hits_board }
  (one.turn.units - one.request.turn.units).abs()
    <= (other.turn.units - other.request.turn.units).abs()
}

// Ranks two attempts at one request. Acceptance counts first, then reaching the last pose, then
// keeping off the board, and then the size of the error.
pub fn Verdict.is_closer_than(self, other: Verdict) -> Bool {
  claim result == not is_as_good(other, self)

  if @is_accepted() != other.is_accepted() { return @is_accepted() }
  if @is_complete != other.is_complete { return @is_complete }
  if @hits_board != other.hits_board { return not @hits_board }
  @error().abs() < other.error().abs()
}

// Whatever the tolerance, an accepted leap is never a somersault off, or even half of one.
pub proof fn is_never_half_a_turn_off(judged: Verdict) {
  claim if judged.is_accepted() { -180 < judged.error() < 180 }
}
