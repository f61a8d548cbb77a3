import ./leap as leaps
import ./leap_files { at_rate, diver_file, knife_file, stick_file, with_takeoff }

fn outcome_of(file: Str, leeway: Int) -> Outcome {
  best_outcome(leaps.parse(with_takeoff(file, "\"spin_leeway\": {leeway}")) catch e {
    panic("{e.message}")
  })
}

fn spin_change(file: Str, leeway: Int) -> Int {
  outcome_of(file, leeway).routine.takeoff.spin_change
}

test "a spin that lands the leap is kept, though another would land it better" {
  expect spin_change(stick_file, 20) == 0
    and outcome_of(stick_file, 20).attempt.verdict.error() == -12.01
}

test "of equal misses, the one at her own spin wins" {
  // It's on the ground at once, whatever its spin.
  flop = stick_file.replace(`"height": 3`, `"height": 0`).replace(`"up": 4`, `"up": -4`)
  expect spin_change(flop, 20) == 0
}

test "without frames, the timing is searched for at each spin" {
  set_time_limit(120s)
  greedy =
    knife_file.replace(`"half_turns": 3`, `"half_turns": 7`).replace(`"spin": 180`, `"spin": 185`)
  found = outcome_of(greedy, 10)
  change = found.routine.takeoff.spin_change
  expect found.attempt.verdict.is_accepted() and change > 0
  expect not outcome_of(greedy, change - 1).attempt.verdict.is_accepted()
}

type Leeway = Int where 0 <= it <= 10
type Spin = Int where 100 <= it <= 300
type LowRate = Int where 4 <= it <= 16

// The model writes each spin into the file, as she'd have to if there were no leeway.
test "the spin is the one that trying each by hand would pick" (
  leeway: Leeway,
  spin: Spin,
  rate: LowRate,
  is_reverse: Bool,
) {
  set_time_limit(120s)
  (plain, written, sign) = if is_reverse {
    (leap_files.reverse_dive_file(1.1), `"spin": -190`, "-")
  } else {
    ("{diver_file}", `"spin": 185`, "")
  }

  files = List.filled_by(
    2 * leeway + 1,
    i => at_rate(plain, rate).replace(written, "\"spin\": {sign}{spin - leeway + i}.5"),
  )
  verdicts = files.map(file => outcome_of(file, 0).attempt.verdict)
  best = List.filled_by(files.size, i => i).min_by(i => {
    judged = verdicts[i]
    fault = if judged.is_accepted() {
      (0, 0, 0)
    } else {
      (
        if judged.is_complete { 1 } else { 2 },
        if judged.hits_board { 1 } else { 0 },
        judged.error().abs().units,
      )
    }

    (fault, (i - leeway).abs(), i)
  }) else panic("there's her own spin")

  found = outcome_of(files[leeway], leeway)
  expect found.routine.takeoff.spin_change == best - leeway
  expect found.attempt.verdict == verdicts[best]
}
