// Chooses among the spins that the takeoff's leeway allows, by searching each for its best timing.
import parallel
import ./leap { Leap }
import ./outcome { Outcome }
import ./routine { Routine }
import ./search { Attempt }
import ./verdict { Request }

pub fn best_outcome(wanted: Leap) -> Outcome {
  require wanted.spins.size > 0

  claim identical(result.leap, wanted)
  claim result.attempt.is_judged_by(result.routine, wanted.request)

  // The spin is one that's allowed. Each spin before it gave a worse miss, and unless it's
  // accepted, none after it did better.
  claim any chosen, routine in wanted.spins {
    ours = result.attempt.verdict
    identical(result.routine, routine) and every i, other in wanted.spins {
      theirs = search.best_attempt(other, wanted.request).verdict
      if i < chosen {
        not theirs.is_accepted() and not verdict.is_as_good(theirs, ours)
      } else {
        ours.is_accepted() or verdict.is_as_good(ours, theirs)
      }
    }
  }

  attempts = search_in_order(wanted.spins, wanted.request)
  best = first_best(attempts)
  Outcome { leap: wanted, routine: wanted.spins[best], attempt: attempts[best] }
}

const spins_at_once = 8

// Searches the first spin by itself, and then several at once, until a leap is accepted.
fn search_in_order(spins: [Routine], request: Request) -> List<Attempt> {
  require spins.size > 0
  claim 0 < result.size <= spins.size
  claim every i, attempt in result { attempt.is_judged_by(spins[i], request) }
  claim every i, attempt in result { identical(attempt, search.best_attempt(spins[i], request)) }

  // It never settles for a miss while there's a spin left to try.
  claim result.size == spins.size or any attempt in result { attempt.verdict.is_accepted() }

  var attempts: List<Attempt> = [search.best_attempt(spins[0], request)]
  while attempts.size < spins.size and not attempts.any(attempt => attempt.verdict.is_accepted()) {
    invariant 0 < attempts.size <= spins.size
    invariant every i, attempt in attempts { attempt.is_judged_by(spins[i], request) }
    invariant every i, attempt in attempts {
      identical(attempt, search.best_attempt(spins[i], request))
    }

    batch = spins[attempts.size..].first_items(spins_at_once)
    attempts.append(parallel.map(batch, routine => search.best_attempt(routine, request)))
  }

  attempts
}

// Returns the position of the first attempt that's accepted, or else of the first closest miss.
fn first_best(attempts: [Attempt]) -> Size {
  require attempts.size > 0
  claim result < attempts.size
  claim every earlier in attempts[..result] {
    not earlier.verdict.is_accepted()
      and not verdict.is_as_good(earlier.verdict, attempts[result].verdict)
  }

  claim attempts[result].verdict.is_accepted()
    or every other in attempts { verdict.is_as_good(attempts[result].verdict, other.verdict) }

  var best = 0
  for i, attempt in attempts {
    if attempts[best].verdict.is_accepted() { break }
    if attempt.verdict.is_closer_than(attempts[best].verdict) { best = i }
  }

  best
}
