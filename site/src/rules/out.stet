// Who's out for good. That goes by the report, and never by the clock.
import ./minutes { Minute }
import ./nearest { distance }
import ./pool { Guess }

must not panic

pub fn is_out(guess: Guess, everyone: [Guess], report: Minute?) -> Bool {
  from = report else return false
  everyone.any(other => (other.minute - from).abs() < from - guess.minute)
}

spec fn is_beaten_at(minute: Int, guess: Guess, everyone: [Guess]) -> Bool {
  any other in everyone {
    distance(other.minute, minute) < distance(guess.minute, minute)
  }
}

// The pool's claims use is_out just as its code does, so here is what it means: someone else is
// closer to every minute from the report on.
pub proof fn out_means_beaten_for_good(guess: Guess, everyone: [Guess], report: Minute) {
  claim not is_out(guess, everyone, none)
  claim is_out(guess, everyone, report) == every minute: Int {
    if report <= minute { is_beaten_at(minute, guess, everyone) }
  }

  prove is_out(guess, everyone, report)
    or not is_beaten_at(max(report, guess.minute), guess, everyone)
}

// Whether everyone who was out still has their guess, under any name, and is still out.
pub spec fn all_stay_out(before: [Guess], was: Minute?, after: [Guess], now: Minute?) -> Bool {
  every guess in before {
    if is_out(guess, before, was) {
      is_out(guess, after, now)
        and any same in after { same.id == guess.id and same.minute == guess.minute }
    }
  }
}
