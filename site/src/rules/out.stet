// Who's out for good. That goes by the report, and never by the clock.
import ./minutes { Minute }
import ./nearest { distance }
import ./pool { Guess }

must not panic

// A guess is out if someone else is closer to every minute from the report on.
pub fn is_out(guess: Guess, everyone: [Guess], report: Minute?) -> Bool {
  claim result
    == (report is some(from) and every minute: Int {
      if from <= minute {
        any other in everyone {
          distance(other.minute, minute) < distance(guess.minute, minute)
        }
      }
    })

  from = report else return false
  everyone.any(other => (other.minute - from).abs() < from - guess.minute)
}

// Whether everyone who was out still has their guess, under any name, and is still out.
pub spec fn all_stay_out(before: [Guess], was: Minute?, after: [Guess], now: Minute?) -> Bool {
  every guess in before {
    if is_out(guess, before, was) {
      is_out(guess, after, now)
        and any same in after { same.id == guess.id and same.minute == guess.minute }
    }
  }
}
