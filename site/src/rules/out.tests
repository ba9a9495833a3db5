import ./minutes { Span }
import ./model { Tick }
import ./pool { Pool, Refusal }
import ./samples { pool_of }

fn reported(guesses: [Minute], report: Minute) -> Pool {
  var pool = pool_of(guesses, season: Span { first: 0, last: 100 })
  pool.report_holding(report)
  pool.set_clock(each(0, report, 100))
  pool
}

test "a refusal names everyone who would come back, and nobody who wouldn't" {
  var pool = reported([10, 40, 40, 50, 60], 50)
  expect pool.remove_guess(copy pool.guesses[3]) fails Refusal.brings_back(["p1", "p2"])
}

test "a guess that's out is refused as that, wherever it would go" {
  var pool = reported([10, 40], 50)
  expect pool.change_guess(copy pool.guesses[0], "p0", each(9, 50)) fails Refusal.out("p0")
}

test "a guess that's before the report but still afloat can be renamed, moved later or removed" {
  var pool = reported([40, 90], 50)
  pool.change_guess(copy pool.guesses[0], "Renamed", 40)
  expect pool.change_guess(copy pool.guesses[0], "Renamed", 49) fails Refusal.guess_before_report
  pool.change_guess(copy pool.guesses[0], "Renamed", 50)
  pool.remove_guess(copy pool.guesses[0])
  expect pool.taken() == [90]
}

// The slow model: the ids of those who are downstream when the clock is put at the report.
pub fn downstream(guesses: [Guess], report: Minute?) -> List<Size> {
  from = report else return []
  guesses.filter(guess => not can_win(guess, guesses, from)).map(guess => guess.id)
}

fn can_win(guess: Guess, guesses: [Guess], from: Minute) -> Bool {
  for minute in from..=model.season.last {
    if guesses.all(other => (guess.minute - minute).abs() <= (other.minute - minute).abs()) {
      return true
    }
  }

  false
}

data Thawing { ticks: List<Tick>, report: Tick?, clock: Tick, is_closed: Bool }
  where 1 <= ticks.size <= 5

test "a guess moves or goes just when the slow model says that nobody who's out is disturbed" (
  case: Thawing,
  to: Tick?,
) {
  var pool = pool_of(case.ticks.map(tick => Minute(tick)))
  if case.report is some(minute) { pool.report_holding(minute) }
  pool.set_entries_closed(case.is_closed)
  pool.set_clock(case.clock)
  were_out = downstream(pool.guesses, pool.report)

  for guess in pool.guesses {
    var after = pool.guesses.filter(other => other != guess), changed = copy pool
    if to is some(minute) { after.push(Guess { ..guess, minute }) }
    is_allowed = to == guess.minute
      or (not case.is_closed
        and not were_out.has(guess.id)
        and (to else 23) >= (case.report else 0)
        and were_out.all(id => downstream(after, pool.report).has(id)))
    is_accepted = {
      if to is some(minute) {
        changed.change_guess(guess, "{guess.name}", minute)
      } else {
        changed.remove_guess(guess)
      }

      true
    } catch _ {
      false
    }

    expect is_accepted == is_allowed
    expect changed.guesses.sorted_by(one => one.id)
      == if is_allowed { after.sorted_by(one => one.id) } else { pool.guesses }
  }
}
