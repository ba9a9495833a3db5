// Days, seasons and small pools for tests to start from.
import time { Date }
import ./minutes { Minute, Season, Span }
import ./model
import ./pool { Pool }

// It's written as in "2027-04-01".
pub fn day(text: Str) -> Date { Date.parse(text) else panic("that's no date") }

pub fn days(first: Str, last: Str) -> Season {
  Span { first: minutes.at(day(first)), last: minutes.at(day(last), 23, 59) }
}

// The people are p0, p1 and so on, and each one's number is their id too.
pub fn pool_of(guesses: [Minute], clock: Minute = 0, season: Season = model.season) -> Pool {
  var pool = Pool("Creek", season)
  for i, minute in guesses { pool.add_guess("p{i}", minute) }
  pool.set_clock(clock)
  pool
}
