// A pool for page tests, which is small enough to work out by hand.
//
// The season is the ten days from April 1. Ada, Bo and Cy guess the midnights that begin April 2, 4
// and 8, so they own 2, 3 and 5 days. The one past breakup is at noon on April 4, in the middle of
// Bo's days, with a blur of one day.
import time { Date }
import ./rules/history { Breakup }
import ./rules/minutes { Minute, Span }
import ./rules/pool { Pool }

pub fn april(day: time.Day, hour: time.Hour = 0, minute: time.MinuteOrSecond = 0) -> Minute {
  minutes.at(Date { year: 2027, month: 4, day }, hour, minute)
}

pub fn empty_creek() -> Pool {
  Pool("Test Creek", Span { first: april(1), last: april(10, 23, 59) })
}

pub fn creek_pool() -> Pool {
  var pool = empty_creek()
  pool.add_guess("Ada", april(2))
  pool.add_guess("Bo", april(4))
  pool.add_guess("Cy", april(8))
  pool.add_past(Breakup { date: Date { year: 2020, month: 4, day: 4 } })
  pool.blur = 1
  pool
}

// The creek under another name, to tell two pools apart.
pub fn pool_on(river: Str) -> Pool {
  var pool = creek_pool()
  pool.river = river
  pool
}

// The ice has held until 6 am on April 4, so Ada is out.
pub fn reported_creek() -> Pool {
  var pool = creek_pool()
  pool.report_holding(april(4, 6))
  pool
}

pub fn creek_broken_at(breakup: Minute) -> Pool {
  var pool = creek_pool()
  pool.record_breakup(breakup)
  pool
}

// Di also guessed April 7, and the ice went out halfway between Bo and her.
pub fn finished_creek() -> Pool {
  var pool = creek_pool()
  pool.add_guess("Di", april(7))
  pool.record_breakup(april(5, 12))
  pool
}

// The creek as it was saved before there were reports, with its clock at 6 am on April 4.
pub const older_creek = `{"river":"Test Creek","blur":1,`
  + `"season":{"first":30108960,"last":30123359},`
  + `"guesses":[{"id":0,"name":"Ada","minute":30110400},{"id":1,"name":"Bo","minute":30113280},`
  + `{"id":2,"name":"Cy","minute":30119040}],"past":[{"date":"2020-04-04"}],"clock":30113640}`
