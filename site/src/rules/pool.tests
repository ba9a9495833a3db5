import time { Date }

fn small_pool() -> Pool {
  var pool = Pool("Creek", Span { first: 0, last: 100 })
  pool.add_guess(" Ada ", 20)
  pool.add_guess("Bo", 60)
  pool
}

test "a guess needs a name of its own and a minute in the season" {
  var pool = small_pool()
  expect pool.add_guess("  ", 5) fails Refusal.no_name
  expect pool.add_guess("ADA", 5) fails Refusal.name_taken("Ada")
  expect pool.add_guess("Cy", 101) fails Refusal.out_of_season
  pool.add_guess("Cy", 20)
  expect pool.taken() == [20, 60, 20] and pool.rivals_of(0) == [60, 20]
}

test "a changed guess may keep its name, but not take another's" {
  var pool = small_pool()
  bo = copy pool.guesses[1]
  pool.change_guess(copy pool.guesses[0], "Ada", 30)
  expect pool.change_guess(copy pool.guesses[0], "bo", 30) fails Refusal.name_taken("Bo")
  pool.remove_guess(bo)
  expect pool.change_guess(bo, "Bo", 30) fails Refusal.no_such_guess
  expect pool.taken() == [30]
}

test "guessing is closed from the breakup until a false alarm, wherever the clock is" {
  var pool = small_pool()
  bo = copy pool.guesses[1]
  pool.record_breakup(50)
  pool.set_clock(each(0, 49, 50))
  expect pool.add_guess("Cy", 50) fails Refusal.closed
  expect pool.change_guess(bo, "Bo", 50) fails Refusal.closed
  expect pool.remove_guess(bo) fails Refusal.closed
  pool.forget_breakup()
  pool.add_guess("Cy", 50)
  expect pool.taken() == [20, 60, 50]
}

test "the clock stays in the season, and stops at the breakup" {
  var pool = small_pool()
  pool.set_clock(500)
  expect pool.clock == 100
  pool.record_breakup(40)
  pool.set_clock(10)
  expect pool.open_minutes() == Span { first: 10, last: 100 }
  pool.set_clock(90)
  expect pool.open_minutes() == Span { first: 40, last: 40 }
}

test "a new season has to hold every guess and the breakup" {
  var pool = small_pool()
  expect pool.set_season(Span { first: 21, last: 100 }) fails Refusal.strands("Ada")
  pool.set_season(Span { first: -50, last: 100 })
  expect pool.clock == -50
  pool.record_breakup(90)
  expect pool.set_season(Span { first: 0, last: 80 }) fails Refusal.strands_breakup
}

test "a report replaces the last, moves the clock, and bounds the breakup and the season" {
  var pool = small_pool()
  pool.report_holding(90)
  expect pool.set_season(Span { first: 0, last: 89 }) fails Refusal.strands_report
  expect pool.report_holding(101) fails Refusal.out_of_season
  pool.report_holding(10)
  expect pool.report == 10 and pool.clock == 10
  expect pool.set_season(Span { first: 11, last: 100 }) fails Refusal.strands_report
  expect pool.record_breakup(9) fails Refusal.breakup_before_report
  pool.record_breakup(10)
  expect pool.report_holding(5) fails Refusal.report_is_final
  expect pool.withdraw_report() fails Refusal.report_is_final
}

test "a clock at a report of the first minute stays there when the season starts earlier" {
  var pool = small_pool()
  pool.report_holding(0)
  pool.set_season(Span { first: -50, last: 100 })
  expect pool.clock == 0
}

test "a saved report has to be in the season, and no later than the breakup" {
  var pool = small_pool()
  pool.report_holding(30)
  expect json.try_decode<Pool>(json.encode(pool).replace(`"report":30`, `"report":101`)) is none
  pool.record_breakup(40)
  saved = json.encode(pool)
  expect json.try_decode<Pool>(saved) == pool
  expect json.try_decode<Pool>(saved.replace(`"report":30`, each(`"report":-1`, `"report":41`)))
    is none
}

test "entering a year again corrects it" {
  var pool = small_pool()
  for (year, day) in [(2020, 1), (2021, 2), (2020, 3)] {
    pool.add_past(Breakup { date: Date { year, month: 5, day } })
  }

  expect pool.past.map(breakup => "{breakup.date}") == ["2021-05-02", "2020-05-03"]
}

test "saved text is read back, unless it breaks a rule" {
  saved = json.encode(small_pool())
  expect json.try_decode<Pool>(saved) == small_pool()
  expect json.try_decode<Pool>(saved.replace(`"minute":60`, `"minute":600`)) is none
  expect json.try_decode<Pool>(saved.replace(`"id":1`, `"id":0`)) is none
}

test "a full pool takes no more guesses" {
  var pool = small_pool()
  for n in 2..300 { pool.add_guess("{n}", 50) }
  expect pool.add_guess("One more", 50) fails Refusal.full
}

test "a pool that the first version saved is read, and is written back with its entries open" {
  saved = `{"river":"Creek","blur":3,"season":{"first":0,"last":100},`
    + `"guesses":[{"id":0,"name":"Ada","minute":20},{"id":1,"name":"Bo","minute":60}],`
    + `"past":[{"date":"2021-04-02","time":"09:05:00"},{"date":"2020-05-01"}],`
    + `"clock":40,"went_out":40}`
  pool = json.decode<Pool>(saved)
  expect pool.guesses == small_pool().guesses
  expect json.encode(pool)
    == saved.replace(`"went_out":40`, `"went_out":40,"are_entries_closed":false`)
}
