test "the clock stays in the season, and stops at the breakup" {
  var pool = small_pool()
  pool.set_clock(500)
  expect pool.clock == 100
  pool.record_breakup(40)
  pool.set_clock(10)
  expect pool.open_minutes() == Span { first: 10, last: 100 }
  pool.set_clock(90)
  expect pool.open_minutes() == Span { first: 40, last: 40 }
}
