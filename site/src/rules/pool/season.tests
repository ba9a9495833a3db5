test "a new season has to hold every guess and the breakup" {
  var pool = small_pool()
  expect pool.set_season(Span { first: 21, last: 100 }) fails Refusal.strands("Ada")
  pool.set_season(Span { first: -50, last: 100 })
  expect pool.clock == -50
  pool.record_breakup(90)
  expect pool.set_season(Span { first: 0, last: 80 }) fails Refusal.strands_breakup
}

test "a clock at a report of the first minute stays there when the season starts earlier" {
  var pool = small_pool()
  pool.report_holding(0)
  pool.set_season(Span { first: -50, last: 100 })
  expect pool.clock == 0
}
