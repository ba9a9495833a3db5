test "a report replaces the last, moves the clock, and bounds the breakup and the season" {
  var pool = small_pool()
  pool.report_holding(90)
  expect pool.set_season(Span { first: 0, last: 89 }) fails Refusal.strands_report
  expect pool.report_holding(101) fails Refusal.out_of_season
  pool.report_holding(10)
  expect pool.report == 10 and pool.clock == 10
  expect pool.set_season(Span { first: 11, last: 100 }) fails Refusal.strands_report
  expect pool.record_breakup(9) fails Refusal.breakup_before_report
  pool.record_breakup(10)
  expect pool.report_holding(5) fails Refusal.report_is_final
  expect pool.withdraw_report() fails Refusal.report_is_final
}
