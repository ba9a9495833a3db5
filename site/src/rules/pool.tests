fn small_pool() -> Pool {
  var pool = Pool("Creek", Span { first: 0, last: 100 })
  pool.add_guess(" Ada ", 20)
  pool.add_guess("Bo", 60)
  pool
}

test "a saved report has to be in the season, and no later than the breakup" {
  var pool = small_pool()
  pool.report_holding(30)
  expect json.try_decode<Pool>(json.encode(pool).replace(`"report":30`, `"report":101`)) is none
  pool.record_breakup(40)
  saved = json.encode(pool)
  expect json.try_decode<Pool>(saved) == pool
  expect json.try_decode<Pool>(saved.replace(`"report":30`, each(`"report":-1`, `"report":41`)))
    is none
}

test "saved text is read back, unless it breaks a rule" {
  saved = json.encode(small_pool())
  expect json.try_decode<Pool>(saved) == small_pool()
  expect json.try_decode<Pool>(saved.replace(`"minute":60`, `"minute":600`)) is none
  expect json.try_decode<Pool>(saved.replace(`"id":1`, `"id":0`)) is none
}

test "a pool that the first version saved is read, and is written back with its entries open" {
  saved = `{"river":"Creek","blur":3,"season":{"first":0,"last":100},`
    + `"guesses":[{"id":0,"name":"Ada","minute":20},{"id":1,"name":"Bo","minute":60}],`
    + `"past":[{"date":"2021-04-02","time":"09:05:00"},{"date":"2020-05-01"}],`
    + `"clock":40,"went_out":40}`
  pool = json.decode<Pool>(saved)
  expect pool.guesses == small_pool().guesses
  expect json.encode(pool)
    == saved.replace(`"went_out":40`, `"went_out":40,"are_entries_closed":false`)
}
