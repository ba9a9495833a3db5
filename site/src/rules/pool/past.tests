import time { Date }

test "entering a year again corrects it" {
  var pool = small_pool()
  for (year, day) in [(2020, 1), (2021, 2), (2020, 3)] {
    pool.add_past(Breakup { date: Date { year, month: 5, day } })
  }

  expect pool.past.map(breakup => "{breakup.date}") == ["2021-05-02", "2020-05-03"]
}
