import ./minutes { Span }
import ./pool { Pool, Refusal }

fn pool_of(guesses: [Minute], report: Minute) -> Pool {
  var pool = Pool("Creek", Span { first: 0, last: 100 })
  for i, minute in guesses { pool.add_guess("{i}", minute) }
  pool.report_holding(report)
  pool.set_clock(each(0, report, 100))
  pool
}

test "a refusal names everyone who would come back, and nobody who wouldn't" {
  var pool = pool_of([10, 40, 40, 50, 60], 50)
  expect pool.remove_guess(copy pool.guesses[3]) fails Refusal.brings_back(["1", "2"])
}

test "a guess that's out is refused as that, wherever it would go" {
  var pool = pool_of([10, 40], 50)
  expect pool.change_guess(copy pool.guesses[0], "0", each(9, 50)) fails Refusal.out("0")
}

test "a guess that's before the report but still afloat can be renamed, moved later or removed" {
  var pool = pool_of([40, 90], 50)
  pool.change_guess(copy pool.guesses[0], "Renamed", 40)
  expect pool.change_guess(copy pool.guesses[0], "Renamed", 49) fails Refusal.guess_before_report
  pool.change_guess(copy pool.guesses[0], "Renamed", 50)
  pool.remove_guess(copy pool.guesses[0])
  expect pool.taken() == [90]
}
