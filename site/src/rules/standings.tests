import ./model { Case, is_close }
import ./samples { pool_of }

fn afloat(pool: Pool) -> List<Minute> {
  even = Estimate.even(pool.season)
  standings(pool, even, even).filter(entry => entry.is_afloat()).map(entry => entry.guess.minute)
}

test "a floe outlasts its own guess, and stays for a minute that it only ties" {
  expect afloat(pool_of([4, 10], clock: 7)) == [4, 10]
  expect afloat(pool_of([4, 10], clock: 8)) == [10]
}

test "the last guess never leaves while the ice holds" {
  expect afloat(pool_of([1, 0, 1], clock: model.season.last)) == [1, 1]
}

test "the breakup sends away everyone but its winners" {
  var pool = pool_of([20, 4, 10, 0], clock: 0)
  pool.record_breakup(7)
  expect afloat(pool) == [4, 10]
}

test "the standings match the slow model, and a floe is afloat just when it has a chance" (
  case: Case,
) {
  pool = pool_of(case.guesses(), clock: case.clock)
  flat = Case { ..case, bumps: [0; 24] }
  for entry in standings(pool, Estimate.even(pool.season), case.estimate()) {
    expect is_close(entry.by_history, case.slow_chance(entry.guess.minute, case.guesses()))
    expect is_close(entry.by_time, flat.slow_chance(entry.guess.minute, case.guesses()))
    expect entry.is_afloat() == (entry.by_history > 0.0)
  }
}
