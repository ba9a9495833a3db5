import ./samples { pool_of }

// When the next floes go, and whose minutes they have, in a season from 0 to 23.
fn departure(guesses: [Minute], clock: Minute) -> (Minute, List<Minute>)? {
  pool = pool_of(guesses, clock: clock)
  even = Estimate.even(pool.season)
  :departure(next) = try Thaw(pool, even, even).next else panic("no breakup is recorded")
  (next.minute, next.leaving.map(entry => entry.guess.minute))
}

test "the earliest floe goes first, with all who share it, the minute after its last tie" {
  expect departure([20, 4, 10, 4], 7) == (8, [4, 4])
  expect departure([20, 4, 10, 4], 8) == (16, [10])
}

test "a floe can go at the season's last minute, but the last guesses never do" {
  expect departure([22, 23], 0) == (23, [22])
  expect departure([23, 23], 0) is none and departure([], 0) is none
}
