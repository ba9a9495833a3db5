test "a guess needs a name of its own and a minute in the season" {
  var pool = small_pool()
  expect pool.add_guess("  ", 5) fails Refusal.no_name
  expect pool.add_guess("ADA", 5) fails Refusal.name_taken("Ada")
  expect pool.add_guess("Cy", 101) fails Refusal.out_of_season
  pool.add_guess("Cy", 20)
  expect pool.taken() == [20, 60, 20] and pool.rivals_of(0) == [60, 20]
}

test "a changed guess may keep its name, but not take another's" {
  var pool = small_pool()
  bo = copy pool.guesses[1]
  pool.change_guess(copy pool.guesses[0], "Ada", 30)
  expect pool.change_guess(copy pool.guesses[0], "bo", 30) fails Refusal.name_taken("Bo")
  pool.remove_guess(bo)
  expect pool.change_guess(bo, "Bo", 30) fails Refusal.no_such_guess
  expect pool.taken() == [30]
}

test "guessing is closed from the breakup until a false alarm, wherever the clock is" {
  var pool = small_pool()
  bo = copy pool.guesses[1]
  pool.record_breakup(50)
  pool.set_clock(each(0, 49, 50))
  expect pool.add_guess("Cy", 50) fails Refusal.closed
  expect pool.change_guess(bo, "Bo", 50) fails Refusal.closed
  expect pool.remove_guess(bo) fails Refusal.closed
  pool.forget_breakup()
  pool.add_guess("Cy", 50)
  expect pool.taken() == [20, 60, 50]
}

test "a full pool takes no more guesses" {
  var pool = small_pool()
  for n in 2..300 { pool.add_guess("{n}", 50) }
  expect pool.add_guess("One more", 50) fails Refusal.full
}
