import ./model { Case, is_close }

test "a tied minute counts for half" {
  season = Span { first: 0, last: 4 }
  expect chance(Position(0, [4]), Estimate.even(season), season) == 0.5
  expect chance(Position(0, [4]), Estimate(season, [1, 1, 4, 5, 5]), season) == 0.25
}

test "each chance matches the slow model, and together they make one" (case: Case) {
  guesses = case.guesses()
  var total = 0.0
  for i, guess in guesses {
    found = chance(Position(guess, guesses[..i] + guesses[i + 1..]), case.estimate(), case.open())
    expect is_close(found, case.slow_chance(guess, guesses))
    total += found
  }

  expect guesses.is_empty() or is_close(total, 1.0)
}
