import ./model { Case, is_close }

test "a tied minute counts for half" {
  season = Span { first: 0, last: 4 }
  expect chance(Position(0, [4]), Estimate.even(season), season) == 0.5
  expect chance(Position(0, [4]), Estimate(season, [1, 1, 4, 5, 5]), season) == 0.25
}

test "each chance matches the slow model, and together they make one" (case: Case) {
  guesses = case.guesses()
  var total = 0.0
  for i, guess in guesses {
    found = chance(Position(guess, guesses[..i] + guesses[i + 1..]), case.estimate(), case.open())
    expect is_close(found, case.slow_chance(guess, guesses))
    total += found
  }

  expect guesses.is_empty() or is_close(total, 1.0)
}

test "a tie of 17 is rounded down, by less than one part each" {
  minute = Span { first: 5, last: 5 }
  expect stake(Position(5, [5; 16]), Estimate.even(minute), minute) == 42_395
}

test "the heaviest season gives a lone guess all of the chance, and one tied minute some of it" {
  season = Span { first: 0, last: 184 * 1440 - 1 }
  heaviest = Estimate(season, List.filled(season.size(), estimate.Weight(estimate.max_weight)))
  expect chance(Position(0, []), heaviest, season) == 1.0
  rest = Span { ..season, first: 1 }
  expect chance(Position(0, [2]), heaviest, rest) == 0.5 / F64(rest.size())
}
