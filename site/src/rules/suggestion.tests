import ./model { Case, is_close }

const season = Span { first: 0, last: 100 }

test "in a gap where every minute does as well, it picks the middle" {
  expect best_open_guess([10, 90], Estimate.even(season), season) == 50
}

test "among equal chances, it picks the likeliest minute" {
  short = Span { first: 0, last: 4 }
  expect best_open_guess([], Estimate(short, [1, 2, 3, 9, 4]), short) == 3
}

test "it crowds the last guess when the most time lies beyond it" {
  expect best_open_guess([10, 30], Estimate.even(season), season) == 31
}

test "it only counts the minutes that are still open" {
  expect best_open_guess([70, 80], Estimate.even(season), season) == 69
  expect best_open_guess([70, 80], Estimate.even(season), Span { first: 60, last: 100 }) == 81
}

test "there's no suggestion once every open minute is taken" {
  expect best_open_guess([99, 100], Estimate.even(season), Span { first: 99, last: 100 }) is none
}

test "no unclaimed minute does better in the slow model, even one that has passed" (case: Case) {
  taken = case.guesses()
  best = best_open_guess(taken, case.estimate(), case.open())
  to_beat = best.map(minute => case.slow_chance(minute, taken + [minute])) else 0.0
  for minute in model.season.first..=model.season.last {
    if taken.has(minute) { continue }
    other = case.slow_chance(minute, taken + [minute])
    expect other < to_beat or is_close(other, to_beat)
  }
}
