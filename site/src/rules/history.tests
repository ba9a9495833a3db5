import ./chance { chance, stake }
import ./nearest { Position }
import ./samples { day, days }

fn share(estimate: Estimate, span: minutes.Span) -> F64 {
  F64(estimate.weight_of(span)) / F64(estimate.weight_of(estimate.season))
}

const spring = days("2027-04-01", "2027-05-20")

test "a past breakup keeps its day and time, or else counts as noon" {
  timed = Breakup { date: day("2020-04-27"), time: TimeOfDay.of(9, 5, 0) }
  expect timed.in_season(spring) == minutes.at(day("2027-04-27"), 9, 5)
  expect Breakup { date: day("1999-05-02") }.in_season(spring) == minutes.at(day("2027-05-02"), 12)
}

test "a season may run over New Year, and a leap day falls back to the 28th" {
  winter = days("2026-12-01", "2027-03-15")
  expect Breakup { date: day("2010-12-20") }.in_season(winter) == minutes.at(day("2026-12-20"), 12)
  expect Breakup { date: day("2012-02-29") }.in_season(winter) == minutes.at(day("2027-02-28"), 12)
}

test "a season that's mostly before New Year still gets a breakup from January" {
  autumn = days("2026-11-01", "2027-01-15")
  expect Breakup { date: day("2010-01-05") }.in_season(autumn) == minutes.at(day("2027-01-05"), 12)
}

test "one breakup has 68% of its bell within a blur of it" {
  midnight = Breakup { date: day("2020-04-25"), time: TimeOfDay.of(0, 0, 0) }
  found = share(estimate_from([midnight], spring, 3), days("2027-04-22", "2027-04-27"))
  expect (found - (0.98 * 0.6827 + 0.02 * 6.0 / 50.0)).abs() < 0.0002
}

test "each past breakup counts the same" {
  past = ["2001-04-10", "2002-04-10", "2003-04-10", "2004-05-10"].map(text => Breakup {
    date: day(text),
  })

  found = share(estimate_from(past, spring, 1), days("2027-04-01", "2027-04-25"))
  expect (found - (0.98 * 0.75 + 0.02 * 0.5)).abs() < 0.0002
}

test "with no history near the season, every minute weighs the same" {
  for past in [List<Breakup>(), [Breakup { date: day("2020-09-01") }]] {
    expect share(estimate_from(past, spring, 10), days("2027-04-01", "2027-04-05")) == 0.1
  }
}

// Bo guessed Apr 26 and Cy May 20, so Bo has the minutes until May 8.
test "late in the thaw, the chances are still within a tenth of a point of the rule" {
  (blur, last_day, clock, due) = each(
    (1, "2027-08-25", minutes.at(day("2027-04-28"), 18, 45), 0.4944),
    (3, "2027-08-25", minutes.at(day("2027-05-03")), 0.5524),
    (1, "2027-05-31", minutes.at(day("2027-04-29")), 0.6067),
  )

  season = days("2027-03-01", last_day)
  estimate = estimate_from([Breakup { date: day("2026-04-26") }], season, Blur(blur))
  bo = Position(minutes.at(day("2027-04-26")), [minutes.at(day("2027-05-20"))])
  expect (chance(bo, estimate, minutes.Span { ..season, first: clock }) - due).abs() < 0.001
}

// Counted from the start of April, and as far to each side of it as the widest bell reaches.
type DayNearApril = Int where -55 <= it <= 85

fn breakup_on(days_in: Int, year: Int) -> Breakup {
  date = day("{year}-04-01").plus_days(days_in) else panic("there's such a day")
  Breakup { date }
}

test "the estimate matches whole bells that are worked out at every minute" (
  first: DayNearApril,
  others: List<DayNearApril>,
  blur: Blur,
) {
  april = days("2027-04-01", "2027-04-30")
  past_days = [first] + others[..min(others.size, 3)]

  // None of these years has a leap day.
  past = List.filled_by(past_days.size, i => breakup_on(past_days[i], 2001 + 4 * i))
  counted = past_days.filter(on => -5 * blur <= on < 30 + 5 * blur)
  heights = List.filled_by(
    30 * 1440,
    minute => 0.02 / (30.0 * 1440.0) + counted.sum(on => {
      away = (F64(minute) / 1440.0 - (F64(on) + 0.5)) / F64(blur)
      0.98 / F64(counted.size) * (-away * away / 2.0).exp() / (2.506628 * F64(blur) * 1440.0)
    }),
  )

  (found, total) = (estimate_from(past, april, blur), heights.sum())
  var misplaced = 0.0
  for i, height in heights {
    minute = minutes.Span { first: april.first + i, last: april.first + i }
    misplaced += (share(found, minute) - height / total).abs()
  }

  // That's less than the page's percentages can show.
  expect misplaced < 0.0005
}

// A bound on how far any chance can be from the rule, whatever the guesses and the clock. A chance
// is one sum of weights over another. So if each weight is between `least` and `most` times what
// it's due, a chance is off by at most a quarter of `most / least - 1`.
fn worst_error(past_days: [Int], length: Int, blur: Blur) -> F64 {
  first = minutes.at(day("2027-04-01"))
  season = minutes.Span { first, last: first + length * 1440 - 1 }
  past = List.filled_by(past_days.size, i => breakup_on(past_days[i], 2001 + 4 * i))
  found = estimate_from(past, season, blur)
  counted = past_days.filter(on => -5 * blur <= on < length + 5 * blur)

  // Every seventh minute comes to each place between two samples in turn.
  ratios = List.filled_by(season.size() / 7, i => {
    due = 0.02 / F64(length) + counted.sum(on => {
      away = (F64(7 * i) / 1440.0 - (F64(on) + 0.5)) / F64(blur)
      0.98 / F64(counted.size) * (-away * away / 2.0).exp() / (2.506628 * F64(blur))
    })

    F64(found.weight(first + 7 * i)) / due
  })

  (least, most) = (ratios.min() else panic("no minutes"), ratios.max() else panic("no minutes"))
  (most / least - 1.0) / 4.0
}

type Length = Int where 1 <= it <= 184

test "no guesses and no clock can put a chance a tenth of a point from the rule" (
  length: Length,
  places: List<u8>,
  blur: Blur,
) {
  set_time_limit(2m)

  // They're spread from just out of reach before the season to just out of reach after it.
  past_days = places[..min(places.size, 3)].map(
    place => (length + 10 * blur + 1) * Int(place) / 255 - 5 * blur - 1
  )
  expect worst_error(past_days, length, blur) < 0.001
}

test "nor can they with one narrow bell, in the shortest season or the longest" {
  length = each(1, 30, 92, 184)
  on = each(-5, -3, 0, length / 2, length + 2, length + 4)
  expect worst_error([on], length, Blur(each(1, 2, 10))) < 0.001
}

test "every stake by history is small enough for a browser's fast arithmetic" {
  season = days("2027-04-01", each("2027-04-01", "2027-10-01"))
  found = estimate_from([breakup_on(each(-50, -5, 0, 90), 2001)], season, Blur(each(1, 10)))
  expect stake(Position(season.first, []), found, season) < 1 << 53
}

// The harm to rule out: the odds jump when a far-off date moves by a day.
test "a breakup pulls less for each day that it's farther away, until it's too little to show" {
  (blur, is_after) = (Blur(each(1..=10)), each(true, false))
  april = days("2027-04-01", "2027-04-30")
  near_half = if is_after {
    days("2027-04-16", "2027-04-30")
  } else {
    days("2027-04-01", "2027-04-15")
  }

  pulls = List.filled_by(3 * blur + 2, i => {
    away = 2 * blur + i
    breakup = breakup_on(if is_after { 29 + away } else { -away }, 2001)
    share(estimate_from([breakup], april, blur), near_half) - 0.5
  })

  for i in 1..pulls.size { expect 0.0 <= pulls[i] <= pulls[i - 1] }
  expect pulls[0] > 0.1 and pulls[3 * blur] < 0.0005
}
