const hour = Span { first: 0, last: 59 }

test "a lone guess owns every minute" { expect Position(7, []).territory(hour) == hour }

test "a territory reaches halfway to each side, however the rivals are ordered" {
  expect Position(20, [50, 9, 31, 2]).territory(hour) == Span { first: 15, last: 25 }
}

test "the minute exactly between two guesses belongs to both" {
  (early, late) = (Position(10, [20]), Position(20, [10]))
  expect early.territory(hour)?.last == 15 and late.territory(hour)?.first == 15
  expect early.share(15) == parts / 2 and late.share(15) == parts / 2
  expect early.share(14) == parts
}

test "equal guesses share all their minutes, and a tie with a neighbor goes three ways" {
  sharer = Position(10, [10, 20])
  expect sharer.share(10) == parts / 2 and sharer.share(15) == parts / 3
}

test "a guess can have no minutes in a span" {
  expect Position(10, [20]).territory(Span { first: 16, last: 59 }) is none
}
