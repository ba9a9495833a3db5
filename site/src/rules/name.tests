import ./minutes { Span }
import ./pool { Pool }
import ./spellings { Piece, Short, reading, spelling }

test "a name's key is how it reads" (pieces: List<Piece>) {
  expect Name(spelling(pieces)).match_key == reading(pieces)
}

test "a pool takes a name just when it isn't blank and nobody's reads the same" (
  names: List<Short>,
) {
  var pool = Pool("Creek", Span { first: 0, last: 999 }), seen = Set.of([Text("")])
  for pieces in names[..min(names.size, 50)] {
    before = pool.guesses.size
    pool.add_guess(spelling(pieces), 0) catch _ {}
    expect pool.guesses.size - before == Int(seen.add(reading(pieces)))
  }
}
