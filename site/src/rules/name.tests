import json
import ./minutes { Span }
import ./pool { Pool }

// What a name can be typed from, and how a neighbor would read each piece.
table Piece        | typed: Str | reads: Str {
  small            | "e"        | "e"
  capital          | "E"        | "e"
  accent           | "\u{301}"  | "\u{301}"
  cyrillic         | "\u{435}"  | "\u{435}"
  number           | " (2)"     | " (2)"
  space            | " "        | " "
  tab              | "\t"       | " "
  no_break_space   | "\u{a0}"   | " "
  thin_space       | "\u{2009}" | " "
  wide_space       | "\u{3000}" | " "
  apostrophe       | "'"        | "'"
  closing_quote    | "’"        | "'"
  opening_quote    | "‘"        | "'"
  backtick         | "`"        | "`"
  zero_width_space | "\u{200b}" | ""
  joiner           | "\u{200d}" | ""
  word_joiner      | "\u{2060}" | ""
  byte_order_mark  | "\u{feff}" | ""
  soft_hyphen      | "\u{ad}"   | ""
  direction_mark   | "\u{200e}" | ""
}

fn spelling(pieces: [Piece]) -> Text { pieces.map(piece => piece.typed).join("") }

fn reading(pieces: [Piece]) -> Text {
  unicode.name_key(pieces.map(piece => piece.reads).join("").words().list().join(" "))
}

test "a name's key is how it reads" (pieces: List<Piece>) {
  expect Name(spelling(pieces)).key == reading(pieces)
}

// Names this short often read the same.
type Short = List<Piece> where it.size <= 3

// A pool as any version of the page wrote it, whether or not these names will do.
fn saved_with(names: [Text]) -> Text {
  guesses =
    List.filled_by(names.size, i => json.fill(`{"id":?,"name":?,"minute":?}`, i, names[i], i))

  `{"river":"Creek","season":{"first":0,"last":999},"clock":0,"guesses":[`
    + guesses.join(",")
    + "]}"
}

test "a pool takes a name just when it isn't blank and nobody's reads the same" (
  names: List<Short>,
) {
  var pool = Pool("Creek", Span { first: 0, last: 999 }), seen = Set.of([Text("")])
  for pieces in names[..min(names.size, 50)] {
    before = pool.guesses.size
    pool.add_guess(spelling(pieces), 0) catch _ {}
    expect pool.guesses.size - before == Int(seen.add(reading(pieces)))
  }
}

// The harms to rule out: a pool that used to open doesn't, or opens with twins or without a guess.
test "a pool opens if it did when only case was ignored, and only its twins and blanks are renamed" (
  drawn: List<Short>,
) {
  var names = List<Short>(), former_keys = Set.of([Text("")])
  for pieces in drawn[..min(drawn.size, 50)] {
    if former_keys.add(unicode.name_key(spelling(pieces))) { names.push(pieces) }
  }

  pool = json.decode<Pool>(saved_with(names.map(pieces => spelling(pieces))))
  expect pool.guesses.size == names.size and json.decode<Pool>(json.encode(pool)) == pool
  var seen = Set.of([Text("")])
  for i, guess in pool.guesses {
    expect guess.id == i and guess.minute == i
    expect (guess.name == Name(spelling(names[i]))) == seen.add(reading(names[i]))
  }
}
