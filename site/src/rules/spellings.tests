// Names for tests to draw.
import unicode

// What a name can be typed from, and how a neighbor would read each piece.
pub table Piece    | typed: Str | reads: Str {
  small            | "e"        | "e"
  capital          | "E"        | "e"
  accent           | "\u{301}"  | "\u{301}"
  cyrillic         | "\u{435}"  | "\u{435}"
  number           | " (2)"     | " (2)"
  space            | " "        | " "
  tab              | "\t"       | " "
  no_break_space   | "\u{a0}"   | " "
  thin_space       | "\u{2009}" | " "
  wide_space       | "\u{3000}" | " "
  apostrophe       | "'"        | "'"
  closing_quote    | "’"        | "'"
  opening_quote    | "‘"        | "'"
  backtick         | "`"        | "`"
  zero_width_space | "\u{200b}" | ""
  joiner           | "\u{200d}" | ""
  word_joiner      | "\u{2060}" | ""
  byte_order_mark  | "\u{feff}" | ""
  soft_hyphen      | "\u{ad}"   | ""
  direction_mark   | "\u{200e}" | ""
}

pub fn spelling(pieces: [Piece]) -> Text { pieces.map(piece => piece.typed).join("") }

pub fn reading(pieces: [Piece]) -> Text {
  unicode.name_key(pieces.map(piece => piece.reads).join("").words().list().join(" "))
}

// Names this short often read the same.
pub type Short = List<Piece> where it.size <= 3
