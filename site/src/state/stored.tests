import ../rules/spellings { Short, reading, spelling }

// A pool as any version of the page wrote it, whether or not these names will do.
fn saved_with(names: [Text]) -> Text {
  guesses =
    List.filled_by(names.size, i => json.fill(`{"id":?,"name":?,"minute":?}`, i, names[i], i))

  `{"river":"Creek","season":{"first":0,"last":999},"clock":0,"guesses":[`
    + guesses.join(",")
    + "]}"
}

// The harms to rule out: a pool that used to open doesn't, or opens with namesakes or without a
// guess.
test "a pool opens if it did when only case was ignored, and only its namesakes and blanks are renamed" (
  drawn: List<Short>,
) {
  var names = List<Short>(), former_keys = Set.of([Text("")])
  for pieces in drawn[..min(drawn.size, 50)] {
    if former_keys.add(unicode.name_key(spelling(pieces))) { names.push(pieces) }
  }

  pool = read_pool(saved_with(names.map(pieces => spelling(pieces)))) else panic("it's refused")
  expect pool.guesses.size == names.size and json.decode<Pool>(json.encode(pool)) == pool
  var seen = Set.of([Text("")])
  for i, guess in pool.guesses {
    expect guess.id == i and guess.minute == i
    expect (guess.name == Name(spelling(names[i]))) == seen.add(reading(names[i]))
  }
}

fn opened(names: [Text]) -> List<Text>? {
  (try read_pool(saved_with(names))).guesses.map(guess => guess.name.written)
}

test "a number skips one that someone has, and a blank name gets one too" {
  expect opened(["O'Neil", "O’Neil", "\u{200b}", "o'neil (2)", "O‘Neil", "\u{2060}"])
    == ["O'Neil", "O’Neil (3)", "Unnamed (1)", "o'neil (2)", "O‘Neil (4)", "Unnamed (2)"]
}

test "a numbered name is still short enough for a list" {
  stem = "é".repeat(39)
  expect opened([stem + "'", stem + "’"]) == [stem + "'", "é".repeat(36) + " (2)"]
}

test "names that were never allowed aren't mended, even beside namesakes" {
  expect opened(["A b", "A  b", each("a B", "", "\u{a0}")]) is none
}

test "a full pool of namesakes opens, and a larger one doesn't" {
  names = List.filled_by(301, i => "Gus{"\u{200b}".repeat(i % 20)}{"\u{200d}".repeat(i / 20)}")
  expect opened(names[..300])?.size == 300 and opened(names) is none
}
