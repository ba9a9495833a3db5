// Finds a place for each person's flag, so that no name covers another.
import ../rules/minutes
import ../rules/name { Name }
import ../rules/pool { Guess }
import ./layout { Scale }

pub const height = 22.0

const lowest_top = 122.0
const longest_label = 14

// A flag with no room for its name has an empty label.
pub data Banner { label: Text, pole: F64, left: F64, top: F64, width: F64 }

fn Banner.overlaps(self, other: Banner) -> Bool {
  @top == other.top and @left < other.left + other.width + 4.0 and other.left < @left + @width + 4.0
}

// Each guess's banner, by its id. Flags fly to the right, so those on the right are placed first,
// and the rest go over them.
pub fn place(guesses: [Guess], scale: Scale) -> Map<Size, Banner> {
  var placed = Map<Size, Banner>()
  for guess in guesses.sorted_by(guess => -guess.minute) {
    pole = scale.x(guess.minute)
    free = choices(shorten(guess.name.written), pole, scale.width)
      .filter(choice => not placed.any((_, other) => choice.overlaps(other)))
    pennant = Banner { label: "", pole, left: pole, top: lowest_top + height + 3.0, width: 10.0 }
    placed[guess.id] = free.first() else pennant
  }

  placed
}

// The places where a flag could fly, best first. One at the picture's edge flies left, so it starts
// high, to clear the poles there.
fn choices(label: Str, pole: F64, picture_width: F64) -> List<Banner> {
  var width = 18.0
  for letter in label.chars { width += letter_width(letter) }
  left = if pole + width > picture_width { pole - width } else { pole }
  rows = if left < pole { [3, 2, 1, 0, 4] } else { [0, 1, 2, 3, 4] }
  rows.map(row => Banner { label, pole, left, top: lowest_top - F64(row) * (height + 3.0), width })
}

// These are rough, since the font is the reader's own.
fn letter_width(letter: Char) -> F64 {
  match letter {
    'i' | 'j' | 'l' | 'I' | 'f' | 'r' | 't' | ' ' | '.' | '-' => 4.5
    'm' | 'w' | 'M' | 'W' => 12.0
    'A'..='Z' => 9.5
    '!'..='ӿ' => 7.8
    else => 14.0
  }
}

fn shorten(name: Str) -> Text {
  if name.char_count() <= longest_label { return name }
  "{name.first_chars(longest_label - 1)}…"
}

expect shorten("Bartholomew Čapek") == "Bartholomew Č…"

test "names never overlap or leave the picture" (picks: List<(u8, Text)>) {
  scale = Scale { season: minutes.Span { first: 0, last: 255 }, width: 480.0 }
  guesses =
    List.filled_by(picks.size, id => Guess { id, name: Name(picks[id].1), minute: picks[id].0 })
  named = place(guesses, scale).values().filter(banner => banner.label != "")
  for i, banner in named {
    expect 0.0 <= banner.left and banner.left + banner.width <= scale.width
    expect not named[..i].any(other => banner.overlaps(other))
  }
}

test "a flag takes no room from those to its right" (picks: List<(u8, Text)>, clock: u8) {
  scale = Scale { season: minutes.Span { first: 0, last: 255 }, width: 480.0 }
  guesses =
    List.filled_by(picks.size, id => Guess { id, name: Name(picks[id].1), minute: picks[id].0 })
  among_all = place(guesses, scale)
  for id, banner in place(guesses.filter(guess => guess.minute >= clock), scale) {
    expect among_all.get(id) == banner
  }
}
