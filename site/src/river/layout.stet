// Where things go in the picture. Time runs to the right, and the river flows to the left.
import ../rules/minutes { Minute, Span }

pub const height = 470.0
pub const far_shore = 138.0
pub const near_shore = 398.0
pub const midstream = 264.0

// The most that a floe can measure from bank to bank.
pub const channel = 220.0

// The open water before and after the season.
const margin = 24.0

pub data Scale { season: Span, width: F64 }

// Where a minute begins.
pub fn Scale.x(self, minute: Int) -> F64 { margin + @length(minute - @season.first) }

pub fn Scale.length(self, minutes_long: Int) -> F64 {
  F64(minutes_long) / F64(@season.size()) * (@width - 2.0 * margin)
}

pub fn Scale.minute_at(self, x: F64) -> Minute {
  @season.first + ((x - margin) / @length(1)).floor().to_int_clamped(0, @season.size() - 1)
}

pub data Point { x: F64, y: F64 }

// As a polygon's `points` has them.
pub fn points_text(points: [Point]) -> Text {
  points.map(point => "{point.x.to_fixed(1)},{point.y.to_fixed(1)}").join(" ")
}

test "a place in the picture is the minute that's drawn there, or the nearest in the season" {
  scale = Scale { season: Span { first: 100, last: 199 }, width: 1048.0 }
  expect scale.x(100) == 24.0 and scale.x(200) == 1024.0
  expect [0.0, 529.0, 2000.0].map(x => scale.minute_at(x)) == [100, 150, 199]
}
