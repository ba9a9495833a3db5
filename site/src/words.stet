// How the page writes minutes, lengths of time and chances.
import time
import ./rules/history { Breakup }
import ./rules/minutes { Minute, Span, per_day, per_hour }
import ./rules/pool { Guess }
import ./rules/standings { Standing }

pub fn day(date: time.Date) -> Text {
  "{time.month_names[date.month - 1].first_bytes(3)} {date.day}"
}

pub fn clock_time(at: time.TimeOfDay) -> Text {
  half = if at.hour < 12 { "am" } else { "pm" }
  "{(at.hour + 11) % 12 + 1}:{at.minute.zero_pad(2)} {half}"
}

pub fn minute(at: Minute) -> Text {
  "{day(minutes.date(at))}, {clock_time(minutes.time_of_day(at))}"
}

pub fn breakup(past: Breakup) -> Text {
  if past.time is some(at) { "{day(past.date)}, {clock_time(at)}" } else { day(past.date) }
}

pub fn days(span: Span) -> Text {
  last = minutes.date(span.last)
  "{day(minutes.date(span.first))} to {day(last)}, {last.year}"
}

pub fn span(of: Span) -> Text { "{minute(of.first)} to {minute(of.last)}" }

// A number of minutes, as in "2d 3h 5m".
pub fn length(total: Int) -> Text {
  if total == 0 { return "0m" }
  [(total / per_day, "d"), (total % per_day / per_hour, "h"), (total % per_hour, "m")]
    .filter(((count, _)) => count > 0)
    .map(((count, unit)) => "{count}{unit}")
    .join(" ")
}

pub fn accuracy(miss: Int) -> Text {
  if miss == 0 { "Right to the very minute!" } else { "Off by {length(miss)}." }
}

// Clauses are written in lower case and with no period, so that any of them can come first.
pub fn sentence(clauses: [Text]) -> Text {
  text = clauses.join(", ")
  first = text.first_bytes(1)
  "{first.upper_ascii()}{text[first.size..]}."
}

// As in "Ada, Bo and Cy".
pub fn list(names: [Text]) -> Text {
  if names.size < 2 { return names.join("") }
  "{names[..names.size - 1].join(", ")} and {names[names.size - 1]}"
}

pub fn owners(guesses: [Guess]) -> Text { list(guesses.map(guess => guess.name.written)) }

pub fn names(people: [Standing]) -> Text {
  list(people.map(standing => standing.guess.name.written))
}

// Rounding never says that someone is out, or has won, when they haven't.
pub fn percent(chance: F64) -> Text {
  if chance == 0.0 { return "0%" }
  if chance == 1.0 { return "100%" }
  if chance < 0.001 { return "<0.1%" }
  if chance > 0.999 { return ">99.9%" }
  "{(chance * 100.0).to_fixed(1)}%"
}

expect minute(0) == "Jan 1, 12:00 am" and minute(12 * 60 + 5) == "Jan 1, 12:05 pm"
expect length(2 * 1440 + 3 * 60 + 5) == "2d 3h 5m" and length(60) == "1h" and length(0) == "0m"
expect minute(-1) == "Dec 31, 11:59 pm"
expect [0.0, 0.0004, 0.1234, 0.9996, 1.0].map(percent) == ["0%", "<0.1%", "12.3%", ">99.9%", "100%"]
expect sentence(["if it holds", "you win"]) == "If it holds, you win."
