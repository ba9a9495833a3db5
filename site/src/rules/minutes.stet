// A pool counts time in whole minutes, as a clock on the riverbank shows them. There are no time
// zones, and every day is 1,440 minutes long.
import json { Json }
import time { Date, TimeOfDay }

must not panic

pub const per_hour = 60
pub const per_day = 24 * per_hour

// Minutes since the start of 1970. The limits are those of a Date.
pub type Minute = Int where -719_528 * per_day <= it < 2_932_897 * per_day

// A run of minutes, with both ends included.
pub data Span { first: Minute, last: Minute } where first <= last
pub Span is Json

pub const max_season_days = 184

// The minutes at which the ice could go out. Each has its own weight, so there's a limit: half a
// year.
pub type Season = Span where it.last - it.first < max_season_days * per_day

pub fn Span.size(self) -> Int { @last - @first + 1 }

pub fn Span.has(self, minute: Int) -> Bool { @first <= minute <= @last }

pub fn Span.covers(self, other: Span) -> Bool { @first <= other.first and other.last <= @last }

pub fn Span.clamp(self, minute: Int) -> Minute { minute.clamp(@first, @last) }

// The other rules' claims use these helpers just as their code does, so a slip here would change
// both.
pub proof fn spans_include_both_ends(span: Span, other: Span, minute: Int) {
  claim span.has(minute) == not (minute < span.first or span.last < minute)
  claim span.has(minute) == (0 <= minute - span.first < span.size())
  claim span.covers(other) == (span.has(other.first) and span.has(other.last))
  claim span.has(span.clamp(minute)) and every inside in span.first..=span.last {
    (span.clamp(minute) - minute).abs() <= (inside - minute).abs()
  }
}

pub fn at(date: Date, hour: time.Hour = 0, minute: time.MinuteOrSecond = 0) -> Minute {
  date.day_number() * per_day + hour * per_hour + minute
}

pub fn date(minute: Minute) -> Date { Date.from_day_number(minute.floor_div(per_day)) }

pub fn time_of_day(minute: Minute) -> TimeOfDay {
  TimeOfDay.from_ms_since_midnight(minute.floor_mod(per_day) * 60_000)
}

test "a minute comes back from its date and time" (minute: Minute) {
  clock = time_of_day(minute)
  expect at(date(minute), clock.hour, clock.minute) == minute
}
