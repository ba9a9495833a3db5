// Reads dates and times as people write them, such as "2019-04-14 15:20" or "April 14, 3:20 pm". A
// date such as 4/5/2019 is refused, since either number could be the month.
import time { Date, TimeOfDay }
import unicode
import ../rules/minutes { Minute, Season }

pub type Flaw = unreadable | no_time | has_seconds

// A date with its year, and its time if one is given.
pub fn read(text: Str) -> (Date, TimeOfDay?) { read_with(text, read_date) }

// Here the time is required, and a missing year is the one that puts the day in the season.
pub fn read_minute(text: Str, season: Season) -> Minute {
  (date, given) = read_with(text, words => read_day(words, season))
  at = given else fail Flaw.no_time
  minutes.at(date, at.hour, at.minute)
}

fn read_with(text: Str, date_reader: fn([Text]) -> Date?) -> (Date, TimeOfDay?) {
  (date_words, given) = cut_time(text) else fail Flaw.unreadable
  date = date_reader(date_words) else fail Flaw.unreadable
  if given is some(at) and at.second != 0 { fail Flaw.has_seconds }
  (date, given)
}

// The words of a date, and the time that follows them if there is one. It's none if that time can't
// be read.
fn cut_time(text: Str) -> (List<Text>, TimeOfDay?)? {
  plain = text.lower_ascii().replace("a.m", "am").replace("p.m", "pm")
  spaced = plain.replace(",", " ").replace(".", " ").replace("am", " am").replace("pm", " pm")
  words = unicode.words(spaced).filter(word => word != "at").map(word => Text(word))
  time_at = find_time(words) else return (words, none)
  (words[..time_at], try read_time(words[time_at..]))
}

// A time begins at the word with a colon, or else at the one before "am" or "pm".
fn find_time(words: [Text]) -> Int? {
  if words.find_where(word => word.has(':')) is some(at) { return at }
  if words is [.., _, "am" | "pm"] { words.size - 2 } else { none }
}

fn read_date(words: [Text]) -> Date? {
  match words {
    [digits] => Date.parse(digits)
    [a, b, c] =>
      [date_of(c, a, b), date_of(c, b, a), date_of(a, b, c)].filter_map(date => date).first()
    else => none
  }
}

// This year has every day, so one that no year puts in the season is still read, and is then
// refused as outside it.
const leap_year = 2000

fn read_day(words: [Text], season: Season) -> Date? {
  [a, b] = words else return read_date(words)
  (first, last) = (minutes.date(season.first), minutes.date(season.last))
  dates = [first.year, last.year, leap_year].filter_map(year => {
    digits = year.zero_pad(4)
    date_of(digits, a, b) else date_of(digits, b, a)
  })

  dates.first_where(date => first <= date <= last) else dates.first()
}

fn date_of(year: Str, month: Str, day: Str) -> Date? {
  if year.size != 4 or month.size < 3 { return none }
  index = try time.month_names.find_where(name => name.lower_ascii().starts_with(month))
  Date.of(try year.parse_digits(10), index + 1, try day.parse_digits(10))
}

fn read_time(words: [Text]) -> TimeOfDay? {
  (hour, minute, second) = try read_clock(words[0])
  match words[1..] {
    [] => TimeOfDay.of(hour, minute, second)
    ["am"] if 1 <= hour <= 12 => TimeOfDay.of(hour % 12, minute, second)
    ["pm"] if 1 <= hour <= 12 => TimeOfDay.of(hour % 12 + 12, minute, second)
    else => none
  }
}

// The numbers in "3", "3:20" or "15:20:00".
fn read_clock(word: Str) -> (Int, Int, Int)? {
  parts = word.split(':').list()
  if parts.size > 3 or parts[1..].any(digits => digits.size != 2) { return none }
  (minute, second) = (parts.get(1) else "00", parts.get(2) else "00")
  (try parts[0].parse_digits(10), try minute.parse_digits(10), try second.parse_digits(10))
}
