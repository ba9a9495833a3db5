// Reads past breakups as people write them, such as "2019-04-14 15:20" or "April 14, 2019, 3:20
// pm". A date such as 4/5/2019 is refused, since either number could be the month.
import time { Date, TimeOfDay }
import unicode
import ./rules/history { Breakup }

pub type Mistake = unreadable(line: Text) | repeated(year: Int)

// One breakup on each line that isn't blank.
pub fn read_lines(text: Str) -> List<Breakup> {
  var found = List<Breakup>()
  for line in text.lines() {
    if unicode.trim(line).is_empty() { continue }
    breakup = read_line(line) else fail Mistake.unreadable(line.trim())
    year = breakup.date.year
    if found.any(other => other.date.year == year) { fail Mistake.repeated(year) }
    found.push(breakup)
  }

  found
}

fn read_line(line: Str) -> Breakup? {
  (date_words, at) = try cut_time(line)
  if at is some(given) and given.second != 0 { return none }
  Breakup { date: try read_date(date_words), time: at }
}

// The words of a date, and the time that follows them if there is one. It's none if that time can't
// be read.
pub fn cut_time(text: Str) -> (List<Text>, TimeOfDay?)? {
  plain = text.lower_ascii().replace("a.m", "am").replace("p.m", "pm")
  spaced = plain.replace(",", " ").replace(".", " ").replace("am", " am").replace("pm", " pm")
  words = unicode.words(spaced).filter(word => word != "at").map(word => Text(word))
  time_at = find_time(words) else return (words, none)
  (words[..time_at], try read_time(words[time_at..]))
}

// A time begins at the word with a colon, or else at the one before "am" or "pm".
fn find_time(words: [Text]) -> Int? {
  if words.find_where(word => word.has(':')) is some(at) { return at }
  if words is [.., _, "am" | "pm"] { words.size - 2 } else { none }
}

pub fn read_date(words: [Text]) -> Date? {
  match words {
    [digits] => Date.parse(digits)
    [a, b, c] =>
      [date_of(c, a, b), date_of(c, b, a), date_of(a, b, c)].filter_map(date => date).first()
    else => none
  }
}

pub fn date_of(year: Str, month: Str, day: Str) -> Date? {
  if year.size != 4 or month.size < 3 { return none }
  index = try time.month_names.find_where(name => name.lower_ascii().starts_with(month))
  Date.of(try year.parse_digits(10), index + 1, try day.parse_digits(10))
}

fn read_time(words: [Text]) -> TimeOfDay? {
  (hour, minute, second) = try read_clock(words[0])
  match words[1..] {
    [] => TimeOfDay.of(hour, minute, second)
    ["am"] if 1 <= hour <= 12 => TimeOfDay.of(hour % 12, minute, second)
    ["pm"] if 1 <= hour <= 12 => TimeOfDay.of(hour % 12 + 12, minute, second)
    else => none
  }
}

// The numbers in "3", "3:20" or "15:20:00".
fn read_clock(word: Str) -> (Int, Int, Int)? {
  parts = word.split(':').list()
  if parts.size > 3 or parts[1..].any(digits => digits.size != 2) { return none }
  (minute, second) = (parts.get(1) else "00", parts.get(2) else "00")
  (try parts[0].parse_digits(10), try minute.parse_digits(10), try second.parse_digits(10))
}
