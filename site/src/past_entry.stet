// Reads past breakups as people write them, such as "2019-04-14 15:20" or "April 14, 2019, 3:20
// pm". A date such as 4/5/2019 is refused, since either number could be the month.
import time { Date, TimeOfDay }
import unicode
import ./rules/history { Breakup }

pub type Mistake = unreadable(line: Text) | repeated(year: Int)

// One breakup on each line that isn't blank.
pub fn read_lines(text: Str) -> List<Breakup> {
  var found = List<Breakup>()
  for line in text.lines() {
    if unicode.trim(line).is_empty() { continue }
    breakup = read_line(line) else fail Mistake.unreadable(line.trim())
    year = breakup.date.year
    if found.any(other => other.date.year == year) { fail Mistake.repeated(year) }
    found.push(breakup)
  }

  found
}

fn read_line(line: Str) -> Breakup? {
  plain = line.lower_ascii().replace("a.m", "am").replace("p.m", "pm")
  spaced = plain.replace(",", " ").replace(".", " ").replace("am", " am").replace("pm", " pm")
  words = unicode.words(spaced).filter(word => word != "at")
  time_at = words.find_where(word => word.has(':'))
    else return Breakup { date: try read_date(words) }
  at = try read_time(words[time_at..])
  Breakup { date: try read_date(words[..time_at]), time: at }
}

fn read_date(words: [Str]) -> Date? {
  match words {
    [digits] => Date.parse(digits)
    [a, b, c] =>
      [date_of(c, a, b), date_of(c, b, a), date_of(a, b, c)].filter_map(date => date).first()
    else => none
  }
}

fn date_of(year: Str, month: Str, day: Str) -> Date? {
  if year.size != 4 or month.size < 3 { return none }
  index = try time.month_names.find_where(name => name.lower_ascii().starts_with(month))
  Date.of(try year.parse_digits(10), index + 1, try day.parse_digits(10))
}

fn read_time(words: [Str]) -> TimeOfDay? {
  (hours, some(rest)) = words[0].cut(':') else return none
  if rest.size != 2 { return none }
  (hour, minute) = (try hours.parse_digits(10), try rest.parse_digits(10))
  match words[1..] {
    [] => TimeOfDay.of(hour, minute, 0)
    ["am"] if 1 <= hour <= 12 => TimeOfDay.of(hour % 12, minute, 0)
    ["pm"] if 1 <= hour <= 12 => TimeOfDay.of(hour % 12 + 12, minute, 0)
    else => none
  }
}
