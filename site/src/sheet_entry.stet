// Reads the lines of a sign-up sheet, such as "Di, April 6, 3:20 pm". Dates and times are written
// as for past breakups, but the time is required and the year isn't.
import time { Date }
import unicode
import ./past_entry { cut_time, date_of, read_date }
import ./rules/minutes { Season }
import ./rules/name { Name }
import ./rules/pool { Signup }

// Blank lines are counted, so that the number is the one in the box.
pub data Line { number: Int, text: Text }

pub type Flaw = unreadable | no_time | has_seconds
pub data Misreading { line: Line, flaw: Flaw }

// The lines that aren't blank. They aren't trimmed, since a tab at the start ends a blank name.
pub fn lines_of(text: Str) -> List<Line> {
  var found = List<Line>()
  for index, line in text.lines() {
    if not unicode.trim(line).is_empty() { found.push(Line { number: index + 1, text: line }) }
  }

  found
}

// One signup for each line. Whether its name and its minute will do is for the pool to say.
pub fn read_lines(lines: [Line], season: Season) -> List<Signup> {
  lines.map(line => read_line(line.text, season) catch flaw { fail Misreading { line, flaw } })
}

fn read_line(line: Str, season: Season) -> Signup {
  (name, some(rest)) = line.cut(if line.has('\t') { '\t' } else { ',' }) else fail Flaw.unreadable
  (date_words, given) = cut_time(rest) else fail Flaw.unreadable
  date = read_day(date_words, season) else fail Flaw.unreadable
  at = given else fail Flaw.no_time
  if at.second != 0 { fail Flaw.has_seconds }
  Signup { name: Name(name), minute: minutes.at(date, at.hour, at.minute) }
}

// This year has every day, so one that no year puts in the season is still read, and is then
// refused as outside it.
const leap_year = 2000

fn read_day(words: [Text], season: Season) -> Date? {
  [a, b] = words else return read_date(words)
  (first, last) = (minutes.date(season.first), minutes.date(season.last))
  dates = [first.year, last.year, leap_year].filter_map(year => {
    digits = year.zero_pad(4)
    date_of(digits, a, b) else date_of(digits, b, a)
  })

  dates.first_where(date => first <= date <= last) else dates.first()
}
