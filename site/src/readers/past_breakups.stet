// Reads the box of past breakups.
import unicode
import ../rules/history { Breakup }
import ./dates

pub type Mistake = unreadable(line: Text) | repeated(year: Int)

// One breakup on each line that isn't blank.
pub fn read_lines(text: Str) -> List<Breakup> {
  var found = List<Breakup>()
  for line in text.lines() {
    if unicode.trim(line).is_empty() { continue }
    breakup = read_line(line) else fail Mistake.unreadable(line.trim())
    year = breakup.date.year
    if found.any(other => other.date.year == year) { fail Mistake.repeated(year) }
    found.push(breakup)
  }

  found
}

fn read_line(line: Str) -> Breakup? {
  (date, time) = dates.read(line) catch _ { return none }
  Breakup { date, time }
}
