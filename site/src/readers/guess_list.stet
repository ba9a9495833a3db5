// Reads a pasted list of guesses, whose lines are like "Di, April 6, 3:20 pm".
import unicode
import ../rules/minutes { Season }
import ../rules/name { Name }
import ../rules/pool { Signup }
import ./dates { Flaw }

// Blank lines are counted, so that the number is the one in the box.
pub data Line { number: Int, text: Text }

pub data Misreading { line: Line, flaw: Flaw }

// The lines that aren't blank. They aren't trimmed, since a tab at the start ends a blank name.
pub fn lines_of(text: Str) -> List<Line> {
  var found = List<Line>()
  for index, line in text.lines() {
    if not unicode.trim(line).is_empty() { found.push(Line { number: index + 1, text: line }) }
  }

  found
}

// One signup for each line. Whether its name and its minute will do is for the pool to say.
pub fn read_lines(lines: [Line], season: Season) -> List<Signup> {
  lines.map(line => read_line(line.text, season) catch flaw { fail Misreading { line, flaw } })
}

fn read_line(line: Str, season: Season) -> Signup {
  (name, some(rest)) = line.cut(if line.has('\t') { '\t' } else { ',' }) else fail Flaw.unreadable
  Signup { name: Name(name), minute: dates.read_minute(rest, season) }
}
