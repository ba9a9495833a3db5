import ../rules/minutes { Minute, Span, per_day }
import ../rules/samples { day, days }
import ../words

fn midnight(date: Str) -> Minute { minutes.at(day(date)) }

const spring = days("2027-04-01", "2027-04-10")

test "a date and a time are read in each way that a past breakup's are, with or without a year" {
  date = each("April 6", "6 apr.", "Apr 6, 2027", "6 April 2027", "2027-04-06")
  at = each(", 3:00 pm", " at 3 P.M.", "\u{a0}3pm", " 15:00", ",15:00:00", " 3:00:00 PM")
  expect read_line(" Di {each(",", "\t")}{date}{at}", spring)
    == Signup { name: Name("Di"), minute: midnight("2027-04-06") + 15 * 60 }
}

test "a name ends at the first tab, or else at the first comma" {
  expect read_line("Smith, Jo\tApr 6\t1:00 am\t", spring).name.written == "Smith, Jo"
  expect read_line("Pam at 3 p.m., Apr 6, 1:00 am", spring).name.written == "Pam at 3 p.m."
  expect read_line(each(", Apr 6, 1:00 am", "\tApr 6, 1:00 am"), spring).name.match_key == ""
  expect read_line(
    each("Smith, Jo, Apr 6, 1:00 am", "Di, Apr 6\t1:00 am"),
    spring,
  ) fails Flaw.unreadable
}

test "a line's flaw is told apart" {
  expect read_line(
    each("Ed, Apr 9", "Ed\t2027-04-09", "Ed, Apr 9, 2027"),
    spring,
  ) fails Flaw.no_time
  expect read_line("Ed, Apr 9, 9:00:30", spring) fails Flaw.has_seconds
  expect read_line(
    each("Ed", "Ed,", "Ed Apr 9 9:00", "Ed, 9:00", "Ed, Apr 9 pm"),
    spring,
  ) fails Flaw.unreadable
  expect read_line(
    "Ed, {each("4/9/2027", "4 9", "Apr 31", "Apr 2027", "Apr 9 27")} 9:00",
    spring,
  ) fails Flaw.unreadable
}

test "a year that's given is kept, even if another would put the day in the season" {
  expect read_line("Ed, Apr 9, 2026, 0:00", spring).minute == midnight("2026-04-09")
}

test "February 29 is in a season only in a leap year" {
  line = "Ed, Feb 29, 12 am"
  expect read_line(line, days("2027-12-01", "2028-03-31")).minute == midnight("2028-02-29")
  common = days("2028-12-01", "2029-03-31")
  expect not common.has(read_line(line, common).minute)
}

type Offset = Int where 0 <= it < minutes.max_season_days * per_day

test "any minute of any season reads back as the page writes it, with no year" (
  minute: Minute,
  before: Offset,
  after: Offset,
) {
  first = Minute.of(minute - before) else minute
  last = Minute.of(minute + min(after, minutes.max_season_days * per_day - 1 - before)) else minute
  expect read_line("Di, {words.minute(minute)}", Span { first, last }).minute == minute
}

test "blank lines are skipped but counted, and the first flawed one is given" {
  lines = lines_of("Di, Apr 6, 1 am\r\n\r\n\t\u{a0}\t\nEd, Apr 9\nFlo\n")
  expect lines.map(line => line.number) == [1, 4, 5]
  expect read_lines(lines, spring) fails Misreading {
    line: Line { number: 4, text: "Ed, Apr 9" },
    flaw: :no_time,
  }
}

test "any text is read or refused" (text: Text) {
  _ = read_lines(lines_of("Di,{text}"), spring) catch _ { return }
}
