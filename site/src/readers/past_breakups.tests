import time { Date, TimeOfDay }

const date = Date { year: 2019, month: 4, day: 14 }

expect read_line(each("2019-04-14", "April 14, 2019", "14 apr. 2019", "2019\tAPR\t14"))
  == Breakup { date }

expect read_line(each("2019-04-14 15:20", "Apr 14, 2019 at 3:20 P.M.", "2019-04-14,3:20pm"))
  == Breakup { date, time: TimeOfDay.of(15, 20, 0) }

expect read_line("2019-04-14 12:21 am")?.time == TimeOfDay.of(0, 21, 0)
expect read_line("2019-04-14 12:21 pm")?.time == TimeOfDay.of(12, 21, 0)

expect read_line(each("4/5/2019", "April 31, 2019", "April 14", "Ma 4 2019", "Apr 14 19", ","))
  is none

expect read_line(each("2019-04-14 25:00", "2019-04-14 13:00 pm", "2019-04-14 3:2", "3:20")) is none

test "an hour with am or pm needs no minutes" {
  expect read_line(each("April 14, 2019, 3 pm", "2019-04-14 3PM", "2019 Apr 14 at 3 p.m."))
    == Breakup { date, time: TimeOfDay.of(15, 0, 0) }
  expect read_line("2019-04-14 12 am")?.time == TimeOfDay.of(0, 0, 0)
  expect read_line("2019-04-14 12 pm")?.time == TimeOfDay.of(12, 0, 0)
  expect read_line("2019-04-14 {each("15", "0 am", "13 pm", "pm", "3: pm", "3.10 pm")}") is none
  expect read_line(each("April 14, 3 pm", "2019 April 4 pm", "3 pm", "pm")) is none
}

test "seconds are read only if they're 00" {
  expect read_line(each("2019-04-14 15:20:00", "April 14, 2019 3:20:00 PM"))
    == Breakup { date, time: TimeOfDay.of(15, 20, 0) }
  expect read_line("2019-04-14 15:20:{each("30", "01", "60", "0", "000", "", "00:00", "00.5")}")
    is none
}

test "a period doesn't join two numbers into another day" {
  expect read_line(each("May 1.5, 2019", "1.4. May 2019")) is none
}

test "a date that's copied from a web page is read, with its unbreakable spaces" {
  expect read_line("April\u{a0}14, 2019 at 3:20\u{202f}PM")
    == Breakup { date, time: TimeOfDay.of(15, 20, 0) }
}

const gaps: List<Text> = [" ", "\t", ", ", ",", ". ", ".", "\u{a0}", "\u{2009}", "\u{202f}"]

type Gap = Int where 0 <= it < gaps.size

test "any gap may stand between a date's words, and none inside a number" (day: Date, pick: Gap) {
  gap = gaps[pick]
  (month, year) = (time.month_names[day.month - 1], day.year.zero_pad(4))
  expect read_lines("{month}{gap}{day.day}{gap}{year}{gap}3:20{gap}pm")
    == [Breakup { date: day, time: TimeOfDay.of(15, 20, 0) }]
  expect read_line("{month} {day.day} {year[..2]}{gap}{year[2..]}") is none
  expect read_line("{month} {day.day / 10}{gap}{day.day % 10} {year}") is none
}

test "a list skips blank lines, and is refused whole for one mistake" {
  expect read_lines("2019-04-14\r\n\r\n\u{a0}\n2020-05-01\n").size == 2
  expect read_lines("2019-04-14\n soon ") fails Mistake.unreadable("soon")
  expect read_lines("2019-04-14\n2019-05-01") fails Mistake.repeated(2019)
}

test "any text is read or refused" (text: Text) { _ = read_line(text) }
