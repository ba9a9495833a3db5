import time { Date, TimeOfDay }
import ../creek { april, creek_broken_at }

test "the next pool has the blur and every breakup, and none of the guesses" {
  last = creek_broken_at(april(5, 12))
  next = after(last, "Creek", last.season)
  own = Breakup { date: Date { year: 2027, month: 4, day: 5 }, time: TimeOfDay.of(12, 0, 0) }
  expect next.past == [own] + last.past and next.blur == 1 and clash(last) is none
  expect next.guesses.is_empty() and not next.has_breakup()
}

test "a pool's own breakup replaces a past one of its year, which is the clash" {
  var last = creek_broken_at(april(5, 12))
  january = Breakup { date: Date { year: 2027, month: 1, day: 20 } }
  last.add_past(january)
  expect clash(last)?.past == january
  expect after(last, "Creek", last.season).past.map(breakup => "{breakup.date}")
    == ["2027-04-05", "2020-04-04"]
}
