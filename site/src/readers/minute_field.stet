// Converts between a minute and the text of a `datetime-local` field, such as 2027-04-28T15:14.
import time { Date, TimeOfDay }
import ../rules/minutes { Minute }

pub fn text_of(minute: Minute) -> Text {
  at = minutes.time_of_day(minute)
  "{minutes.date(minute)}T{at.hour.zero_pad(2)}:{at.minute.zero_pad(2)}"
}

pub fn read(text: Str) -> Minute? {
  (date, time) = text.cut('T')
  at = try TimeOfDay.parse(try time)
  minutes.at(try Date.parse(date), at.hour, at.minute)
}
