// Reads what people enter.
import time { Date, TimeOfDay }
import ./rules/minutes { Minute }

// A minute as a `datetime-local` field has it, such as 2027-04-28T15:14.
pub fn field_text(minute: Minute) -> Text {
  at = minutes.time_of_day(minute)
  "{minutes.date(minute)}T{at.hour.zero_pad(2)}:{at.minute.zero_pad(2)}"
}

pub fn read_field(text: Str) -> Minute? {
  (date, time) = text.cut('T')
  at = try TimeOfDay.parse(try time)
  minutes.at(try Date.parse(date), at.hour, at.minute)
}
