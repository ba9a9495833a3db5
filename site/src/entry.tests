test "a field's text reads back" (minute: Minute) {
  expect read_field(field_text(minute)) == minute
}

expect read_field("") is none and read_field("2027-04-28") is none
