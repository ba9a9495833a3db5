test "a field's text reads back" (minute: Minute) { expect read(text_of(minute)) == minute }

expect read("") is none and read("2027-04-28") is none
