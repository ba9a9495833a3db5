import test_tabs { css, role }
import ../creek { open_creek }

with test_tabs

test "a new guess takes its minutes from its neighbors, and is kept after a reload" {
  tab = open_creek()
  tab.type("Your name", "Di")
  tab.type("Your minute", "2027-04-06T00:00")
  tab.click("Add this guess")
  expect tab.value("Your name") == "" and tab.value("Your minute") == ""
  expect tab.is_focused("Your name")
  tab.reload()
  expect tab.texts(css(".by-time")) == ["20.0%", "20.0%", "20.0%", "40.0%"]
}

test "each mistake is explained, and loses nothing that was typed" {
  tab = open_creek()
  for (name, minute, message) in [
    ("Di", "", "Choose both a day and a time."),
    (" ", "2027-04-06T00:00", "Say whose guess this is."),
    ("ada", "2027-04-06T00:00", "Ada already has a guess."),
    ("Di", "2027-04-11T00:00", "That's outside the season, Apr 1 to Apr 10, 2027."),
  ] {
    tab.type("Your name", name)
    tab.type("Your minute", minute)
    tab.click("Add this guess")
    expect tab.texts(css("form .alert")) == [message]
    expect tab.value("Your name") == name and tab.value("Your minute") == minute
  }

  expect tab.count(css(".floe")) == 3 and tab.is_disabled("Undo")
}
