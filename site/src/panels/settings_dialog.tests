import test_tabs { css }
import ../creek { april, creek_broken_at }
import ../helpers { announced, open_creek, open_pool, set_last_day, shown_result }

with test_tabs

test "a longer season gives its days to the last guess" {
  tab = open_creek()
  set_last_day(tab, "2027-04-20")
  expect tab.texts(css(".by-time")) == ["10.0%", "15.0%", "75.0%"]
}

test "a season that's backward, too long or short of a guess changes nothing" {
  tab = open_creek()
  tab.click("Settings")
  tab.type("River", "Renamed")
  for (last_day, message) in [
    ("2027-03-31", "at most 184 days"),
    ("2027-04-07", "Cy's guess would be outside those days."),
    ("2027-10-02", "at most 184 days"),
  ] {
    tab.type("Last day", last_day)
    tab.click("Save")
    expect tab.has_text(css("dialog .alert"), message)
  }

  tab.click("Cancel")
  expect tab.texts(css("h1")) == ["Test Creek"] and tab.is_disabled("Undo")
}

test "undoing a shorter season puts back the clock that it moved" {
  tab = open_creek()
  tab.type("Clock", "12960")
  set_last_day(tab, "2027-04-08")
  expect tab.texts(css(".clock-face")) == ["Apr 8, 11:59 pm"]
  tab.click("Undo")
  expect tab.texts(css(".clock-face")) == ["Apr 10, 12:00 am"]
}

test "a shorter season has to hold the breakup, and leaves the winner as it was" {
  tab = open_pool(creek_broken_at(april(9, 12)))
  set_last_day(tab, "2027-04-08")
  expect tab.texts(css("dialog .alert")) == ["The ice went out on a day outside those."]
  tab.type("Last day", "2027-04-09")
  tab.click("Save")
  expect tab.has_text(css("hgroup"), "Apr 1 to Apr 9, 2027")
  expect announced(tab)[..2] == ["Cy wins!", "Off by 1d 12h."]
  expect shown_result(tab) == ["Cy has the bragging rights", "Off by 1d 12h."]
}
