// Tabs share one saved pool, and none of them may erase what another has done.
import json
import test_tabs { css, open_tab, wait }
import ./creek { april, creek_pool, open_creek, stored_pool }

with test_tabs

test "Settings that were left open don't put back the old season" {
  tab = open_creek()
  tab.click("Settings")
  other = open_tab("/")
  other.click("Settings")
  other.type("Last day", "2027-04-20")
  other.click("Save")

  tab.type("River", "Renamed")
  tab.click("Save")
  expect other.has_text(css("hgroup"), "Apr 1 to Apr 20, 2027")
  expect tab.has_text(css("dialog .alert"), "changed in another tab")
}

test "a thaw that was left running doesn't go on in another tab's new pool" {
  tab = open_creek()
  tab.set_frame_rate(5)
  tab.type("Clock", "13000")
  tab.click("Run the thaw")
  wait(1s)
  other = open_tab("/")
  other.click("New pool")
  other.click("Start the pool")

  wait(5s)
  expect other.texts(css(".clock-face")) == ["Apr 1, 12:00 am"] and other.is_enabled("Undo")
  expect tab.texts(css(".clock-face")) == ["Apr 1, 12:00 am"]
}

test "Undo doesn't erase a guess that this tab hasn't heard of" {
  tab = open_creek()
  tab.click("Remove 2020")
  var theirs = creek_pool()
  theirs.add_guess("Di", april(6))
  tab.store(:local, "pool", json.encode(theirs), is_heard: false)
  tab.click("Undo")
  expect stored_pool(tab) == theirs
}
