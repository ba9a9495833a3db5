import test_tabs { BrowserTab, css, wait }
import ../creek { april, creek_broken_at, creek_pool, empty_creek }
import ../helpers { announced, has_form, join, open_creek, open_pool, report_breakup, shown_result }

with test_tabs

test "the nearest guess wins, and everyone else goes downstream" {
  tab = open_creek()
  tab.click("Find the best open guess")
  report_breakup(tab, "2027-04-03T21:30")
  expect tab.is_visible("Bo has the bragging rights") and tab.is_visible("Off by 2h 30m.")
  expect tab.texts(css(".by-history")) == ["100%", "0%", "0%"]
  expect tab.texts(css(".winner .flag text")) == ["Bo"] and tab.count(css(".gone")) == 2
  expect tab.count(css(".prospect")) == 0
}

test "an exact tie is shared, and a false alarm brings back those who can still win" {
  tab = open_creek()
  report_breakup(tab, "2027-04-03T00:00")
  expect tab.is_visible("Ada and Bo share the bragging rights")
  expect tab.texts(css(".by-time")) == ["50.0%", "50.0%", "0%"]
  tab.click("It was a false alarm")
  expect tab.texts(css(".by-time")) == ["<0.1%", "37.5%", "62.5%"]
}

test "a replay brings everyone back, and stops at the breakup" {
  tab = open_creek()
  report_breakup(tab, "2027-04-04T00:00")
  tab.click("Back to the start")
  expect tab.count(css(".gone")) == 0
  tab.type("Clock", "14000")
  expect tab.is_visible("Right to the very minute!") and tab.value("Clock") == "4320"
}

test "a breakup outside the season is refused, and one with no guesses has no winner" {
  tab = open_pool(empty_creek())
  report_breakup(tab, "2027-04-11T00:00")
  expect tab.has_text(css("dialog .alert"), "outside the season")
  tab.click("Cancel")
  report_breakup(tab, "2027-04-10T00:00")
  expect tab.is_visible("Nobody made a guess")
}

test "undoing a mistaken breakup puts the clock back too" {
  tab = open_creek()
  report_breakup(tab, "2027-04-09T00:00")
  tab.click("Undo")
  expect tab.texts(css(".by-time")) == ["20.0%", "30.0%", "50.0%"]
  tab.click("Redo")
  expect tab.is_visible("Cy has the bragging rights")
}

test "a winner who guessed early is told by how much" {
  pool = creek_broken_at(april(5, 1, 5))
  expect open_pool(pool).is_visible("Off by 1d 1h 5m.")
}

test "a replay can't be joined, until the breakup is called a false alarm" {
  set_time_limit(2m)
  tab = open_creek()
  report_breakup(tab, "2027-04-05T12:00")
  tab.click("Back to the start")
  expect tab.is_visible("Guessing is closed")
  expect not has_form(tab)
  expect not tab.is_visible("Change Bo's guess")
  tab.set_frame_rate(5)
  tab.click("Run the thaw")
  wait(15s)
  expect tab.is_visible("Bo won.") and not tab.is_visible("Change Bo's guess")

  tab.click("Back to the start")
  tab.click("It was a false alarm")
  expect has_form(tab)
  expect tab.is_visible("Change Bo's guess") and not tab.is_visible("Guessing is closed")
  join(tab, "Di", "2027-04-05T12:00")
  report_breakup(tab, "2027-04-05T12:00")
  expect tab.is_visible("Di won.")
}

test "a replay shows no suggestion, and a click on its river tries no minute" {
  tab = open_creek()
  tab.click("Find the best open guess")
  expect tab.count(css(".prospect")) == 1
  report_breakup(tab, "2027-04-05T12:00")
  tab.click("Back to the start")
  expect tab.count(css(".prospect")) == 0 and not tab.is_visible("Find the best open guess")
  tab.click(css(".water"))
  expect tab.count(css(".prospect")) == 0
  tab.click("It was a false alarm")
  expect tab.has_text(css(".prospect text"), "Best open guess")
}

test "a shared minute and a tied one make three winners, with no second or third" {
  tab = open_creek()
  join(tab, "Di", "2027-04-04T00:00")
  report_breakup(tab, "2027-04-03T00:00")
  expect announced(tab) == ["Ada, Bo and Di win!", "Off by 1d."]
  expect shown_result(tab) == ["Ada, Bo and Di share the bragging rights", "Off by 1d."]
  expect tab.texts(css("td .place")) == ["1", "1", "1", "4"]
  expect tab.texts(css(".by-time")) == ["33.3%", "33.3%", "33.3%", "0%"]
}

// Di joins last, but has the earlier guess, and the id that Ada gave up.
test "the result names its winners as they joined, and the announcement by their guesses" {
  var pool = creek_pool()
  pool.remove_guess(copy pool.guesses[0])
  pool.add_guess("Di", april(2))
  pool.record_breakup(april(3))
  tab = open_pool(pool)
  expect shown_result(tab) == ["Bo and Di share the bragging rights", "Off by 1d."]
  expect announced(tab)[0] == "Di and Bo win!" and tab.is_visible("Bo and Di won.")
}
