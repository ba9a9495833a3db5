import test_tabs { css }
import ../creek { april, creek_pool, empty_creek, finished_creek, reported_creek }
import ../helpers { names, open_creek, open_pool }

with test_tabs

test "each row has a guess, its minutes and both chances, and a tied minute is in two rows" {
  tab = open_creek()
  expect names(tab) == ["Ada", "Bo", "Cy"]
  expect tab.texts(css("td .guess")) == ["Apr 2, 12:00 am", "Apr 4, 12:00 am", "Apr 8, 12:00 am"]
  expect tab.texts(css("td .owned")) == [
    "2d 1m Apr 1, 12:00 am to Apr 3, 12:00 am",
    "3d 1m Apr 3, 12:00 am to Apr 6, 12:00 am",
    "5d Apr 6, 12:00 am to Apr 10, 11:59 pm",
  ]
  expect tab.texts(css(".by-time")) == ["20.0%", "30.0%", "50.0%"]
  expect tab.texts(css(".by-history")) == ["6.9%", "85.5%", "7.5%"]
}

// From noon on April 4, Bo has 1.5 of 6.5 days. By history, that's (0.98 × 0.4333 + 0.02 × 0.15)
// out of (0.98 × 0.5001 + 0.02 × 0.65).
test "the chances leave out the minutes that have passed" {
  tab = open_creek()
  tab.type("Clock", "5040")
  expect tab.texts(css(".by-time")) == ["23.1%", "76.9%", "0%"]
  expect tab.texts(css(".by-history")) == ["85.0%", "15.0%", "0%"]
  expect tab.texts(css(".out b")) == ["Ada"] and tab.is_visible("Downstream")
}

test "rows are in the order of their guesses, and say who shares a minute" {
  var pool = creek_pool()
  pool.add_guess("Di", april(2))
  tab = open_pool(pool)
  expect names(tab) == ["Ada", "Di", "Bo", "Cy"]
  expect tab.texts(css("td .guess small")) == ["Shared with Di", "Shared with Ada"]
}

test "an empty table says what to do" {
  expect open_pool(empty_creek()).has_text(css(".standings"), "Add the first guess")
}

test "those afloat come first, and then the latest guesses, until a column is sorted" {
  tab = open_pool(reported_creek())
  expect names(tab) == ["Bo", "Cy", "Ada"]
  expect tab.texts(css(".by-time")) == ["25.9%", "74.1%", "0%"]
  tab.type("Clock", "14399")
  expect names(tab) == ["Cy", "Bo", "Ada"]
  tab.click("Guess")
  expect names(tab) == ["Ada", "Bo", "Cy"]
  tab.click("Back to the report")
  expect names(tab) == ["Ada", "Bo", "Cy"]
}

test "with 40 guesses in mid-thaw, everyone afloat is on the first page" {
  var pool = empty_creek()
  for n in reverse 0..40 { pool.add_guess("{n}", april(1) + 360 * n) }
  pool.report_holding(april(1) + 360 * 23)
  expected = List.filled_by(25, row => "{if row < 17 { 23 + row } else { 39 - row }}")
  expect open_pool(pool).texts(css("td .name b")) == expected
}

test "at the breakup, everyone has a place and a miss, and equal misses share a place" {
  tab = open_pool(finished_creek())
  expect names(tab) == ["Bo", "Di", "Cy", "Ada"]
  expect tab.texts(css("td .place")) == ["1", "1", "3", "4"]
  expect tab.texts(css("td .miss")) == ["1d 12h", "1d 12h", "2d 12h", "3d 12h"]
  tab.click("Name")
  expect tab.texts(css("td .place")) == ["4", "1", "3", "1"]
}

test "a replay has no places, even if they were sorted by" {
  tab = open_pool(finished_creek())
  tab.click("Place")
  tab.click("Place")
  expect tab.texts(css("td .place")) == ["4", "3", "1", "1"]
  tab.type("Clock", "6479")
  expect tab.count(css("td .place, td .miss")) == 0 and not tab.is_visible("Place")
  expect names(tab) == ["Bo", "Di", "Cy", "Ada"]
}

test "equal misses go by guess, whoever joined first, and an exact guess has a miss too" {
  var pool = creek_pool()
  pool.add_guess("Di", april(5))
  pool.add_guess("Eli", april(6))
  pool.add_guess("Flo", april(4))
  pool.record_breakup(april(5))
  tab = open_pool(pool)
  expect names(tab) == ["Di", "Bo", "Flo", "Eli", "Ada", "Cy"]
  expect tab.texts(css("td .place")) == ["1", "2", "2", "2", "5", "5"]
  expect tab.texts(css("td .miss"))[0] == "0m"
}
