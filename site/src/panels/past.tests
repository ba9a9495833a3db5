import test_tabs { css }
import ../helpers { add_past, open_creek, past_box }

with test_tabs

test "pasted dates are listed newest first, and a repeated year is corrected" {
  tab = open_creek()
  add_past(tab, "April 9, 2020, 3:20 pm\n2021-09-01")
  expect tab.texts(css(".year")) == ["2021 Sep 1 Outside this season", "2020 Apr 9, 3:20 pm"]
  expect tab.count(css(".stones circle")) == 1 and tab.value(past_box) == ""

  // Ada has just her 0.004 of the 2% for surprises, and Bo has 0.0061. The season holds 91.3% of
  // the bell, so those are out of 0.915.
  expect tab.texts(css(".by-history")) == ["0.4%", "0.7%", "98.9%"]
}

test "a breakup may have a bare hour or zero seconds, but still needs its year" {
  tab = open_creek()
  add_past(tab, "April 4, 2019, 3 pm\n2018-04-06 15:20:00")
  expect tab.texts(css(".year")) == ["2020 Apr 4", "2019 Apr 4, 3:00 pm", "2018 Apr 6, 3:20 pm"]
  add_past(tab, "April 4, 3 pm")
  expect tab.has_text(css("form .alert"), "“April 4, 3 pm”") and tab.count(css(".year")) == 3
}

test "one bad line is quoted, and nothing is added or lost" {
  tab = open_creek()
  add_past(tab, "2021-04-05\n4/5/2019")
  expect tab.has_text(css("form .alert"), "“4/5/2019”")
  expect tab.count(css(".year")) == 1 and tab.value(past_box) == "2021-04-05\n4/5/2019"
}

test "with no record, history gives the same chances as time, and says so" {
  tab = open_creek()
  tab.click("Remove 2020")
  tab.click("Size by history")
  expect tab.texts(css(".by-history")) == ["20.0%", "30.0%", "50.0%"]
  expect tab.has_text(css(".sizing"), "There are no past breakups yet")
}

test "with no breakup near the season, history gives the same chances as time, and says so" {
  tab = open_creek()
  add_past(tab, "2020-09-01")
  tab.click("Size by history")
  expect tab.texts(css(".by-history")) == ["20.0%", "30.0%", "50.0%"]
  expect tab.has_text(css(".sizing"), "No past breakup is near this season")
}

// With a blur of 3 days, the bell has 0.1869, 0.3829 and 0.2934 in the three floes. So Bo has
// (0.98 × 0.3829 + 0.02 × 0.3) out of (0.98 × 0.8632 + 0.02).
test "more blur evens out the chances" {
  tab = open_creek()
  tab.type("Blur", "3")
  expect tab.texts(css(".by-history.displayed")) == ["21.6%", "44.0%", "34.4%"]
}

test "the pull of a breakup after the season fades with its distance" {
  tab = open_creek()
  tab.type("Blur", "3")
  for (day, chances) in [
    (16, "7.6% 11.8% 80.6%"),
    (20, "19.3% 28.9% 51.8%"),
    (25, "20.0% 30.0% 50.0%"),
    (26, "20.0% 30.0% 50.0%"),
  ] {
    add_past(tab, "2020-04-{day}")
    expect tab.texts(css(".by-history")).join(" ") == chances
  }
}

test "a year that's there twice is named, and nothing is added or lost" {
  tab = open_creek()
  text = "April 5, 2019\n2018-04-07\n2019-04-06"
  add_past(tab, text)
  expect tab.texts(css("form .alert")) == ["Nothing was added, because 2019 is there twice."]
  expect tab.texts(css(".year")) == ["2020 Apr 4"] and tab.value(past_box) == text
}
