// The steps under "Running a pool" in README.md. Change the two together.
import test_tabs { css, open_tab }
import ./helpers {
  add_past, announced, link_from, link_to, names, paste_list, report_breakup, report_holding,
  stored_pool,
}

with test_tabs

test "a first pool runs from the sign-up sheet to the winner" {
  set_time_limit(2m)
  tab = open_tab("/")
  tab.click("Start your own")
  tab.type("River", "Creek")
  tab.type("First day", "2027-04-01")
  tab.type("Last day", "2027-04-10")
  tab.click("Start the pool")

  paste_list(tab, "Ada, Apr 2, 12 am\nBo, Apr 4, 12 am\nCy, Apr 8, 12 am")
  expect names(tab) == ["Ada", "Bo", "Cy"]
  expect tab.texts(css(".by-time")) == ["20.0%", "30.0%", "50.0%"]

  add_past(tab, "April 4, 2020")
  expect tab.value("Blur") == "3"
  expect tab.texts(css(".by-history")) == ["21.6%", "44.0%", "34.4%"]

  tab.click("Find the best open guess")
  expect tab.value("Your minute") == "2027-04-08T00:01"
  expect tab.is_visible("No open minute has a better chance than this one's 30.0% by time.")

  tab.click("Size by history")
  expect link_from(tab) == link_to(stored_pool(tab))

  report_holding(tab, "2027-04-04T06:00")
  expect names(tab) == ["Bo", "Cy", "Ada"] and tab.texts(css(".out b")) == ["Ada"]
  expect tab.texts(css(".by-time")) == ["25.9%", "74.1%", "0%"]
  expect tab.texts(css(".by-history")) == ["42.9%", "57.1%", "0%"]

  report_breakup(tab, "2027-04-05T12:00")
  expect announced(tab)
    == ["Bo wins!", "Off by 1d 12h.", "Second: Cy off by 2d 12h", "Third: Ada off by 3d 12h"]
}
