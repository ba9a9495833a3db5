import test_tabs { css, open_tab }

with test_tabs

test "a real pool on the example's river isn't called made up, and keeps its record" {
  tab = open_tab("/")
  expect tab.has_text(css("hgroup"), "A made-up example")
  tab.click("Start your own")
  tab.type("River", "Little Otter River")
  tab.click("Start the pool")
  tab.type("Dates, one on each line", "2021-04-25")
  tab.click("Add to the record")
  expect not tab.has_text(css("hgroup"), "A made-up example")

  tab.click("New pool")
  tab.click("Start the pool")
  expect tab.texts(css(".year")) == ["2021 Apr 25"]
}

test "trying It broke! on the example doesn't put your own pool a year late" {
  tab = open_tab("/")
  tab.click("It broke!")
  tab.click("Name the winner")
  tab.click("Start your own")
  coming = pool_for(time.date(Clock.now())).season
  expect tab.value("First day") == "{minutes.date(coming.first)}"
}
