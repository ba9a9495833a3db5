import test_tabs { css }
import ../creek { april, creek_pool, link_to, open_creek, stored_pool }

with test_tabs

test "undoing a new pool brings back the old one's clock" {
  tab = open_creek()
  tab.type("Clock", "5040")
  tab.click("New pool")
  tab.click("Start the pool")
  tab.type("Clock", "60")
  tab.click("Undo")
  expect tab.texts(css(".clock-face")) == ["Apr 4, 12:00 pm"]
  tab.click("Redo")
  expect tab.texts(css(".clock-face")) == ["Apr 1, 1:00 am"]
}

test "undoing a link doesn't leave its clock behind" {
  var shared = creek_pool()
  shared.set_clock(april(9))
  tab = open_creek()
  tab.visit(link_to(shared))
  tab.click("Open it")
  expect tab.count(css(".gone")) == 2
  tab.click("Undo")
  expect tab.count(css(".gone")) == 0 and stored_pool(tab) == creek_pool()
}
