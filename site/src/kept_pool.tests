// The last pool that was replaced is kept, and can be brought back.
import test_tabs { css, open_tab }
import ./creek { april, creek_pool, pool_on }
import ./helpers { link_to, open_creek, open_pool, rivers, start_pool, stored_pool }

with test_tabs

test "a replaced pool comes back whole after a reload" {
  var before = creek_pool()
  before.set_clock(april(4, 6))
  tab = open_pool(before)
  start_pool(tab, "Mill Race")
  tab.reload()
  tab.click("Bring back Test Creek")
  expect stored_pool(tab) == before
  expect tab.texts(css(".clock-face")) == ["Apr 4, 6:00 am"] and tab.texts(css(".out b")) == ["Ada"]
  expect rivers(tab) == ["Test Creek", "Bring back Mill Race"]
}

test "a link says which pool it would drop, and Undo keeps that one again" {
  tab = open_creek()
  start_pool(tab, "Mill Race")
  tab.visit(link_to(pool_on("Yukon")))
  expect tab.has_text(css("dialog"), "Test Creek will be dropped")
  tab.click("Keep mine")
  expect rivers(tab) == ["Mill Race", "Bring back Test Creek"]
  tab.visit(link_to(pool_on("Yukon")))
  tab.click("Open it")
  expect rivers(tab) == ["Yukon", "Bring back Mill Race"]
  tab.click("Undo")
  expect rivers(tab) == ["Mill Race", "Bring back Test Creek"]
}

test "a link holds only the current pool" {
  tab = open_creek()
  start_pool(tab, "Mill Race")
  tab.click("Share")
  expect tab.copied()?.ends_with(link_to(stored_pool(tab))) == true
}

test "a link to the kept pool drops nothing" {
  tab = open_creek()
  start_pool(tab, "Mill Race")
  tab.visit(link_to(creek_pool()))
  expect not tab.has_text(css("dialog"), "dropped")
  tab.click("Open it")
  expect rivers(tab) == ["Test Creek", "Bring back Mill Race"]
}

test "a replacement that can't be saved loses neither pool" {
  tab = open_creek()
  start_pool(tab, "Mill Race")
  tab.set_storage_full(true)
  start_pool(tab, "Yukon")
  expect tab.has_text(css("body"), "couldn't be saved")
  expect rivers(open_tab("/")) == ["Mill Race", "Bring back Test Creek"]
}

test "a saved pool that breaks a rule is refused, and the other one still opens" {
  tab = open_creek()
  start_pool(tab, "Mill Race")
  both = tab.stored(:local, "pool") else panic("nothing is saved")
  tab.store(:local, "pool", both.replace(`"Bo"`, `"Ada"`))
  tab.reload()
  expect rivers(tab) == ["Mill Race"]

  tab.store(:local, "pool", both.replace(`"Mill Race"`, `7`))
  tab.reload()
  expect tab.has_text(css("main > .alert"), "can't be read")
  tab.click("Bring back Test Creek")
  expect stored_pool(tab) == creek_pool() and rivers(tab) == ["Test Creek"]
}
