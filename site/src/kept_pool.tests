// The last pool that was replaced is kept, and can be brought back.
import test_tabs { BrowserTab, css, open_tab }
import ./creek { april, creek_pool, link_to, open_creek, open_pool, stored_pool }
import ./rules/pool { Pool }

with test_tabs

fn start_pool(tab: BrowserTab, river: Str) {
  tab.click(if tab.is_visible("New pool") { "New pool" } else { "Start your own" })
  tab.type("River", river)
  tab.click("Start the pool")
}

fn pool_on(river: Str) -> Pool {
  var pool = creek_pool()
  pool.river = river
  pool
}

// The current pool's river, and then the button for the kept one, if there is one.
fn rivers(tab: BrowserTab) -> List<Text> { tab.texts(css("h1, .bring-back")) }

test "a replaced pool comes back whole after a reload" {
  var before = creek_pool()
  before.set_clock(april(4, 6))
  tab = open_pool(before)
  start_pool(tab, "Mill Race")
  tab.reload()
  tab.click("Bring back Test Creek")
  expect stored_pool(tab) == before
  expect tab.texts(css(".clock-face")) == ["Apr 4, 6:00 am"] and tab.texts(css(".out b")) == ["Ada"]
  expect rivers(tab) == ["Test Creek", "Bring back Mill Race"]
}

test "a link says which pool it would drop, and Undo keeps that one again" {
  tab = open_creek()
  start_pool(tab, "Mill Race")
  tab.visit(link_to(pool_on("Yukon")))
  expect tab.has_text(css("dialog"), "Test Creek will be dropped")
  tab.click("Keep mine")
  expect rivers(tab) == ["Mill Race", "Bring back Test Creek"]
  tab.visit(link_to(pool_on("Yukon")))
  tab.click("Open it")
  expect rivers(tab) == ["Yukon", "Bring back Mill Race"]
  tab.click("Undo")
  expect rivers(tab) == ["Mill Race", "Bring back Test Creek"]
}

test "starting your own pool on a first visit leaves nothing to bring back" {
  tab = open_tab("/")
  start_pool(tab, "Mill Race")
  expect rivers(tab) == ["Mill Race"]
}
