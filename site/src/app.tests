import json
import test_tabs { css, open_tab }
import ./creek { creek_pool }

with test_tabs

test "a first visit shows the example pool" {
  tab = open_tab("/")
  expect tab.texts(css("h1")) == ["Little Otter River"]
  expect tab.count(css(".floe")) == 9
}

test "a saved pool that can't be read is reported" {
  tab = open_tab("/")
  tab.store(:local, "pool", "nonsense")
  expect tab.has_text(css("main > .alert"), "can't be read")
}

test "a saved pool that repeats a name is reported, and its text outlasts the next save" {
  tab = open_tab("/")
  altered = json.encode(creek_pool()).replace(`"Bo"`, `"Ada"`)
  tab.store(:local, "pool", altered)
  expect tab.has_text(css("main > .alert"), "can't be read")
  tab.click("Next floe")
  expect tab.stored(:local, "pool.unread") == altered
}

test "the page fits a phone" {
  tab = open_tab("/")
  tab.resize(360, 740)
  expect not tab.overflows_horizontally(css("html"))
  expect tab.attribute(css(".river svg[role=img]"), "viewBox") == "0 0 360 470"
}

test "random use never panics" {
  set_time_limit(5m)
  open_tab("/").run_random_steps(150)
}
