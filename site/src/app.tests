import json
import test_tabs { css, open_tab }
import time { Date }
import ./creek { april, creek_pool, empty_creek }
import ./helpers { add_past, link_to, open_pool }
import ./rules/history { Breakup }
import ./rules/minutes { Span, per_day }
import ./rules/pool { Pool }

with test_tabs

test "a first visit shows the example pool" {
  tab = open_tab("/")
  expect tab.texts(css("h1")) == ["Little Otter River"]
  expect tab.count(css(".floe")) == 9
}

test "a saved pool that can't be read is reported" {
  tab = open_tab("/")
  tab.store(:local, "pool", "nonsense")
  expect tab.has_text(css("main > .alert"), "can't be read")
}

test "a saved pool that repeats a name is reported, and its text outlasts the next save" {
  tab = open_tab("/")
  altered = json.encode(creek_pool()).replace(`"Bo"`, `"Ada"`)
  tab.store(:local, "pool", altered)
  expect tab.has_text(css("main > .alert"), "can't be read")
  tab.click("Next floe")
  expect tab.stored(:local, "pool.unread") == altered
}

test "the page fits a phone" {
  tab = open_tab("/")
  tab.resize(360, 740)
  expect not tab.overflows_horizontally(css("html"))
  expect tab.attribute(css(".river svg[role=img]"), "viewBox") == "0 0 360 470"
}

test "a pasted address that isn't a date doesn't widen the page on a phone" {
  tab = open_pool(creek_pool())
  tab.resize(360, 740)
  add_past(tab, "https://example.com/rivers/tanana/breakups/from_1917_to_2026")
  expect tab.has_text(css("form .alert"), "example.com")
  expect not tab.overflows_horizontally(css("html"))
}

test "every screen fits a phone, with the widest names that can be typed" {
  set_time_limit(2m)
  name = "W".repeat(40)
  var pool = creek_pool()
  pool.river = "W".repeat(60)
  pool.add_guess(name, april(2))
  tab = open_pool(pool)
  tab.resize(360, 740)
  tab.type("Your name", name)
  tab.type("Your minute", "2027-04-02T00:00")
  tab.visit(link_to(creek_pool()))
  for button in [
    "Keep mine",
    "Add this guess",
    "Change {name}'s guess",
    "Cancel",
    "Next floe",
    "Still holding",
    "Save the report",
    "Close entries",
    "It broke!",
    "Name the winner",
    "Back to the start",
    "It was a false alarm",
    "New pool",
    "Start the pool",
    "New pool",
    "Cancel",
    "Bring back {pool.river}",
  ] {
    expect not tab.overflows_horizontally(css("html"))
    expect tab.count(css("dialog")) == 0 or not tab.overflows_horizontally(css("dialog"))
    tab.click(button)
  }
}

// The 300 guesses are in the first five hours, so the last of them owns almost all 184 days.
test "the largest pool has chances and a best guess" {
  set_time_limit(2m)
  var pool = Pool("Yukon", Span { first: april(1), last: april(1) + 184 * per_day - 1 })
  for n in 0..300 { pool.add_guess("Person {n}", april(1) + n) }
  tab = open_pool(pool)
  expect tab.texts(css(".floe .chance")) == ["99.9%"]
  tab.click("Find the best open guess")
  expect tab.value("Your minute") == "2027-04-01T05:00"
}

test "a season can be at either end of the calendar" {
  for first_day in [Date { year: 0, month: 1, day: 1 }, Date { year: 9999, month: 12, day: 30 }] {
    first = minutes.at(first_day)
    var pool = Pool("Creek", Span { first, last: first + 2 * per_day - 1 })
    pool.add_guess("Ada", first)
    pool.add_guess("Bo", pool.season.last)
    pool.add_past(Breakup { date: Date { year: 0, month: 12, day: 31 } })
    pool.add_past(Breakup { date: Date { year: 9999, month: 1, day: 1 } })
    tab = open_pool(pool)
    expect tab.texts(css(".by-time")) == ["50.0%", "50.0%"]
    tab.click("Find the best open guess")
    tab.type("Clock", "2879")
    expect tab.texts(css(".by-history")) == ["100%", "0%"]
  }
}

test "a record with the same day in thousands of years doesn't hang the page" {
  set_time_limit(2m)
  past = List.filled_by(10_000, i => Breakup { date: Date { year: 9999 - i, month: 4, day: 4 } })
  tab = open_tab("/")
  tab.store(
    :local,
    "pool",
    json.encode(empty_creek()).replace(`"past":[]`, `"past":` + json.encode(past)),
  )
  expect tab.count(css(".stones circle")) == 10_000
}

test "random use never panics" {
  set_time_limit(5m)
  open_tab("/").run_random_steps(150)
}
