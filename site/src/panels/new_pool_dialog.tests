import test_tabs { css, open_tab, wait }
import time { Date }
import ../creek { april, creek_broken_at }
import ../helpers { add_past, open_creek, open_pool, store_pool, stored_pool }
import ../rules/history { Breakup }
import ../rules/minutes { Span }

with test_tabs

test "starting your own pool leaves none of the example, until it's undone" {
  tab = open_tab("/")
  tab.click("Start your own")
  tab.click("Start the pool")
  expect tab.is_visible("Name the river.")
  tab.type("River", "Tanana")
  tab.click("Start the pool")
  expect tab.texts(css("h1")) == ["Tanana"] and tab.count(css(".floe, .year")) == 0
  tab.click("Undo")
  expect tab.count(css(".floe")) == 9
}

test "next year's pool adds this year's breakup to the record" {
  pool = creek_broken_at(april(5, 14, 30))
  tab = open_pool(pool)
  helpers.start_pool(tab)
  expect tab.has_text(css("hgroup"), "Apr 1 to Apr 10, 2028") and tab.count(css(".floe")) == 0
  expect tab.texts(css(".year")) == ["2027 Apr 5, 2:30 pm", "2020 Apr 4"]
  expect tab.value("Blur") == "1"
}

test "a running clock doesn't carry over into a new pool" {
  tab = open_creek()
  tab.click("Run the thaw")
  wait(500ms)
  helpers.start_pool(tab)
  wait(500ms)
  expect tab.texts(css(".clock-face")) == ["Apr 1, 12:00 am"]
}

// The season runs over New Year, and the ice broke on Dec 28, 2026, at 9:00 am.
fn winter_pool(past: Breakup) -> Pool {
  new_year = minutes.at(Date { year: 2027, month: 1, day: 1 })
  season = Span {
    first: new_year - 17 * minutes.per_day,
    last: new_year + 31 * minutes.per_day - 1,
  }

  var winter = Pool("Creek", season)
  winter.add_past(past)
  winter.record_breakup(new_year - 4 * minutes.per_day + 9 * 60)
  winter
}

test "New pool names a past breakup that this year's would replace" {
  tab = open_pool(winter_pool(Breakup { date: Date { year: 2026, month: 1, day: 20 } }))
  tab.click("New pool")
  expect tab.has_text(css("dialog"), "Dec 28, 2026 will replace Jan 20, 2026")
  tab.click("Keep the past breakups")
  expect not tab.has_text(css("dialog"), "will replace")

  other = open_pool(winter_pool(Breakup { date: Date { year: 2025, month: 1, day: 20 } }))
  other.click("New pool")
  expect not other.has_text(css("dialog"), "will replace")
}

test "the dialog names a past breakup just when the next pool would be without it" {
  set_time_limit(2m)
  (year, (month, day, name)) = (each(2025, 2026, 2027), each((1, 20, "Jan 20"), (12, 28, "Dec 28")))
  at = each(none, time.TimeOfDay.of(9, 0, 0), time.TimeOfDay.of(9, 1, 0))
  past = Breakup { date: Date { year, month, day }, time: at }
  tab = open_pool(winter_pool(past))
  tab.click("New pool")
  notices = tab.texts(css("dialog .alert")).join(" ")
  tab.click("Start the pool")
  if stored_pool(tab).past.has(past) {
    expect notices == ""
  } else {
    (newer, older) = notices.cut_text(" will replace ")
    expect newer.contains("Dec 28, 2026") and older?.contains("{name}, {year}") == true

    // On the same day, it's the times that tell the two apart.
    expect newer.contains("9:00 am") == (month == 12)
  }
}

test "a past breakup that this tab hasn't heard of isn't replaced until it's been named" {
  tab = open_pool(winter_pool(Breakup { date: Date { year: 2025, month: 1, day: 20 } }))
  tab.click("New pool")
  theirs = winter_pool(Breakup { date: Date { year: 2026, month: 1, day: 20 } })
  store_pool(tab, theirs, is_heard: false)
  tab.click("Start the pool")
  expect stored_pool(tab) == theirs
  expect tab.has_text(css("dialog"), "Dec 28, 2026 will replace Jan 20, 2026")
  tab.click("Start the pool")
  expect tab.texts(css(".year")) == ["2026 Dec 28, 9:00 am"]
}

test "next year's pool leaves the blur behind with the past breakups" {
  var pool = creek_broken_at(april(5, 12))
  pool.river = "Creek"
  tab = open_pool(pool)
  tab.click("New pool")
  tab.click("Keep the past breakups")
  tab.click("Start the pool")
  expect tab.has_text(css("hgroup"), "Apr 1 to Apr 10, 2028") and tab.count(css(".year")) == 0
  expect tab.is_visible("Bring back Creek")
  add_past(tab, "2020-04-04")
  expect tab.value("Blur") == "3"
}
