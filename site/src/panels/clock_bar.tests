import test_tabs { BrowserTab, css, wait }
import ../creek { april, creek_broken_at, creek_pool, empty_creek, reported_creek }
import ../helpers { has_form, open_creek, open_pool, reading, shown_report, stored_pool }
import ../river/measure { chances, number }
import ../rules/minutes { Minute, Span }
import ../rules/pool { Pool }

with test_tabs

fn face(tab: BrowserTab) -> Text { tab.texts(css(".clock-face"))[0] }

test "a floe stays through its tied minute, and goes downstream at the next" {
  tab = open_creek()
  tab.type("Clock", "2880")
  expect face(tab) == "Apr 3, 12:00 am" and tab.count(css(".gone")) == 0
  expect chances(tab) == ["<0.1%", "37.5%", "62.5%"]
  expect tab.attribute(css(".tripod"), "transform") == "translate(224 0)"
  expect number(tab, "#ahead rect", "x") == 224.0
  tab.type("Clock", "2881")
  wait(4s)
  expect tab.texts(css(".flag text")) == ["Cy", "Bo"]
  tab.click("Back to the start")
  expect chances(tab) == ["20.0%", "30.0%", "50.0%"]
}

test "Next floe goes to the minute that the news gave, until one person is left" {
  tab = open_creek()
  expect tab.is_visible("3 of 3 afloat. Next downstream: Ada, on Apr 3, 12:01 am.")
  tab.click("Next floe")
  expect face(tab) == "Apr 3, 12:01 am"
  expect tab.is_visible("2 of 3 afloat. Next downstream: Bo, on Apr 6, 12:01 am.")
  tab.click("Next floe")
  expect tab.is_visible("Only Cy could win then.") and tab.is_disabled("Next floe")
  expect chances(tab) == ["100%"]
}

test "people with the same minute leave together" {
  var pool = creek_pool()
  pool.add_guess("Di", april(2))
  tab = open_pool(pool)
  expect tab.is_visible("4 of 4 afloat. Next downstream: Ada and Di, on Apr 3, 12:01 am.")
}

test "the thaw runs until it's paused, and the clock is kept after a reload" {
  tab = open_creek()
  tab.set_frame_rate(5)
  tab.click("Run the thaw")
  wait(8s)
  tab.click("Pause")
  paused = face(tab)
  expect paused.starts_with("Apr 3,")
  wait(2s)
  tab.reload()
  expect face(tab) == paused
}

test "the thaw stops at the end, starts over from there, and gives way to the slider" {
  tab = open_creek()
  tab.set_frame_rate(5)
  tab.type("Clock", "14000")
  tab.click("Run the thaw")
  wait(3s)
  expect face(tab) == "Apr 10, 11:59 pm"
  tab.click("Run the thaw")
  wait(1s)
  expect face(tab).starts_with("Apr 1,")
  tab.type("Clock", "60")
  wait(1s)
  expect face(tab) == "Apr 1, 1:00 am"
}

test "Now goes by the device's own time zone" {
  utc = Clock.now().ms() / 60_000
  tab = open_pool(Pool("Creek", Span { first: utc - 2000, last: utc + 2000 }), zone: "Asia/Tokyo")
  tab.click("Now")
  expect face(tab) == words.minute(utc + 9 * 60)
}

test "an empty pool says so" {
  tab = open_pool(empty_creek())
  expect tab.is_visible("Nobody has guessed yet.") and tab.is_disabled("Next floe")
}

test "the clock can be set to the minute" {
  tab = open_creek()
  tab.click("Set the clock")
  tab.type(css("dialog input"), "2027-04-05T17:42")
  tab.click("Move the clock")
  expect face(tab) == "Apr 5, 5:42 pm" and tab.count(css(".gone")) == 1
}

test "a replay announces no departure after its breakup, and Next floe stops there" {
  pool = creek_broken_at(april(5, 12))
  tab = open_pool(pool)
  tab.click("Back to the start")
  expect tab.texts(css(".news")) == ["3 of 3 afloat. Next downstream: Ada, on Apr 3, 12:01 am."]
  tab.click("Next floe")
  expect tab.texts(css(".news")) == ["2 of 3 afloat. Nobody leaves before the ice goes out."]
  expect chances(tab) == ["37.5%", "62.5%"]
  tab.click("Next floe")
  expect face(tab) == "Apr 5, 12:00 pm"
  expect tab.is_visible("Bo won.") and tab.is_disabled("Next floe")
}

test "a replay announces a departure at the very minute of its breakup" {
  for (minute, news) in [
    (0, "Nobody leaves before the ice goes out."),
    (1, "Next downstream: Ada, on Apr 3, 12:01 am."),
  ] {
    var pool = creek_pool()
    pool.record_breakup(april(3) + minute)
    pool.set_clock(april(1))
    expect open_pool(pool).is_visible("3 of 3 afloat. {news}")
  }
}

test "running the thaw only supposes, and leaves the report as it was" {
  set_time_limit(2m)
  tab = open_pool(reported_creek())
  expect reading(tab) == ["The ice has held until", "Apr 4, 6:00 am"]
  expect tab.is_disabled("Back to the report")
  tab.set_frame_rate(5)
  tab.click("Run the thaw")
  wait(25s)
  expect reading(tab) == ["If the ice holds until", "Apr 10, 11:59 pm"]
  expect tab.texts(css(".news")) == ["Only Cy could win then."]
  expect shown_report(tab) == ["Apr 4, 6:00 am"]
  tab.reload()
  expect shown_report(tab) == ["Apr 4, 6:00 am"]
  tab.click("Back to the report")
  expect stored_pool(tab) == reported_creek()
}

test "the heading turns at the report, or with none at the season's first minute" {
  (report, clock, heading) = each<(Minute?, Int, Str)>(
    (some(april(7)), april(7) - 1, "Looking back to"),
    (some(april(7)), april(7), "The ice has held until"),
    (some(april(7)), april(7) + 1, "If the ice holds until"),
    (none, april(1), "The ice has held until"),
    (none, april(1) + 1, "If the ice holds until"),
  )
  var pool = creek_pool()
  if report is some(minute) { pool.report_holding(minute) }
  pool.set_clock(clock)
  tab = open_pool(pool)
  expect reading(tab)[0] == heading and has_form(tab) == (heading != "Looking back to")
  expect tab.is_visible("Back to the report") == (report is not none)
  expect tab.is_visible("Only Cy can win now.") == (report is not none and clock <= april(7))
}

test "with a breakup, the headings don't go by the report" {
  var pool = reported_creek()
  pool.record_breakup(april(9))
  tab = open_pool(pool)
  expect reading(tab) == ["The ice went out", "Apr 9, 12:00 am"]
  tab.type("Clock", "10000")
  expect reading(tab)[0] == "The ice has held until" and tab.is_visible("Only Cy can win now.")
  tab.click("Back to the start")
  expect reading(tab) == ["The ice has held until", "Apr 1, 12:00 am"]
  tab.click("Back to the report")
  expect reading(tab) == ["The ice has held until", "Apr 4, 6:00 am"]
}

test "looking back shows the chances as they were, with no form, suggestion or trial minute" {
  tab = open_pool(reported_creek())
  tab.click("Find the best open guess")
  expect tab.count(css(".prospect")) == 1
  tab.click("Back to the start")
  expect reading(tab) == ["Looking back to", "Apr 1, 12:00 am"]
  expect tab.texts(css(".by-time")) == ["20.0%", "30.0%", "50.0%"]
  tab.click(css(".water"))
  expect not has_form(tab) and tab.count(css(".prospect")) == 0
  tab.click("Back to the report")
  expect has_form(tab) and tab.has_text(css(".prospect text"), "Best open guess")
}

// Opens a pool, and waits until the device's clock shows this minute.
fn open_on(present: Minute, pool: Pool) -> BrowserTab {
  tab = open_pool(pool)
  wait(Duration.from_ms(present * 60_000 - Clock.now().ms()))
  tab
}

test "Now goes to the start before the season, and stays put after it" {
  (present, message, clock) = each(
    (april(1) - minutes.per_day, "The season hasn't begun yet.", "Apr 1, 12:00 am"),
    (april(12), "This season has already ended.", "Apr 5, 12:00 am"),
  )
  var pool = creek_pool()
  pool.set_clock(april(5))
  tab = open_on(present, pool)
  tab.click("Now")
  expect tab.has_text(css(".toast"), message) and face(tab) == clock
}

test "in a replay after the season, Now goes to the breakup and says nothing" {
  tab = open_on(april(12), creek_broken_at(april(5, 12)))
  tab.click("Back to the start")
  tab.click("Now")
  expect face(tab) == "Apr 5, 12:00 pm" and tab.count(css(".toast")) == 0
}

test "in a replay, the clock can be set only in the season, and stops at the breakup" {
  tab = open_pool(creek_broken_at(april(5, 12)))
  tab.click("Back to the start")
  tab.click("Set the clock")
  for (minute, message) in [
    (
      "2027-04-11T00:00",
      "That's outside the season, Apr 1 to Apr 10, 2027. You can lengthen it in Settings.",
    ),
    ("", "Choose both a day and a time."),
  ] {
    tab.type("Show the river at", minute)
    tab.click("Move the clock")
    expect tab.texts(css("dialog .alert")) == [message] and face(tab) == "Apr 1, 12:00 am"
  }

  tab.type("Show the river at", "2027-04-09T00:00")
  tab.click("Move the clock")
  expect tab.count(css("dialog")) == 0 and face(tab) == "Apr 5, 12:00 pm"
  expect tab.texts(css(".news")) == ["Bo won."]
}
