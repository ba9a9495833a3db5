// A pool for page tests, which is small enough to work out by hand.
//
// The season is the ten days from April 1. Ada, Bo and Cy guess the midnights that begin April 2, 4
// and 8, so they own 2, 3 and 5 days. The one past breakup is at noon on April 4, in the middle of
// Bo's days, with a blur of one day.
import codec
import json
import test_tabs { BrowserTab, css, open_blank_tab }
import time { Date }
import ./rules/history { Breakup }
import ./rules/minutes { Minute, Span }
import ./rules/pool { Pool }

pub fn april(day: time.Day, hour: time.Hour = 0, minute: time.MinuteOrSecond = 0) -> Minute {
  minutes.at(Date { year: 2027, month: 4, day }, hour, minute)
}

pub fn empty_creek() -> Pool {
  Pool("Test Creek", Span { first: april(1), last: april(10, 23, 59) })
}

pub fn creek_pool() -> Pool {
  var pool = empty_creek()
  pool.add_guess("Ada", april(2))
  pool.add_guess("Bo", april(4))
  pool.add_guess("Cy", april(8))
  pool.add_past(Breakup { date: Date { year: 2020, month: 4, day: 4 } })
  pool.blur = 1
  pool
}

// The ice has held until 6 am on April 4, so Ada is out.
pub fn reported_creek() -> Pool {
  var pool = creek_pool()
  pool.report_holding(april(4, 6))
  pool
}

pub fn creek_broken_at(breakup: Minute) -> Pool {
  var pool = creek_pool()
  pool.record_breakup(breakup)
  pool
}

// Di also guessed April 7, and the ice went out halfway between Bo and her.
pub fn finished_creek() -> Pool {
  var pool = creek_pool()
  pool.add_guess("Di", april(7))
  pool.record_breakup(april(5, 12))
  pool
}

// The creek as it was saved before there were reports, with its clock at 6 am on April 4.
pub const older_creek = `{"river":"Test Creek","blur":1,`
  + `"season":{"first":30108960,"last":30123359},`
  + `"guesses":[{"id":0,"name":"Ada","minute":30110400},{"id":1,"name":"Bo","minute":30113280},`
  + `{"id":2,"name":"Cy","minute":30119040}],"past":[{"date":"2020-04-04"}],"clock":30113640}`

// In a window this wide, a day is 100 pixels long, and the season begins 24 from the left.
pub fn open_pool(pool: Pool, zone: Str = "UTC") -> BrowserTab {
  tab = open_blank_tab()
  tab.set_time_zone(zone)
  tab.resize(1048, 900)
  tab.store(:local, "pool", json.encode(pool))
  tab.visit("/")
  tab
}

pub fn open_creek() -> BrowserTab { open_pool(creek_pool()) }

pub fn stored_pool(tab: BrowserTab) -> Pool {
  json.decode<Pool>(tab.stored(:local, "pool") else panic("no pool is saved"))
}

pub fn link_to(pool: Pool) -> Text { "/#pool={codec.base64_url(json.encode(pool))}" }

pub fn report_holding(tab: BrowserTab, minute: Str) {
  tab.click("Still holding")
  tab.type("The ice has held until", minute)
  tab.click("Save the report")
}

pub fn report_breakup(tab: BrowserTab, minute: Str) {
  tab.click("It broke!")
  tab.type("When it went", minute)
  tab.click("Name the winner")
}

// The report's minute as the page shows it, or nothing if there's none.
pub fn shown_report(tab: BrowserTab) -> List<Text> { tab.texts(css(".report b")) }

// The clock's heading and its minute.
pub fn reading(tab: BrowserTab) -> List<Text> { tab.texts(css(".reading p")) }

// The lines of the announcement over the river.
pub fn announced(tab: BrowserTab) -> List<Text> { tab.texts(css(".announcement :is(h2, p)")) }

// The heading and the miss on the result's card.
pub fn shown_result(tab: BrowserTab) -> List<Text> { tab.texts(css(".result :is(h2, p)")) }

pub fn has_form(tab: BrowserTab) -> Bool { tab.count(css("form[aria-label='Make a guess']")) == 1 }

pub fn join(tab: BrowserTab, name: Str, minute: Str) {
  tab.type("Your name", name)
  tab.type("Your minute", minute)
  tab.click("Add this guess")
}

pub const list_box = "Guesses, one on each line"

pub fn paste_list(tab: BrowserTab, text: Str) {
  tab.type(list_box, text)
  tab.click("Enter these guesses")
}

pub fn link_from(tab: BrowserTab) -> Text {
  tab.click("Share")
  link = tab.copied() else panic("nothing was copied")
  "/#{link.cut('#').1 else panic("the link has no pool")}"
}
