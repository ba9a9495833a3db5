// What page tests do in a tab, and what they read back from it.
import codec
import json { Json }
import test_tabs { BrowserTab, css, open_blank_tab }
import ./creek { creek_pool }
import ./rules/pool { Pool }

// In a window this wide, a day of the creek is 100 pixels long, and its season begins 24 from the
// left.
pub fn open_pool(pool: Pool, zone: Str = "UTC") -> BrowserTab {
  tab = open_blank_tab()
  tab.set_time_zone(zone)
  tab.resize(1048, 900)
  store_pool(tab, pool)
  tab.visit("/")
  tab
}

pub fn open_creek() -> BrowserTab { open_pool(creek_pool()) }

// Saves a Pool or a Shelf, as another tab would.
pub fn store_pool<T: Json>(tab: BrowserTab, value: T, is_heard: Bool = true) {
  tab.store(:local, "pool", json.encode(value), is_heard: is_heard)
}

pub fn stored_pool(tab: BrowserTab) -> Pool {
  json.decode<Pool>(tab.stored(:local, "pool") else panic("no pool is saved"))
}

pub fn link_to_text(saved: Str) -> Text { "/#pool={codec.base64_url(saved)}" }

pub fn link_to(pool: Pool) -> Text { link_to_text(json.encode(pool)) }

pub fn link_from(tab: BrowserTab) -> Text {
  tab.click("Share")
  link = tab.copied() else panic("nothing was copied")
  "/#{link.cut('#').1 else panic("the link has no pool")}"
}

// With no river given, the new pool has the one that the dialog proposes.
pub fn start_pool(tab: BrowserTab, river: Str? = none, button: Str = "New pool") {
  tab.click(button)
  if river is some(name) { tab.type("River", name) }
  tab.click("Start the pool")
}

pub fn start_your_own(tab: BrowserTab, river: Str) {
  start_pool(tab, river, button: "Start your own")
}

pub fn set_last_day(tab: BrowserTab, day: Str) {
  tab.click("Settings")
  tab.type("Last day", day)
  tab.click("Save")
}

// With no minute given, the guess is at the one that the form already has.
pub fn join(tab: BrowserTab, name: Str, minute: Str? = none) {
  tab.type("Your name", name)
  if minute is some(text) { tab.type("Your minute", text) }
  tab.click("Add this guess")
}

pub fn remove_guess(tab: BrowserTab, name: Str) {
  tab.click("Change {name}'s guess")
  tab.click("Remove")
}

pub const list_box = "Guesses, one on each line"

pub fn paste_list(tab: BrowserTab, text: Str) {
  tab.type(list_box, text)
  tab.click("Enter these guesses")
}

pub const past_box = "Dates, one on each line"

pub fn add_past(tab: BrowserTab, text: Str) {
  tab.type(past_box, text)
  tab.click("Add to the record")
}

pub fn report_holding(tab: BrowserTab, minute: Str) {
  tab.click("Still holding")
  tab.type("The ice has held until", minute)
  tab.click("Save the report")
}

pub fn report_breakup(tab: BrowserTab, minute: Str) {
  tab.click("It broke!")
  tab.type("When it went", minute)
  tab.click("Name the winner")
}

// The names in the standings, from the top.
pub fn names(tab: BrowserTab) -> List<Text> { tab.texts(css("td .name b")) }

// The current pool's river, and then the button for the kept one, if there is one.
pub fn rivers(tab: BrowserTab) -> List<Text> { tab.texts(css("h1, .bring-back")) }

// The report's minute as the page shows it, or nothing if there's none.
pub fn shown_report(tab: BrowserTab) -> List<Text> { tab.texts(css(".report b")) }

// The clock's heading and its minute.
pub fn reading(tab: BrowserTab) -> List<Text> { tab.texts(css(".reading p")) }

// The lines of the announcement over the river.
pub fn announced(tab: BrowserTab) -> List<Text> { tab.texts(css(".announcement :is(h2, p)")) }

// The heading and the miss on the result's card.
pub fn shown_result(tab: BrowserTab) -> List<Text> { tab.texts(css(".result :is(h2, p)")) }

pub fn has_form(tab: BrowserTab) -> Bool { tab.count(css("form[aria-label='Make a guess']")) == 1 }
