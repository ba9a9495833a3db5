import test_tabs { BrowserTab, css }
import ../creek { april, creek_broken_at, creek_pool }
import ../helpers {
  add_past, join, link_to, open_creek, open_pool, remove_guess, report_breakup, report_holding,
  set_last_day, start_pool, stored_pool,
}

with test_tabs

test "undoing a new pool brings back the old one's clock" {
  tab = open_creek()
  tab.type("Clock", "5040")
  start_pool(tab)
  tab.type("Clock", "60")
  tab.click("Undo")
  expect tab.texts(css(".clock-face")) == ["Apr 4, 12:00 pm"]
  tab.click("Redo")
  expect tab.texts(css(".clock-face")) == ["Apr 1, 1:00 am"]
}

test "undoing a link doesn't leave its clock behind" {
  var shared = creek_pool()
  shared.set_clock(april(9))
  tab = open_creek()
  tab.visit(link_to(shared))
  tab.click("Open it")
  expect tab.count(css(".gone")) == 2
  tab.click("Undo")
  expect tab.count(css(".gone")) == 0 and stored_pool(tab) == creek_pool()
}

// Each notch of the slider is a change of its own.
test "Undo brings back a replaced pool, even after 120 more changes" {
  set_time_limit(2m)
  tab = open_creek()
  start_pool(tab)
  for i in 0..120 { tab.type("Blur", "{2 + i % 2}") }
  while tab.is_enabled("Undo") { tab.click("Undo") }
  expect stored_pool(tab) == creek_pool()
}

test "changes that couldn't be saved are kept, and are saved once there's room" {
  tab = open_creek()
  tab.set_storage_full(true)
  for change in [Change.remove_guess, :add_past, :blur] { make(change, tab) }
  tab.click("Undo")
  expect tab.has_text(css("body"), "couldn't be saved") and stored_pool(tab) == creek_pool()
  tab.set_storage_full(false)
  tab.click("Next floe")
  kept = stored_pool(tab)
  expect (kept.guesses.size, kept.past.size, kept.blur) == (2, 2, 1)
}

// Every kind of change that can be undone.
type Change =
  | join
  | rename_guess
  | remove_guess
  | add_past
  | remove_past
  | blur
  | shorten_season
  | report
  | close_entries
  | record_breakup
  | new_pool
  | open_link

fn make(change: Change, tab: BrowserTab) {
  match change {
    :join => join(tab, "Di", "2027-04-06T00:00")
    :rename_guess => {
      tab.click("Change Bo's guess")
      tab.type("Whose guess", "Beau")
      tab.click("Save")
    }
    :remove_guess => remove_guess(tab, "Bo")
    :add_past => add_past(tab, "2021-04-05")
    :remove_past => tab.click("Remove 2020")
    :blur => tab.type("Blur", "5")
    :shorten_season => set_last_day(tab, "2027-04-08")
    :report => report_holding(tab, "2027-04-04T06:00")
    :close_entries => tab.click("Close entries")
    :record_breakup => report_breakup(tab, "2027-04-05T00:00")
    :new_pool => start_pool(tab)
    :open_link => {
      var shared = creek_pool()
      shared.set_clock(april(7))
      tab.visit(link_to(shared))
      tab.click("Open it")
    }
  }
}

test "Undo and Redo reopen guessing before they change a guess" {
  finished = creek_broken_at(april(9))
  tab = open_pool(finished)
  tab.click("It was a false alarm")
  for change in [Change.remove_guess, :record_breakup] { make(change, tab) }
  for (button, guesses, breakup) in [
    ("Undo", 2, none),
    ("Undo", 3, none),
    ("Undo", 3, some(april(9))),
    ("Redo", 3, none),
    ("Redo", 2, none),
    ("Redo", 2, some(april(5))),
  ] {
    tab.click(button)
    expect stored_pool(tab).guesses.size == guesses and stored_pool(tab).went_out == breakup
  }
}

test "Undo and Redo give back the whole pool from before and after any change" {
  set_time_limit(3m)
  (change, clock_day) = (Change.all[each(0..Change.all.size)], each(1, 5, 10))
  var before = creek_pool()
  before.set_clock(april(clock_day))
  tab = open_pool(before)
  make(change, tab)
  after = stored_pool(tab)
  expect after != before
  tab.click("Undo")
  expect stored_pool(tab) == before
  tab.click("Redo")
  expect stored_pool(tab) == after
}
