// Tabs share one saved pool, and none of them may erase what another has done.
import test_tabs { BrowserTab, css, open_tab, wait }
import time { Date }
import ./creek { april, creek_pool, pool_on }
import ./helpers {
  link_to, list_box, open_creek, past_box, rivers, set_last_day, start_pool, store_pool,
  stored_pool,
}
import ./rules/history { Breakup }
import ./rules/minutes { Span }
import ./rules/pool { Pool }
import ./state/shelf { Shelf }

with test_tabs

test "Settings that were left open don't put back the old season" {
  tab = open_creek()
  tab.click("Settings")
  other = open_tab("/")
  set_last_day(other, "2027-04-20")

  tab.type("River", "Renamed")
  tab.click("Save")
  expect other.has_text(css("hgroup"), "Apr 1 to Apr 20, 2027")
  expect tab.has_text(css("dialog .alert"), "changed in another tab")
}

test "a thaw that was left running doesn't go on in another tab's new pool" {
  tab = open_creek()
  tab.set_frame_rate(5)
  tab.type("Clock", "13000")
  tab.click("Run the thaw")
  wait(1s)
  other = open_tab("/")
  start_pool(other)

  wait(5s)
  expect other.texts(css(".clock-face")) == ["Apr 1, 12:00 am"] and other.is_enabled("Undo")
  expect tab.texts(css(".clock-face")) == ["Apr 1, 12:00 am"]
}

test "Undo doesn't erase a guess that this tab hasn't heard of" {
  tab = open_creek()
  tab.click("Remove 2020")
  var theirs = creek_pool()
  theirs.add_guess("Di", april(6))
  store_pool(tab, theirs, is_heard: false)
  tab.click("Undo")
  expect stored_pool(tab) == theirs
}

test "a link asks again if another tab has changed what it would drop" {
  tab = open_creek()
  tab.visit(link_to(pool_on("Yukon")))
  other = open_tab("/")
  start_pool(other, "Mill Race")
  tab.click("Open it")
  expect rivers(other) == ["Mill Race", "Bring back Test Creek"]
  expect tab.has_text(css("dialog"), "Test Creek will be dropped")
  tab.click("Open it")
  expect rivers(other) == ["Yukon", "Bring back Mill Race"]
}

test "a new pool doesn't drop one that this tab hasn't heard of" {
  tab = open_creek()
  theirs = Shelf(pool_on("Mill Race"), creek_pool())
  store_pool(tab, theirs, is_heard: false)
  start_pool(tab, "Yukon")
  expect tab.has_text(css("dialog .danger"), "Another tab")
  expect tab.has_text(css("dialog"), "Test Creek will be dropped")
  expect rivers(tab) == ["Mill Race", "Bring back Test Creek"]
  tab.click("Start the pool")
  expect rivers(tab) == ["Yukon", "Bring back Mill Race"]
}

// All that a tab can begin now and finish later, with the button that finishes it.
table Job          | finish: Str {
  undo             | "Undo"
  redo             | "Redo"
  rename_river     | "Save"
  rename_guess     | "Save"
  remove_guess     | "Remove"
  join             | "Add this guess"
  paste_list       | "Enter these guesses"
  add_past         | "Add to the record"
  thaw             | "Pause"
  thaw_then_change | "Remove 2020"
}

fn begin(job: Job, tab: BrowserTab) {
  match job {
    :undo => tab.type("Blur", "5")
    :redo => tab.click("Undo")
    :rename_river => {
      tab.click("Settings")
      tab.type("River", "Mine")
    }
    :rename_guess | :remove_guess => {
      tab.click("Change Bo's guess")
      tab.type("Whose guess", "Beau")
    }
    :join => {
      tab.click("Find the best open guess")
      tab.type("Your name", "Di")
    }
    :paste_list => tab.type(list_box, "Di, Apr 6, 3 pm\nCy, Apr 9, 3 pm")
    :add_past => tab.type(past_box, "2019-04-05")
    :thaw | :thaw_then_change => {
      tab.set_frame_rate(5)
      tab.click("Run the thaw")
      wait(500ms)
    }
  }
}

type Part = river | season | guess | past | clock | report | closing

const their_breakup = Breakup { date: Date { year: 2021, month: 4, day: 9 } }

// Doing this again changes nothing, unless it's been erased.
fn change_part(part: Part, edit pool: Pool) {
  match part {
    :river => pool.river = "Theirs"
    :season => pool.set_season(Span { first: april(1), last: april(12, 23, 59) })
    :guess => pool.change_guess(copy pool.guesses[1], "Bo", april(5))
    :past => pool.add_past(their_breakup)
    :clock => pool.set_clock(april(7))
    :report => if pool.report != april(4, 6) { pool.report_holding(april(4, 6)) }
    :closing => pool.set_entries_closed(true)
  }
}

test "whatever a tab has begun, finishing and undoing it keeps what another did meanwhile" {
  set_time_limit(5m)
  (job, part) = (Job.all[each(0..Job.all.size)], Part.all[each(0..Part.all.size)])
  tab = open_creek()
  tab.type("Blur", "2")
  begin(job, tab)

  var theirs = stored_pool(tab)
  change_part(part, edit theirs)
  store_pool(tab, theirs, is_heard: each(true, false))

  for button in [job.finish, "Undo", "Undo"] {
    if tab.is_visible(button) and tab.is_enabled(button) { tab.click(button) }
    if tab.is_visible("Cancel") { tab.click("Cancel") }
    var redone = stored_pool(tab)
    change_part(part, edit redone)
    expect stored_pool(tab) == redone
  }
}
