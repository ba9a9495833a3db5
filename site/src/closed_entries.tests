// The organizer can close entries at any time before the breakup.
import test_tabs { css, open_tab }
import ./creek { april, creek_pool, older_creek, reported_creek }
import ./helpers {
  has_form, join, link_from, names, open_creek, open_pool, reading, report_breakup, report_holding,
  shown_report, start_pool, store_pool, stored_pool,
}

with test_tabs

test "closed entries offer no form, suggestion or trial minute, and can be undone" {
  tab = open_pool(if each(true, false) { creek_pool() } else { reported_creek() })
  tab.click("Find the best open guess")
  tab.click("Close entries")
  tab.click(css(".water"))
  expect tab.is_visible("Entries are closed") and not has_form(tab)
  expect tab.count(css(".prospect")) == 0
  tab.click("Reopen entries")
  expect has_form(tab) and tab.has_text(css(".prospect text"), "Best open guess")
  tab.click("Undo")
  expect tab.is_visible("Entries are closed")
  tab.click("Undo")
  expect has_form(tab) and not tab.is_visible("Entries are closed")
}

test "a dialog that was open when another tab closed entries can only rename" {
  tab = open_creek()
  tab.click("Change Cy's guess")
  open_tab("/").click("Close entries")
  tab.type("Their minute", "2027-04-09T00:00")
  tab.click(each("Save", "Remove"))
  expect tab.texts(css("dialog .alert")) == ["Entries are closed, so a guess can only be renamed."]
  expect stored_pool(tab).guesses == creek_pool().guesses

  tab.type("Whose guess", "Cyrus")
  tab.type("Their minute", "2027-04-08T00:00")
  tab.click("Save")
  expect names(tab) == ["Ada", "Bo", "Cyrus"]
}

test "entries stay closed in a link and after a false alarm, until they're reopened" {
  set_time_limit(2m)
  tab = open_creek()
  tab.click("Close entries")
  neighbor = open_tab(link_from(tab), browser: "phone")
  expect neighbor.is_visible("Entries are closed") and not has_form(neighbor)

  report_breakup(tab, "2027-04-05T12:00")
  expect not tab.is_visible("Reopen entries") and not tab.is_visible("Change Bo's guess")
  tab.click("It was a false alarm")
  expect tab.is_visible("Entries are closed") and not has_form(tab)
  tab.click("Reopen entries")
  join(tab, "Di", "2027-04-01T00:00")
  expect stored_pool(tab).taken() == [april(2), april(4), april(8), april(1)]
}

test "a tab that hasn't heard of the closing can't add a guess" {
  tab = open_creek()
  var theirs = creek_pool()
  theirs.set_entries_closed(true)
  store_pool(tab, theirs, is_heard: false)
  join(tab, "Di", "2027-04-06T00:00")
  expect tab.is_visible("Entries are closed") and stored_pool(tab) == theirs
}

test "an older pool has no report or closing, and a kept pool keeps both" {
  tab = open_creek()
  tab.store(:local, "pool", older_creek)
  tab.reload()
  expect reading(tab) == ["If the ice holds until", "Apr 4, 6:00 am"]
  expect shown_report(tab).is_empty() and has_form(tab)

  report_holding(tab, "2027-04-04T06:00")
  tab.click("Close entries")
  start_pool(tab, "Mill Race")
  join(tab, "Di", "2027-04-01T00:00")
  expect shown_report(tab).is_empty() and names(tab) == ["Di"]

  tab.reload()
  tab.click("Bring back Test Creek")
  expect shown_report(tab) == ["Apr 4, 6:00 am"] and tab.is_visible("Entries are closed")
}
