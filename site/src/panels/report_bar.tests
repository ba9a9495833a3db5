import test_tabs { css, open_tab }
import ../creek { april, reported_creek }
import ../helpers {
  open_creek, open_pool, report_breakup, report_holding, set_last_day, shown_report, store_pool,
  stored_pool,
}
import ../readers/minute_field
import ../rules/minutes { Span }
import ../rules/pool { Pool }

with test_tabs

test "a report moves the clock, outlasts a reload, and can be withdrawn and put back" {
  tab = open_creek()
  expect tab.is_visible("No report from the bank.") and not tab.is_visible("Withdraw the report")
  report_holding(tab, "2027-04-04T06:00")
  expect tab.texts(css(".clock-face")) == ["Apr 4, 6:00 am"]
  tab.reload()
  expect shown_report(tab) == ["Apr 4, 6:00 am"]
  tab.click("Withdraw the report")
  expect tab.is_visible("No report from the bank.") and stored_pool(tab).clock == april(4, 6)
  tab.click("Undo")
  expect stored_pool(tab) == reported_creek()
}

test "Still holding proposes the present minute if that's in the season, and else the clock's" {
  present = Clock.now().ms() / 60_000 + 9 * 60
  (first, last) = each((-100, 100), (0, 100), (-100, 0), (1, 100), (-100, -1))
  var pool = Pool("Creek", Span { first: present + first, last: present + last })
  pool.set_clock(pool.season.first + 7)
  tab = open_pool(pool, zone: "Asia/Tokyo")
  tab.click("Still holding")
  proposed = if first <= 0 <= last { present } else { pool.clock }
  expect tab.value("The ice has held until") == minute_field.text_of(proposed)
}

test "a breakup before the report is refused until the report is corrected" {
  tab = open_pool(reported_creek())
  report_breakup(tab, "2027-04-04T05:59")
  expect tab.texts(css("dialog .alert"))
    == ["That's before the report that the ice was still holding. Correct the report first."]
  expect stored_pool(tab) == reported_creek()
  tab.click("Cancel")

  report_holding(tab, "2027-04-03T00:00")
  expect tab.count(css(".gone")) == 0
  report_breakup(tab, "2027-04-03T00:00")
  expect tab.is_visible("Ada and Bo won.") and shown_report(tab) == ["Apr 3, 12:00 am"]
  expect not tab.is_visible("Still holding") and not tab.is_visible("Withdraw the report")
  tab.click("It was a false alarm")
  expect shown_report(tab) == ["Apr 3, 12:00 am"]
}

test "a replay's breakup can't be corrected to before the report" {
  tab = open_pool(reported_creek())
  report_breakup(tab, "2027-04-05T12:00")
  tab.click("Back to the start")
  report_breakup(tab, "2027-04-04T05:59")
  expect tab.has_text(css("dialog .alert"), "after calling the breakup a false alarm")
}

test "the season has to hold the report, and the report has to be in the season" {
  tab = open_creek()
  report_holding(tab, "2027-04-11T00:00")
  expect tab.texts(css("dialog .alert"))
    == ["That's outside the season, Apr 1 to Apr 10, 2027. You can lengthen it in Settings."]
  tab.click("Cancel")

  report_holding(tab, "2027-04-09T12:00")
  before = stored_pool(tab)
  set_last_day(tab, "2027-04-08")
  expect tab.texts(css("dialog .alert"))
    == ["The report would be outside those days. Correct the report first."]
  expect stored_pool(tab) == before
}

test "a report that was begun before another tab recorded the breakup is refused" {
  tab = open_pool(reported_creek())
  tab.click("Still holding")
  report_breakup(open_tab("/"), "2027-04-05T12:00")
  tab.type("The ice has held until", "2027-04-05T00:00")
  tab.click("Save the report")
  expect tab.texts(css("dialog .alert")) == ["The report can't change while a breakup is recorded."]
  expect stored_pool(tab).report == april(4, 6)
}

test "a tab that hasn't heard of the breakup can't withdraw the report" {
  tab = open_pool(reported_creek())
  var theirs = reported_creek()
  theirs.record_breakup(april(5))
  store_pool(tab, theirs, is_heard: false)
  tab.click("Withdraw the report")
  expect tab.has_text(css(".toast"), "The report can't change") and stored_pool(tab) == theirs
}
