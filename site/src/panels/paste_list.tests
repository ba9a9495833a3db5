import test_tabs { BrowserTab, css }
import time { Date }
import ../creek { april, creek_pool, empty_creek, reported_creek }
import ../helpers {
  has_form, list_box, names, open_creek, open_pool, paste_list, report_breakup, store_pool,
  stored_pool,
}
import ../rules/minutes { Span, per_day }
import ../rules/pool { Pool }

with test_tabs

fn said(tab: BrowserTab) -> List<Text> { tab.texts(css("form[aria-label='Paste a list'] .alert")) }

test "a list adds its guesses, changes nothing the second time, and is undone at once" {
  tab = open_creek()
  text = "Di, Apr 6, 12:00 am\n\nEd\t2027-04-09 00:00:00"
  paste_list(tab, text)
  expect said(tab) == ["2 added, 0 moved, 0 unchanged."]
  expect tab.value(list_box) == "" and tab.is_focused(list_box)
  expect names(tab) == ["Ada", "Bo", "Di", "Cy", "Ed"]
  expect tab.texts(css(".by-time")) == ["20.0%", "20.0%", "20.0%", "15.0%", "25.0%"]

  paste_list(tab, text)
  expect said(tab) == ["0 added, 0 moved, 2 unchanged."]
  tab.click("Undo")
  expect stored_pool(tab) == creek_pool() and tab.is_disabled("Undo") and said(tab).is_empty()
}

test "a known name moves its guess and keeps its spelling and color, in either order" {
  tab = open_creek()
  bo_flag = css(".floe[data-owner='1'] .flag rect")
  color = tab.attribute(bo_flag, "fill") else panic("Bo has no flag")
  lines: List<Text> = ["bo, April 5, 2027, 3 pm", "Cy, Apr 8, 12:00 am", "Di, 8 Apr 0:00"]
  paste_list(tab, (if each(true, false) { lines } else { lines.reversed() }).join("\n"))
  expect said(tab) == ["1 added, 1 moved, 1 unchanged."]
  expect names(tab) == ["Ada", "Bo", "Cy", "Di"]
  expect tab.texts(css(".by-time")) == ["28.1%", "30.0%", "20.9%", "20.9%"]
  expect tab.texts(css(".floe[data-owner='1'] .flag text")) == ["Bo"]
  expect tab.attribute(bo_flag, "fill") == color
}

test "one bad line refuses the list, is quoted with its reason, and loses nothing" {
  tab = open_creek()
  (gap, number) = each(("\n", 2), ("\n\n", 3))
  for (line, reason) in [
    ("Ed, Apr 11, 9:00 am", "That's outside the season, Apr 1 to Apr 10, 2027."),
    ("Ed, Apr 9", "A guess needs a time too, like 3:20 pm."),
    ("Ed, 4/9/2027 9:00", "That isn't a name, a date and a time, like “Di, April 6, 3:20 pm”."),
    ("Ed, Apr 9, 9:00:30", "A guess is a whole minute, so its seconds can only be 00."),
    (", Apr 9, 9:00 am", "Say whose guess this is."),
    ("DI, Apr 7, 1:00 pm", "DI is listed twice."),
    ("{"E".repeat(41)}, Apr 9, 9:00 am", "A name can have at most 40 characters."),
  ] {
    text = "Di, Apr 6, 12:00 am{gap}{line}"
    paste_list(tab, text)
    expect said(tab) == ["Nothing was entered, because of line {number}, “{line}”. {reason}"]
    expect tab.value(list_box) == text and stored_pool(tab) == creek_pool()
  }

  expect tab.is_disabled("Undo")
  tab.type(list_box, "Di")
  expect said(tab).is_empty()
}

test "a missing year is the one that puts the day in a season that spans New Year" {
  new_year = minutes.at(Date { year: 2028, month: 1, day: 1 })
  first = minutes.at(Date { year: 2027, month: 12, day: 20 })
  last = minutes.at(Date { year: 2028, month: 1, day: 10 }, 23, 59)
  tab = open_pool(Pool("Creek", Span { first, last }))
  paste_list(tab, "Ada, Dec 31, 11 pm\nSmith, Jo\tJan 1\t1:00 am")
  expect names(tab) == ["Ada", "Smith, Jo"]
  expect stored_pool(tab).taken() == [new_year - 60, new_year + 60]
  expect tab.has_text(css("tbody"), "Dec 20, 12:00 am to Jan 1, 12:00 am")
  expect tab.has_text(css("tbody"), "Jan 1, 12:00 am to Jan 10, 11:59 pm")
  expect tab.texts(css(".by-time")) == ["54.5%", "45.5%"]
}

test "only new names count toward the 300 guesses" {
  set_time_limit(2m)
  var pool = empty_creek()
  for n in 0..299 { pool.add_guess("Person {n}", april(1) + n) }
  tab = open_pool(pool)
  paste_list(tab, "Di, Apr 6, 1 am\nEd, Apr 7, 1 am")
  expect said(tab) == ["Nothing was entered. A pool can have at most 300 guesses."]
  expect stored_pool(tab) == pool
  paste_list(tab, "Di, Apr 6, 1 am\nperson 0, Apr 7, 1 am\nPerson 298, Apr 8, 1 am")
  expect said(tab) == ["1 added, 2 moved, 0 unchanged."] and stored_pool(tab).guesses.size == 300
}

test "after a report, the whole list can be pasted again, but can't bring anyone back" {
  tab = open_pool(reported_creek())
  for (text, message) in [
    ("Cy, Apr 9, 0:00\nAda, Apr 7, 0:00", "line 2, “Ada, Apr 7, 0:00”. Ada is out, so"),
    ("Di, Apr 4, 5:59", "line 1, “Di, Apr 4, 5:59”. The ice has already held past that."),
    ("Cy, Apr 9, 0:00\nBo, Apr 10, 0:00", "line 2, “Bo, Apr 10, 0:00”. That would bring back Ada,"),
  ] {
    paste_list(tab, text)
    expect said(tab)[0].contains(message) and stored_pool(tab) == reported_creek()
  }

  lines: List<Text> = ["Ada, Apr 2, 0:00", "Bo, Apr 10, 0:00", "Di, Apr 4, 6:00"]
  paste_list(tab, (if each(true, false) { lines } else { lines.reversed() }).join("\n"))
  expect said(tab) == ["1 added, 1 moved, 1 unchanged."] and tab.texts(css(".out b")) == ["Ada"]
  expect stored_pool(tab).taken() == [april(2), april(10), april(8), april(4, 6)]
}

test "the box comes and goes with the form for a guess, and keeps its text" {
  tab = open_pool(reported_creek())
  tab.type(list_box, "Di, Apr 6, 3 pm")
  for (away, back) in [
    ("Back to the start", "Back to the report"),
    ("Close entries", "Reopen entries"),
    ("It broke!", "It was a false alarm"),
  ] {
    if away == "It broke!" { report_breakup(tab, "2027-04-05T12:00") } else { tab.click(away) }

    expect not tab.is_visible("Paste a list") and not has_form(tab)
    tab.click(back)
    expect tab.is_visible("Paste a list") and tab.value(list_box) == "Di, Apr 6, 3 pm"
  }
}

test "a list is read and counted against what another tab has saved, even unheard" {
  tab = open_creek()
  var theirs =
    Pool("Next Creek", Span { first: april(1) + 366 * per_day, last: april(10) + 366 * per_day })
  theirs.add_guess("Di", theirs.season.first)
  store_pool(tab, theirs, is_heard: false)
  paste_list(tab, "Di, Apr 10, 0:00\nAda, Apr 1, 0:00")
  expect said(tab) == ["1 added, 1 moved, 0 unchanged."]
  expect stored_pool(tab).taken() == [theirs.season.last, theirs.season.first]
}

test "a tab that hasn't heard of the closing enters no list, and keeps it for the reopening" {
  tab = open_creek()
  var theirs = creek_pool()
  theirs.set_entries_closed(true)
  store_pool(tab, theirs, is_heard: false)
  paste_list(tab, "Di, Apr 6, 3 pm")
  expect tab.is_visible("Entries are closed") and stored_pool(tab) == theirs
  tab.click("Reopen entries")
  expect tab.value(list_box) == "Di, Apr 6, 3 pm"
}

test "a refused list of long lines fits a phone" {
  tab = open_creek()
  tab.resize(360, 740)
  tab.paste(list_box, "{"W".repeat(80)}, Apr 6, 3 pm\n".repeat(40))
  tab.click("Enter these guesses")
  expect said(tab).size == 1 and not tab.overflows_horizontally(css("html"))
  expect tab.bounding_box(list_box).height < 300.0
}
