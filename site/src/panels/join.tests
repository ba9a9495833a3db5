import test_tabs { BrowserTab, css, role, wait }
import ../creek { april, creek_pool, reported_creek }
import ../helpers { join, names, open_creek, open_pool, reading, remove_guess, stored_pool }
import ../river/measure { number, polygon, reaches }
import ../words

with test_tabs

fn shown_advice(tab: BrowserTab) -> Text { tab.texts(css(".advice")).join(" ") }

test "a new guess takes its minutes from its neighbors, and is kept after a reload" {
  tab = open_creek()
  join(tab, "Di", "2027-04-06T00:00")
  expect tab.value("Your name") == "" and tab.value("Your minute") == ""
  expect tab.is_focused("Your name")
  tab.reload()
  expect tab.texts(css(".by-time")) == ["20.0%", "20.0%", "20.0%", "40.0%"]
}

test "each mistake is explained, and loses nothing that was typed" {
  tab = open_creek()
  for (name, minute, message) in [
    ("Di", "", "Choose both a day and a time."),
    (" ", "2027-04-06T00:00", "Say whose guess this is."),
    ("ada", "2027-04-06T00:00", "Ada already has a guess."),
    ("Di", "2027-04-11T00:00", "That's outside the season, Apr 1 to Apr 10, 2027."),
  ] {
    join(tab, name, minute)
    expect tab.texts(css("form .alert")) == [message]
    expect tab.value("Your name") == name and tab.value("Your minute") == minute
  }

  expect tab.count(css(".floe")) == 3 and tab.is_disabled("Undo")
}

test "a minute's chance and its ice are shown before it's added" {
  tab = open_creek()
  tab.type("Your minute", "2027-04-03T00:00")
  expect tab.is_visible("Your chance would be 10.0% by time.")
  expect tab.texts(css(".prospect text")) == ["Your guess: 10.0%"]
  expect reaches(polygon(tab, ".prospect polygon"), 174.0, 274.0)
  expect number(tab, ".prospect line", "x1") == 224.0
  tab.type("Clock", "5000")
  expect shown_advice(tab)
    == "If the ice holds until Apr 4, 11:20 am, that minute couldn't win. As things stand, its "
      + "chance is 10.0% by time."
  tab.type("Your minute", "2027-04-08T00:00")
  tab.click("Back to the start")
  expect tab.is_visible("You'd share this minute with Cy. Your chance would be 25.0% by time.")
}

test "the best guess follows the estimate, and gets the chance that it promised" {
  var pool = creek_pool()
  pool.remove_guess(copy pool.guesses[2])
  tab = open_pool(pool)
  tab.click("Find the best open guess")
  expect tab.value("Your minute") == "2027-04-04T00:01"
  expect tab.is_visible("No open minute has a better chance than this one's 70.0% by time.")

  // 69.1% of the bell is after that minute, and 70% of the even part.
  tab.click("Size by history")
  expect tab.texts(css(".prospect text")) == ["Best open guess: 69.2%"]
  join(tab, "Di")
  expect tab.texts(css(".by-history"))[2] == "69.2%" and tab.count(css(".prospect")) == 0
}

test "the two estimates can have different best guesses" {
  var pool = creek_pool()
  pool.change_guess(copy pool.guesses[2], "Cy", april(6))
  tab = open_pool(pool)
  tab.click("Find the best open guess")
  expect tab.value("Your minute") == "2027-04-06T00:01"
  tab.click("Size by history")
  expect tab.value("Your minute").starts_with("2027-04-04T00:0")
}

test "with only a claimed minute left, there's no best guess" {
  var pool = creek_pool()
  pool.add_guess("Di", april(10, 23, 59))
  tab = open_pool(pool)
  tab.click("Find the best open guess")
  tab.type("Clock", "14398")
  expect tab.value("Your minute") == "2027-04-10T23:58"
  tab.type("Clock", "14399")
  expect shown_advice(tab)
    == "If the ice holds until Apr 10, 11:59 pm, every minute that's left has been claimed."
  expect tab.value("Your minute") == ""
}

test "clearing the AM of a minute leaves its other parts" {
  tab = open_creek()
  tab.type("Your minute", "2027-04-03T09:30")
  tab.press_in("Your minute", "backspace")
  expect tab.count(css(".prospect")) == 0
  tab.press("p")
  expect tab.value("Your minute") == "2027-04-03T21:30"
}

test "a newcomer's chance is out of the minutes that are left" {
  tab = open_creek()
  tab.type("Clock", "7200")
  tab.type("Your minute", "2027-04-10T00:00")
  expect shown_advice(tab)
    == "If the ice holds until Apr 6, 12:00 am, your chance would be 40.0% by time. As things "
      + "stand, its chance is 20.0% by time."
}

test "a newcomer who can only tie one minute isn't told that they can't win" {
  tab = open_creek()
  tab.type("Your minute", "2027-04-02T00:02")
  tab.type("Clock", "2881")
  expect shown_advice(tab)
    == "If the ice holds until Apr 3, 12:01 am, your chance would be <0.1% by time. As things "
      + "stand, its chance is 10.0% by time."
  tab.type("Clock", "2882")
  expect shown_advice(tab)
    == "If the ice holds until Apr 3, 12:02 am, that minute couldn't win. As things stand, its "
      + "chance is 10.0% by time."
}

test "a guess can be made from the report's minute on, and those whom it puts out stay out" {
  tab = open_pool(reported_creek())
  join(tab, "Di", "2027-04-04T05:59")
  expect tab.texts(css(".advice, form .alert"))
    == ["That minute is before the report.", forms.too_early]
  expect stored_pool(tab) == reported_creek() and tab.count(css(".prospect")) == 0

  join(tab, "Di", "2027-04-04T06:00")
  expect measure.chances(tab) == ["27.8%", "72.2%"]
  expect tab.texts(css(".out b")).sorted() == ["Ada", "Bo"]
  remove_guess(tab, "Di")
  expect tab.has_text(css("dialog .alert"), "That would bring back Bo, and")
  tab.click("Cancel")
  tab.click("Undo")
  expect stored_pool(tab) == reported_creek() and tab.texts(css(".out b")) == ["Ada"]
}

test "looking back and returning loses nothing that was typed" {
  tab = open_pool(reported_creek())
  tab.type("Your name", "Di")
  tab.type("Your minute", "2027-04-06T00:00")
  tab.click("Back to the start")
  expect tab.is_visible("Looking back")
  tab.click("Back to the report")
  expect tab.value("Your name") == "Di" and tab.value("Your minute") == "2027-04-06T00:00"
}

test "after the thaw has run, the best guess is only an if, until the form returns the clock" {
  set_time_limit(2m)
  tab = open_creek()
  tab.set_frame_rate(4)
  tab.click("Run the thaw")
  wait(35s)
  tab.reload()
  tab.click("Find the best open guess")
  expect tab.value("Your minute") == "2027-04-10T23:59"
  expect shown_advice(tab)
    == "If the ice holds until Apr 10, 11:59 pm, no open minute has a better chance than this "
      + "one's 100% by time. As things stand, its chance is 15.0% by time."
  expect tab.texts(css(".prospect text")) == ["Best open guess: 100% if the ice holds"]

  tab.click("Return the clock to the start")
  expect reading(tab) == ["The ice has held until", "Apr 1, 12:00 am"]
  expect tab.value("Your minute") == "2027-04-08T00:01"
  expect shown_advice(tab) == "No open minute has a better chance than this one's 30.0% by time."
  expect tab.texts(css(".prospect text")) == ["Best open guess: 30.0%"]
  expect not tab.is_visible("Return the clock to the start")
  expect tab.is_focused("Find the best open guess")
}

test "a minute that the clock has outrun still has its chance at the report" {
  tab = open_pool(reported_creek())
  tab.type("Clock", "14399")
  tab.type("Your minute", "2027-04-05T12:00")
  expect shown_advice(tab)
    == "If the ice holds until Apr 10, 11:59 pm, that minute couldn't win. As things stand, its "
      + "chance is 29.6% by time."
  tab.click("Return the clock to the report")
  expect stored_pool(tab) == reported_creek()
  expect shown_advice(tab) == "Your chance would be 29.6% by time."
}

// The harm to rule out: someone joins for a chance that they don't get.
test "wherever the clock is, the only chance given without an if is the one that joining gives" {
  set_time_limit(2m)
  var pool = if each(true, false) { reported_creek() } else { creek_pool() }
  known = pool.clock
  pool.set_clock(each(known, known + 1, april(7), april(10, 23, 59)))
  tab = open_pool(pool)
  (weighting, column) = each(("time", ".by-time"), ("history", ".by-history"))
  tab.click("Size by {weighting}")
  choice = each("best", "2027-04-05T12:00", "2027-04-08T00:00")
  if choice == "best" {
    tab.click("Find the best open guess")
  } else {
    tab.type("Your minute", choice)
  }

  condition = "If the ice holds until {words.minute(pool.clock)},"
  said = shown_advice(tab)
  is_supposed = pool.clock != known
  expect said.contains(condition) == is_supposed
  expect tab.has_text(css(".prospect text"), " if ") == is_supposed
  stated = said.split_text(". ").list().filter(sentence => {
    not sentence.starts_with(condition) and (sentence.has('%') or sentence.contains("win"))
  })

  join(tab, "Di")
  tab.type("Clock", "{known - april(1)}")
  row = names(tab).find("Di") else panic("Di has joined")
  expect stated.size == 1 and stated[0].contains(" {tab.texts(css(column))[row]} by {weighting}")
}

test "with no minute, or one outside the season, the form says so and the river has no label" {
  tab = open_creek()
  tab.click("Find the best open guess")
  expect tab.count(css(".prospect text")) == 1
  tab.click("Find the best open guess")
  expect tab.value("Your minute") == "" and tab.count(css(".prospect")) == 0
  expect shown_advice(tab) == "Choose a minute here, or click on the river, to see its chance."
  tab.type("Your minute", "2027-04-11T00:00")
  expect shown_advice(tab) == "That minute isn't in the season."
    and tab.count(css(".prospect")) == 0
}

test "at the report, a lack of open minutes is given with no if" {
  var pool = creek_pool()
  pool.add_guess("Di", april(10, 23, 59))
  pool.report_holding(april(10, 23, 59))
  tab = open_pool(pool)
  tab.click("Find the best open guess")
  expect shown_advice(tab) == "Every minute that's left has been claimed."
}
