import test_tabs { BrowserTab, css, open_tab }
import ../creek { creek_pool, reported_creek }
import ../helpers {
  has_form, join, names, open_creek, open_pool, remove_guess, report_breakup, report_holding,
  stored_pool,
}

with test_tabs

test "a guess can be corrected, and a canceled correction is forgotten" {
  tab = open_creek()
  tab.click("Change Bo's guess")
  tab.type("Whose guess", "Oops")
  tab.click("Cancel")
  tab.click("Change Bo's guess")
  expect tab.value("Whose guess") == "Bo"
  tab.type("Their minute", "2027-04-10T00:00")
  tab.click("Save")
  expect names(tab) == ["Ada", "Cy", "Bo"]
  expect tab.texts(css(".by-time")) == ["40.0%", "40.0%", "20.0%"]
}

test "a removal can be undone and redone, without moving the clock" {
  tab = open_creek()
  remove_guess(tab, "Bo")
  tab.type("Clock", "60")
  tab.click("Undo")
  expect names(tab) == ["Ada", "Bo", "Cy"]
  expect tab.texts(css(".clock-face")) == ["Apr 1, 1:00 am"]
  tab.click("Redo")
  expect names(tab) == ["Ada", "Cy"]
}

test "neither Undo nor an open dialog can erase what another tab has done" {
  tab = open_creek()
  remove_guess(tab, "Cy")
  tab.click("Change Bo's guess")

  // Di is given the id that Bo had.
  other = open_tab("/")
  remove_guess(other, "Bo")
  join(other, "Di", "2027-04-06T00:00")

  tab.click("Save")
  expect tab.is_visible("This guess has been changed in another tab.")
  tab.click("Remove")
  expect names(tab) == ["Ada", "Di"] and tab.is_disabled("Undo")
}

test "Remove says so if another tab has changed the guess" {
  tab = open_creek()
  tab.click("Change Bo's guess")
  other = open_tab("/")
  other.click("Change Bo's guess")
  other.type("Whose guess", "Beau")
  other.click("Save")

  tab.click("Remove")
  expect tab.is_visible("This guess has been changed in another tab.")
  expect names(other) == ["Ada", "Beau", "Cy"]
}

test "a dialog that was open when another tab recorded the breakup changes nothing" {
  tab = open_creek()
  tab.click("Change Bo's guess")
  tab.type("Whose guess", "Beau")
  other = open_tab("/")
  report_breakup(other, "2027-04-05T12:00")

  tab.click(each("Save", "Remove"))
  expect stored_pool(tab).guesses == creek_pool().guesses
  expect tab.texts(css("dialog .alert")) == ["Guessing is closed, because the ice has gone out."]
}

fn move_to(tab: BrowserTab, minute: Str) {
  tab.type("Their minute", minute)
  tab.click("Save")
}

test "someone who's out can only be renamed, even while the clock shows them afloat" {
  tab = open_pool(reported_creek())
  tab.click("Back to the start")
  tab.click("Change Ada's guess")
  if each(true, false) { move_to(tab, "2027-04-09T00:00") } else { tab.click("Remove") }
  expect tab.texts(css("dialog .alert"))
    == ["Ada is out, so this guess can be renamed, but not moved or removed."]
  expect stored_pool(tab).guesses == creek_pool().guesses

  tab.type("Whose guess", "Adah")
  move_to(tab, "2027-04-02T00:00")
  tab.click("Back to the report")
  expect tab.texts(css(".out b")) == ["Adah"] and has_form(tab)
}

test "a neighbor can't be moved or removed so that someone who's out comes back" {
  tab = open_pool(reported_creek())
  tab.click("Change Bo's guess")
  if each(true, false) { move_to(tab, "2027-04-06T12:00") } else { tab.click("Remove") }
  expect tab.texts(css("dialog .alert"))
    == ["That would bring back Ada, and whoever is out stays out."]
  expect stored_pool(tab) == reported_creek()

  move_to(tab, "2027-04-06T11:59")
  expect tab.count(css("dialog")) == 0 and tab.texts(css(".out b")) == ["Ada"]
  tab.click("Withdraw the report")
  remove_guess(tab, "Bo")
  expect names(tab) == ["Ada", "Cy"]
}

test "a dialog that was open when another tab reported goes by that report" {
  tab = open_creek()
  tab.click("Change Cy's guess")
  report_holding(open_tab("/"), "2027-04-04T06:00")
  move_to(tab, "2027-04-04T05:59")
  expect tab.texts(css("dialog .alert")) == [forms.too_early]
  expect stored_pool(tab) == reported_creek()
}

test "a guess can take another spelling of its own name, but not of someone else's" {
  tab = open_creek()
  tab.click("Change Cy's guess")
  tab.type("Whose guess", "O'Neil")
  tab.click("Save")

  tab.click("Change Bo's guess")
  tab.type("Whose guess", "o’neil")
  tab.click("Save")
  expect tab.texts(css("dialog .alert")) == ["O'Neil already has a guess."]
  tab.type("Whose guess", "BO")
  move_to(tab, "")
  expect tab.texts(css("dialog .alert")) == ["Choose both a day and a time."]
  move_to(tab, "2027-04-04T00:00")
  expect names(tab) == ["Ada", "BO", "O'Neil"]
  expect tab.texts(css(".by-time")) == ["20.0%", "30.0%", "50.0%"]
}

test "both fields for a name stop at 40 characters" {
  tab = open_creek()
  expect tab.attribute("Your name", "maxlength") == "40"
  tab.click("Change Bo's guess")
  expect tab.attribute("Whose guess", "maxlength") == "40"
}
