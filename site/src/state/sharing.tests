import test_tabs { BrowserTab, css, open_tab }
import ../creek { april, creek_pool, older_creek, pool_on, reported_creek }
import ../helpers {
  has_form, link_from, link_to, link_to_text, names, open_creek, open_pool, reading, remove_guess,
  shown_report, start_pool, stored_pool,
}

with test_tabs

test "a neighbor who follows the link gets the same pool at its report, and keeps it" {
  tab = open_pool(reported_creek())
  tab.click("Next floe")
  neighbor = open_tab(link_from(tab), browser: "phone")
  expect neighbor.address() == "/"
  neighbor.reload()
  expect neighbor.texts(css("h1")) == ["Test Creek"]
  expect reading(neighbor) == ["The ice has held until", "Apr 4, 6:00 am"]
  expect stored_pool(neighbor) == reported_creek() and neighbor.texts(css(".out b")) == ["Ada"]
  expect reading(tab) == ["If the ice holds until", "Apr 6, 12:01 am"]
}

test "a link opens at the breakup, or with no report at the season's start" {
  has_breakup = each(true, false)
  var pool = if has_breakup { reported_creek() } else { creek_pool() }
  if has_breakup { pool.record_breakup(april(5)) }
  pool.set_clock(april(2))
  tab = open_pool(pool)
  neighbor = open_tab(link_from(tab), browser: "phone")
  expect stored_pool(neighbor).clock == if has_breakup { april(5) } else { april(1) }
  expect stored_pool(tab) == pool
}

test "an older link opens with its clock where it was, and no report" {
  tab = open_tab(link_to_text(older_creek))
  expect reading(tab) == ["If the ice holds until", "Apr 4, 6:00 am"]
  expect shown_report(tab).is_empty() and has_form(tab)
}

test "following my own link, after moving the clock, drops neither of my pools" {
  tab = open_pool(reported_creek())
  tab.click("Next floe")
  link = link_from(tab)
  start_pool(tab, "Mill Race")
  if each(true, false) {
    tab.click("Bring back Test Creek")
    tab.visit(link)
  } else {
    tab.visit(link)
    expect not tab.has_text(css("dialog"), "dropped")
    tab.click("Open it")
  }

  expect tab.count(css("dialog")) == 0 and stored_pool(tab) == reported_creek()
  expect tab.is_visible("Bring back Mill Race")
}

test "a link asks before it replaces a saved pool" {
  tab = open_creek()
  link = link_from(tab)
  remove_guess(tab, "Bo")
  tab.visit(link)
  tab.click("Keep mine")
  expect tab.count(css(".floe")) == 2
  fresh = open_tab(link)
  fresh.click("Open it")
  expect fresh.count(css(".floe")) == 3
}

test "a link that's followed while another is asking is offered in its place" {
  tab = open_creek()
  tab.visit(link_to(pool_on("Tanana")))
  tab.visit(link_to(pool_on("Yukon")))
  expect tab.is_visible("Open the shared pool for Yukon?")
  tab.click("Open it")
  expect tab.texts(css("h1")) == ["Yukon"] and tab.address() == "/"
}

type Move = follow | accept | decline

test "in any order of links and answers, the latest link is offered until it's answered" {
  tab = open_creek()
  var kept: Text = "Test Creek", offered: Text? = none
  for turn in 0..4 {
    move = if offered is none { Move.follow } else { Move.all[each(0..Move.all.size)] }
    match move {
      :follow => {
        offered = "River {turn}"
        tab.visit(link_to(pool_on("River {turn}")))
      }
      :accept => {
        kept = offered.take() else panic("a link was offered")
        tab.click("Open it")
      }
      :decline => {
        offered = none
        tab.click("Keep mine")
      }
    }

    expect tab.texts(css("h1")) == [kept]
    if offered is some(river) {
      expect tab.is_visible("Open the shared pool for {river}?")
    } else {
      expect tab.count(css("dialog")) == 0 and tab.address() == "/"
    }
  }
}

test "a link that's cut short changes nothing" {
  tab = open_creek()
  tab.visit(link_from(tab).first_bytes(60))
  expect tab.has_text(css(".toast"), "That link is damaged")
  expect tab.count(css(".floe")) == 3
}

// A link to the creek's pool, in which someone has changed some text by hand.
fn altered_link(from: Str, to: Str) -> Text {
  link_to_text(json.encode(creek_pool()).replace(from, to))
}

test "a link that was changed by hand opens, if it keeps the rules" {
  tab = open_tab(altered_link(`"Bo"`, `"Di"`))
  expect names(tab) == ["Ada", "Di", "Cy"]
}

test "a link can't bring in a repeated name, an empty one, or two breakups in a year" {
  for i, (from, to) in [
    (`"Bo"`, `"Ada"`),
    (`"Cy"`, `" ADA"`),
    (`"Bo"`, `""`),
    (`"Bo"`, `" "`),
    (`"past":[`, `"past":[{"date":"2020-05-01"},`),
    (`"past":[`, `"past":[{"date":"2020-05-01"},{"date":"2021-05-01"},`),
  ] {
    tab = open_tab(altered_link(from, to), browser: "neighbor {i}")
    expect tab.has_text(css(".toast"), "That link is damaged")
    expect tab.texts(css("h1")) == ["Little Otter River"] and tab.stored(:local, "pool") is none
  }
}
