// Names that differ only in their spaces, apostrophes or zero-width characters are one person's.
import json
import test_tabs { BrowserTab, css, open_blank_tab }
import ./creek { april, creek_pool, empty_creek }
import ./helpers { join, link_to_text, names, open_pool, paste_list, stored_pool }
import ./rules/pool { Pool }
import ./state/shelf { Shelf }

with test_tabs

fn gus_creek() -> Pool {
  var pool = creek_pool()
  pool.change_guess(copy pool.guesses[0], "Old Gus", april(2))
  pool.change_guess(copy pool.guesses[1], "O'Neil", april(4))
  pool
}

const other_spellings = "Old  Gus, Apr 6, 12 am\nO’Neil, Apr 4, 12 am"

test "a list with other spellings moves the same people" {
  tab = open_pool(gus_creek())
  paste_list(tab, other_spellings)
  expect tab.is_visible("0 added, 1 moved, 1 unchanged.")
  expect names(tab) == ["O'Neil", "Old Gus", "Cy"]
  expect tab.texts(css(".by-time")) == ["40.0%", "20.0%", "40.0%"]
}

test "another spelling doesn't let someone who's out back in" {
  var pool = gus_creek()
  pool.report_holding(april(4, 6))
  tab = open_pool(pool)
  paste_list(tab, other_spellings)
  expect tab.has_text(css("form .alert"), "Old Gus is out") and stored_pool(tab) == pool
}

test "the form refuses another spelling as taken, and a zero-width name as blank" {
  (name, message) =
    each(("Old\u{a0}Gus", "Old Gus already has a guess."), ("\u{200b}", "Say whose guess this is."))

  tab = open_pool(gus_creek())
  tab.click("Find the best open guess")
  join(tab, name)
  expect tab.texts(css("form .alert")) == [message] and stored_pool(tab) == gus_creek()
}

type Source = browser | kept | link

test "a pool that was saved with namesakes still opens, with a number for the second" {
  var pool = creek_pool()
  pool.change_guess(copy pool.guesses[0], "Old Gus", april(2))
  pool.add_guess("Namesake", april(6))
  source = Source.all[each(0..Source.all.size)]
  encoded = if source == :kept {
    json.encode(Shelf(empty_creek(), pool))
  } else {
    json.encode(pool)
  }

  saved = encoded.replace("Namesake", "Old  Gus")

  tab = open_blank_tab()
  if source != :link { tab.store(:local, "pool", saved) }
  tab.visit(if source == :link { link_to_text(saved) } else { "/" })
  if source == :kept { tab.click("Bring back Test Creek") }
  tab.reload()
  expect names(tab) == ["Old Gus", "Bo", "Old Gus (2)", "Cy"]
  expect tab.texts(css(".by-time")) == ["20.0%", "20.0%", "20.0%", "40.0%"]
}
