import test_tabs { BrowserTab, css, open_tab }
import time { Date }
import ./creek { april, creek_pool, empty_creek }
import ./helpers { link_to, open_pool, store_pool, stored_pool }
import ./state/example
import ./state/shelf { Shelf }

with test_tabs

fn creek_with(guesses: Int) -> Pool {
  var pool = empty_creek()
  for n in 0..guesses { pool.add_guess("Person {n}", april(2) + n) }
  pool
}

test "a warning tells three copies of my pool apart" {
  tab = open_pool(creek_with(20))
  tab.visit(link_to(creek_with(5)))
  tab.click("Open it")
  tab.visit(link_to(creek_with(10)))
  expect tab.texts(css("dialog p")) == [
    "This opens Test Creek, with 10 guesses. It replaces the current pool for Test Creek, with 5 "
      + "guesses, which is kept so that you can bring it back. Only one replaced pool is kept, so "
      + "the one kept earlier for Test Creek will be dropped, with 20 guesses. Its season is Apr 1 "
      + "to Apr 10, 2027.",
  ]

  tab.click("Keep mine")
  tab.click("Bring back Test Creek")
  expect stored_pool(tab) == creek_with(20)
}

// Each number of guesses that the open dialog gives, in order.
fn counts_in_dialog(tab: BrowserTab) -> List<Int> {
  text = tab.texts(css("dialog p")).join(" ")
  words = text.words().list()
  List
    .filled_by(words.size - 1, i => if words[i + 1].starts_with("guess") {
      words[i].to_int()
    } else {
      none
    })
    .filter_map(count => count)
}

test "a dialog counts the guesses of each pool that it opens, replaces or drops" {
  made_up = example.pool_for(Date { year: 2027, month: 1, day: 1 })
  var joined = copy made_up
  joined.add_guess("Di", april(20))
  current = [creek_with(0), creek_with(1), joined, made_up][each(0..4)]
  kept = if each(true, false) { some(creek_with(4)) } else { none }
  tab = open_tab("/")
  store_pool(tab, Shelf(current, kept))

  var counts: List<Int> = [current.guesses.size]
  if each(true, false) {
    tab.visit(link_to(creek_with(2)))
    counts.insert(0, 2)
  } else {
    tab.click(if current.river == made_up.river { "Start your own" } else { "New pool" })
  }

  drops_one = kept is not none and current != made_up
  if drops_one { counts.push(4) }
  expect counts_in_dialog(tab) == counts
  expect tab.has_text(css("dialog"), "kept earlier") == drops_one
}

test "New pool says what becomes of the current pool, and warns of the one that's dropped" {
  tab = open_tab("/")
  tab.click("Start your own")
  expect tab.texts(css("dialog p"))
    == ["This replaces the made-up example, with 9 guesses, which isn't kept."]

  store_pool(tab, Shelf(creek_pool(), creek_with(1)))
  expect tab.texts(css("dialog .muted")) == [
    "This replaces the current pool for Test Creek, with 3 guesses, which is kept so that you can "
      + "bring it back.",
  ]
  expect tab.texts(css("dialog .warning")) == [
    "Only one replaced pool is kept, so the one kept earlier for Test Creek will be dropped, with "
      + "1 guess. Its season is Apr 1 to Apr 10, 2027.",
  ]
}
