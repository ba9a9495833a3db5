import test_tabs { BrowserTab, css }
import ../creek { april, creek_pool, empty_creek, finished_creek }
import ../helpers { announced, open_creek, open_pool, report_breakup }

with test_tabs

fn expect_in_sight(tab: BrowserTab, width: Int) {
  card = tab.bounding_box(css(".announcement"))
  expect card.overlaps(tab.bounding_box(css(".river svg[role=img]")))
  expect 0.0 <= card.x and card.x + card.width <= F64(width)
  expect 0.0 <= card.y and card.y + card.height <= 800.0
  for part in tab.bounding_boxes(css(".announcement :is(.names, .margin, .rank)")) {
    expect card.y <= part.y and part.y + part.height <= card.y + card.height and part.height > 15.0
  }

  expect not card.overlaps(tab.bounding_box("Zoom out"))
  expect not tab.overflows_horizontally(css("html"))
}

test "the winners, their miss and third place are on the first screen" {
  width = each(1280, 390)
  tab = open_pool(finished_creek())
  tab.resize(width, 800)
  tab.reload()
  expect announced(tab) == ["Bo and Di win!", "Off by 1d 12h.", "Third: Cy off by 2d 12h"]
  expect tab.bounding_box(css(".masthead")).y == 0.0
  expect_in_sight(tab, width)
}

test "recording the breakup from far down a phone brings the announcement into sight" {
  tab = open_creek()
  tab.resize(390, 800)
  tab.scroll_by(css(".slider"), 0.0, 700.0)
  expect tab.bounding_box(css(".river")).y < -300.0
  report_breakup(tab, "2027-04-04T00:00")
  expect announced(tab)
    == ["Bo wins!", "Right to the very minute!", "Second: Ada off by 2d", "Third: Cy off by 4d"]
  expect_in_sight(tab, 390)
}

test "everyone who shares second is named, and then nobody is third" {
  var pool = creek_pool()
  pool.add_guess("Di", april(6))
  pool.record_breakup(april(4))
  expect announced(open_pool(pool))
    == ["Bo wins!", "Right to the very minute!", "Second: Ada and Di off by 2d"]
}

test "nothing is announced in a replay, after a false alarm, or if nobody guessed" {
  tab = open_pool(finished_creek())
  tab.type("Clock", "6479")
  expect announced(tab).is_empty()
  tab.click("Next floe")
  expect announced(tab).size == 3
  tab.click("It was a false alarm")
  expect announced(tab).is_empty()

  var unguessed = empty_creek()
  unguessed.record_breakup(april(5))
  expect announced(open_pool(unguessed)).is_empty()
}

test "every place stays in sight with the widest names, and a full pool tied for one of them" {
  set_time_limit(3m)
  (ahead, width) = (each(0, 1, 2), each(1280, 390))
  var pool = empty_creek()
  pool.river = "W".repeat(60)
  for n in 0..300 {
    pool.add_guess("{n}".pad_start(40, 'W'), april(5) + min(n, ahead) + 1)
  }

  pool.record_breakup(april(5))
  tab = open_pool(pool)
  tab.resize(width, 800)
  expect announced(tab).size == 2 + ahead
  expect_in_sight(tab, width)
}
