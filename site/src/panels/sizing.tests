import test_tabs { css }
import time { Date }
import ../creek { empty_creek, open_pool }
import ../rules/estimate { Estimate }
import ../rules/history { Breakup, estimate_from }

with test_tabs

test "the page judges by just those breakups that would each shape the estimate" {
  var pool = empty_creek()
  pool.blur = each(1, 3, 10)

  // These are on both sides of each blur's reach, before the season and after it.
  days = [(9, 1), (2, 9), (2, 10), (3, 16), (3, 17), (4, 16), (4, 15), (4, 4)]
  for i, (month, day) in days[..each(1..=days.size)] {
    pool.add_past(Breakup { date: Date { year: 2000 + i, month, day } })
  }

  even = Estimate.even(pool.season)
  counted = pool.past.count(breakup => estimate_from([breakup], pool.season, pool.blur) != even)
  tab = open_pool(pool)
  tab.click("Size by history")
  said = if counted == 0 {
    "every minute still counts the same"
  } else {
    "by {counted} past breakup"
  }

  expect tab.has_text(css(".sizing"), said)
}
