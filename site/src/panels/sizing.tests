import test_tabs { css }
import time { Date }
import ../creek { april, empty_creek }
import ../helpers { open_pool }
import ../rules/estimate { Estimate }
import ../rules/history { Breakup, estimate_from }
import ../rules/minutes { Span }
import ../rules/pool { Pool }

with test_tabs

test "the page judges by just those breakups that would each shape the estimate" {
  var pool = empty_creek()
  pool.blur = each(1, 3, 10)

  // These are on both sides of each blur's reach, before the season and after it.
  days = [(9, 1), (2, 9), (2, 10), (3, 16), (3, 17), (4, 16), (4, 15), (4, 4)]
  for i, (month, day) in days[..each(1..=days.size)] {
    pool.add_past(Breakup { date: Date { year: 2000 + i, month, day } })
  }

  even = Estimate.even(pool.season)
  counted = pool.past.count(breakup => estimate_from([breakup], pool.season, pool.blur) != even)
  tab = open_pool(pool)
  tab.click("Size by history")
  said = if counted == 0 {
    "every minute still counts the same"
  } else {
    "by {counted} past breakup"
  }

  expect tab.has_text(css(".sizing"), said)
}

test "late in a long season, history still shows the right favorite" {
  (first, last) = (Date { year: 2027, month: 3, day: 1 }, Date { year: 2027, month: 8, day: 25 })
  var pool = Pool("Creek", Span { first: minutes.at(first), last: minutes.at(last, 23, 59) })
  pool.add_guess("Bo", april(26))
  pool.add_guess("Cy", minutes.at(Date { year: 2027, month: 5, day: 20 }))
  pool.add_past(Breakup { date: Date { year: 2026, month: 4, day: 26 } })
  pool.blur = 1
  pool.report_holding(april(28, 18, 45))
  expect open_pool(pool).texts(css(".by-history")) == ["49.4%", "50.6%"]
}
