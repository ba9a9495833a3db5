import test_tabs { becomes_true, css, wait }
import time { Date }
import ../creek { april, creek_pool, empty_creek }
import ../helpers { open_creek, open_pool, report_breakup }
import ../rules/estimate { Estimate }
import ../rules/history { Breakup }
import ../rules/minutes { Span, per_day }
import ../rules/pool { Pool }
import ../rules/standings { standings }
import ./measure { area, chances, floe_points, number, reaches, share_of_river }

with test_tabs

test "each floe covers its owner's minutes, and is sized by their share of the time" {
  tab = open_creek()
  (ada, bo, cy) = (floe_points(tab, 0), floe_points(tab, 1), floe_points(tab, 2))
  expect reaches(ada, 24.0, 224.0) and reaches(bo, 224.0, 524.0) and reaches(cy, 524.0, 1024.0)
  expect (area(cy) / area(ada) - 2.5).abs() < 0.15
  expect chances(tab) == ["20.0%", "30.0%", "50.0%"]
}

test "the dates are under the minutes that begin them" {
  tab = open_creek()
  expect tab.texts(css(".axis text"))[3] == "Apr 4"
  expect number(tab, ".axis text:nth-of-type(4)", "x") == 324.0
}

test "two people with the same minute split a floe lengthwise" {
  var pool = creek_pool()
  pool.add_guess("Di", april(8))
  tab = open_pool(pool)
  expect chances(tab) == ["20.0%", "30.0%", "25.0%", "25.0%"]
  expect floe_points(tab, 2).all(point => point.y < layout.midstream)
  expect floe_points(tab, 3).all(point => point.y > layout.midstream)
}

test "each flag has its owner's name, and stands at their minute" {
  tab = open_creek()
  expect tab.texts(css(".floe[data-owner='1'] .flag text")) == ["Bo"]
  expect number(tab, ".floe[data-owner='1'] .flag line", "x1") == 324.0
}

test "at the finish, the flags that have gone leave their room to the winner's" {
  var pool = empty_creek()
  for i, name in ["Ada", "Bo", "Cy", "Di", "Ed", "Flo", "Gus", "Hal", "Ida", "Jo"] {
    pool.add_guess(name, april(5, 1) + 60 * i)
  }

  tab = open_pool(pool)
  tab.resize(1280, 800)
  (cy, jo) = (".floe[data-owner='2'] .flag", ".floe[data-owner='9'] .flag")
  expect tab.texts(css("{cy} text")) == [""]
  height_of_jo = number(tab, "{jo} rect", "y")

  report_breakup(tab, "2027-04-05T03:00")
  expect tab.texts(css(".floe:not(.gone) .flag text")) == ["Cy"]
  news = tab.bounding_box(css("#announcement"))
  expect tab.bounding_box(css("{cy} text")).y > news.y + news.height

  // A flag drifts off as it stood.
  expect number(tab, "{jo} rect", "y") == height_of_jo
}

// Bo's days reach 1.5 blurs to each side of the past breakup, which is 86.66% of its bell. So Bo
// has 98% of that, and 30% of the 2% that's spread evenly. Cy has 7.549%. Bo's chance nearly
// triples, but his floe fills the channel once it has doubled.
test "history swells the likely floe and shrinks the others, in step with their chances" {
  tab = open_creek()
  (bo_before, cy_before) = (area(floe_points(tab, 1)), area(floe_points(tab, 2)))
  tab.click("Size by history")
  wait(2s)
  expect chances(tab) == ["6.9%", "85.5%", "7.5%"]
  expect (area(floe_points(tab, 1)) / bo_before - 2.0).abs() < 0.2
  expect (area(floe_points(tab, 2)) / cy_before - 7.5 / 50.0).abs() < 0.05
  expect reaches(floe_points(tab, 1), 224.0, 524.0)
}

test "in a long season too, a floe swells when history raises its chance" {
  var pool = Pool("Creek", Span { first: april(1), last: april(1) + 92 * per_day - 1 })
  for (name, day) in [("Ada", 6), ("Bo", 9), ("Cy", 13)] { pool.add_guess(name, april(day)) }
  pool.add_past(Breakup { date: Date { year: 2020, month: 4, day: 14 } })
  tab = open_pool(pool)
  before = area(floe_points(tab, 1))
  tab.click("Size by history")
  wait(2s)
  expect (tab.texts(css(".by-time"))[1], tab.texts(css(".by-history"))[1]) == ("3.8%", "11.0%")
  expect area(floe_points(tab, 1)) > 2.0 * before
}

test "with a long season and a bunched record, the ice by time is still broad" {
  (march_1, may_4) = (april(1) - 31 * per_day, april(30) + 4 * per_day)
  var pool = Pool("Creek", Span { first: march_1, last: march_1 + 92 * per_day - 1 })
  for (name, minute) in [("Ada", april(20)), ("Bo", april(26)), ("Cy", may_4)] {
    pool.add_guess(name, minute)
  }

  pool.add_past(Breakup { date: Date { year: 2026, month: 4, day: 26 } })
  pool.blur = 1
  tab = open_pool(pool)
  before = [0, 1, 2].map(id => floe_points(tab, id))
  for points in before { expect share_of_river(points) >= 1.0 / 3.0 }
  tab.click("Size by history")
  wait(2s)
  growth = [0, 1, 2].map(id => area(floe_points(tab, id)) / area(before[id]))
  expect growth[0] < 0.1 and growth[1] > 1.5 and growth[2] < 0.1
}

// The window is wide enough that cracks and chipped corners take little of a floe. No ice is
// drawn thinner than three pixels, and a floe that has doubled fills the channel.
test "whatever the season and the history, each floe swells or shrinks with its chance" {
  set_time_limit(2m)
  (days, blur) = (each(30, 184), each(1, 3, 10))
  (past_day, clock) = each((10, april(1)), (15, april(8, 0, 1)))
  season = Span { first: april(1), last: april(1) + days * per_day - 1 }
  var pool = Pool("Creek", season)
  for day in [2, 6, 10, 14, 18, 24, 30] { pool.add_guess("{day}", april(day)) }
  pool.add_past(Breakup { date: Date { year: 2020, month: 4, day: past_day } })
  pool.blur = blur
  pool.set_clock(clock)

  tab = open_pool(pool)
  tab.resize(48 + 30 * days, 900)
  tab.set_reduced_motion(true)
  before = pool.guesses.map(guess => area(floe_points(tab, guess.id)))
  tab.click("Size by history")
  historical = history.estimate_from(pool.past, season, pool.blur)
  for i, standing in standings(pool, Estimate.even(season), historical) {
    if not standing.is_afloat() { continue }
    gain = standing.by_history / standing.by_time
    (drawn, due) = (area(floe_points(tab, standing.guess.id)), min(gain, 2.0) * before[i])
    thinnest = 3.0 * 30.0 * F64(standing.territory.size()) / F64(per_day)
    if gain < 1.0 { expect drawn < due + thinnest } else { expect 0.8 < drawn / due < 1.25 }
  }
}

// The later clocks are in the middle of a floe. A chance that moves by under 5% is lost in the
// roughness of the ice.
test "whatever the record and the clock, ice by time is broad, and history moves it the right way" {
  set_time_limit(2m)
  (days, blur) = each((30, 1), (30, 4), (184, 1), (184, 10))
  season = Span { first: april(1), last: april(1) + days * per_day - 1 }
  var pool = Pool("Creek", season)
  for day in [2, 6, 13, 24, 30] { pool.add_guess("{day}", april(day)) }
  past_days: List<time.Day> = each([1], [18], [9, 26], [20, 20, 28])
  for i, day in past_days {
    pool.add_past(Breakup { date: Date { year: 2020 - i, month: 4, day } })
  }

  pool.blur = blur
  pool.set_clock(each(april(1), april(17), april(22)))

  tab = open_pool(pool)
  tab.set_frame_rate(2)
  before = pool.guesses.map(guess => floe_points(tab, guess.id))
  for points in before { expect share_of_river(points) >= 1.0 / 3.0 }
  tab.click("Size by history")
  wait(2s)
  historical = history.estimate_from(pool.past, season, pool.blur)
  for i, standing in standings(pool, Estimate.even(season), historical) {
    if not standing.is_afloat() { continue }
    gain = standing.by_history / standing.by_time
    growth = area(floe_points(tab, standing.guess.id)) / area(before[i])
    if gain > 1.05 { expect growth > 1.0 }
    if gain < 0.95 { expect growth < 1.0 }
  }
}

test "switching back in the middle of a swell ends at the even shape" {
  tab = open_creek()
  before = floe_points(tab, 1)
  tab.click("Size by history")
  wait(300ms)
  expect floe_points(tab, 1) != before
  tab.click("Size by time")
  wait(2s)
  expect floe_points(tab, 1) == before
}

test "a past breakup is a stone at its date" {
  tab = open_creek()
  expect number(tab, ".stones circle", "cx") == 374.0
  expect tab.attribute(css(".stones circle"), "data-tip") == "2020: Apr 4"
}

test "stones on one date pile up, and one on another stays on the ground" {
  var pool = creek_pool()
  pool.add_past(Breakup { date: Date { year: 2019, month: 4, day: 6 } })
  pool.add_past(Breakup { date: Date { year: 2018, month: 4, day: 4 } })
  tab = open_pool(pool)
  heights = [1, 2, 3].map(n => number(tab, ".stones circle:nth-of-type({n})", "cy"))
  expect heights == [440.0, 440.0, 432.0]
}

test "pointing at the water names that minute's winner, and a click tries it as a guess" {
  tab = open_creek()
  tab.point_at(css(".water"), 450.0, 50.0)
  expect tab.texts(css(".pointer text")) == ["Apr 5, 6:14 am: Bo wins"]
  tab.pointer_down()
  tab.pointer_up()
  expect tab.value("Your minute") == "2027-04-05T06:14"
  tab.type("Clock", "7000")
  tab.point_at(css(".water"), 450.0, 60.0)
  expect tab.texts(css(".pointer text")) == ["Apr 5, 6:14 am: Bo would have won"]
  tab.hover(css("h1"))
  expect tab.count(css(".pointer")) == 0
}

test "pointing at a tied minute names everyone who shares it" {
  var pool = Pool("Creek", Span { first: april(1), last: april(1, 0, 9) })
  pool.add_guess("Ada", april(1, 0, 2))
  pool.add_guess("Bo", april(1, 0, 6))
  tab = open_pool(pool)
  tab.point_at(css(".water"), 474.0, 50.0)
  expect tab.texts(css(".pointer text")) == ["Apr 1, 12:04 am: Ada and Bo share the win"]
}

test "zooming in stretches the river from its middle, inside its own frame" {
  tab = open_creek()
  tab.click("Zoom in")
  expect reaches(floe_points(tab, 2), 1048.0, 2072.0)
  expect tab.bounding_box(css("#reach")).x == -524.0
  expect not tab.overflows_horizontally(css("html"))
  tab.click("Zoom out")
  expect tab.is_disabled("Zoom out")
}

test "the arrow keys move along a zoomed river, and leave the clock alone" {
  set_time_limit(2m)
  tab = open_creek()
  for _ in 0..each(1, 3) { tab.click("Zoom in") }
  start = tab.bounding_box(css("#reach")).x
  tab.focus("New pool")
  tab.press("tab")
  (arrow, direction) = each(("left", 1.0), ("right", -1.0))
  tab.press(arrow)
  expect becomes_true(10s, () => (tab.bounding_box(css("#reach")).x - start) * direction > 0.0)
  expect tab.value("Clock") == "0"
}

test "an unlikely floe swells once the likelier days have passed" {
  tab = open_creek()
  tab.click("Size by history")
  wait(2s)
  before = area(floe_points(tab, 2))
  tab.type("Clock", "11520")
  expect area(floe_points(tab, 2)) > 5.0 * before
}

test "with no guesses, the ice is one sheet" {
  expect reaches(measure.polygon(open_pool(empty_creek()), ".unbroken .ice"), 24.0, 1024.0)
}
