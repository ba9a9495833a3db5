import test_tabs { css }
import ../creek { april, creek_pool, open_creek, open_pool }
import ./measure { area, chances, floe_points, number, reaches }

with test_tabs

test "each floe covers its owner's minutes, and is sized by their share of the time" {
  tab = open_creek()
  (ada, bo, cy) = (floe_points(tab, 0), floe_points(tab, 1), floe_points(tab, 2))
  expect reaches(ada, 24.0, 224.0) and reaches(bo, 224.0, 524.0) and reaches(cy, 524.0, 1024.0)
  expect (area(cy) / area(ada) - 2.5).abs() < 0.15
  expect chances(tab) == ["20.0%", "30.0%", "50.0%"]
}

test "the dates are under the minutes that begin them" {
  tab = open_creek()
  expect tab.texts(css(".axis text"))[3] == "Apr 4"
  expect number(tab, ".axis text:nth-of-type(4)", "x") == 324.0
}

test "two people with the same minute split a floe lengthwise" {
  var pool = creek_pool()
  pool.add_guess("Di", april(8))
  tab = open_pool(pool)
  expect chances(tab) == ["20.0%", "30.0%", "25.0%", "25.0%"]
  expect floe_points(tab, 2).all(point => point.y < layout.midstream)
  expect floe_points(tab, 3).all(point => point.y > layout.midstream)
}

test "each flag has its owner's name, and stands at their minute" {
  tab = open_creek()
  expect tab.texts(css(".floe[data-owner='1'] .flag text")) == ["Bo"]
  expect number(tab, ".floe[data-owner='1'] .flag line", "x1") == 324.0
}
