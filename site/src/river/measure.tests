// Reads the picture back, for tests to compare with what they've worked out.
import test_tabs { BrowserTab, css }
import ./layout { Point }

pub fn number(tab: BrowserTab, selector: Str, attribute: Str) -> F64 {
  tab.attribute(css(selector), attribute)?.to_float() else panic("there's no such number")
}

pub fn floe_points(tab: BrowserTab, id: Int) -> List<Point> {
  polygon(tab, ".floe[data-owner='{id}'] .ice")
}

pub fn polygon(tab: BrowserTab, selector: Str) -> List<Point> {
  text = tab.attribute(css(selector), "points") else panic("there's no polygon")
  text.split(' ').list().map(pair => {
    (x, y) = pair.cut(',')
    Point { x: x.to_float() else panic("no x"), y: y?.to_float() else panic("no y") }
  })
}

pub fn area(points: [Point]) -> F64 {
  var twice = 0.0
  for i, point in points {
    next = points[(i + 1) % points.size]
    twice += point.x * next.y - next.x * point.y
  }

  twice.abs() / 2.0
}

// How far the ice reaches across the river, from 0 to 1.
pub fn share_of_river(points: [Point]) -> F64 {
  ys = points.map(point => point.y).sorted()
  (ys[ys.size - 1] - ys[0]) / (layout.near_shore - layout.far_shore)
}

// Half a crack and the roughness of the ice can move an edge by nine pixels.
pub fn reaches(points: [Point], left: F64, right: F64) -> Bool {
  xs = points.map(point => point.x).sorted()
  (xs[0] - left).abs() < 9.0 and (xs[xs.size - 1] - right).abs() < 9.0
}

// The chances that are written on the floes, from left to right.
pub fn chances(tab: BrowserTab) -> List<Text> { tab.texts(css(".floe .chance")).reversed() }
