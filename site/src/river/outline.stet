// The shape of a floe: a slab as long as its owner's minutes, with chipped corners and rough edges.
import ./layout { Point, channel, midstream }

// People who chose the same minute split one slab lengthwise, and `strip` says which part this is.
pub data Slab { left: F64, right: F64, strip: Int = 0, strips: Int = 1 }

const crack_width = 6.0
const step = 8.0

// A floe can be seen however small its chance is.
const least_size = 3.0

// Where this strip's far edge (0), middle (0.5) or near edge (1) is, if the ice has this breadth.
pub fn Slab.y(self, across: F64, breadth: F64) -> F64 {
  strip_breadth = breadth * channel / F64(@strips)
  middle = midstream + (F64(@strip) - F64(@strips - 1) / 2.0) * strip_breadth
  crack = if @strips > 1 { 1.5 * crack_width } else { 0.0 }
  middle + (across - 0.5) * max(strip_breadth - crack, least_size)
}

// `breadth_at` gives the share of the channel that the ice fills at some x.
pub fn Slab.outline(self, breadth_at: fn(F64) -> F64) -> List<Point> {
  length = max(@right - @left - crack_width, least_size)
  left = (@left + @right - length) / 2.0
  right = left + length
  corners = [(left, 0.0), (right, 0.0), (right, 1.0), (left, 1.0)]

  var points = List<Point>()
  for i, (from_x, from_across) in corners {
    (to_x, to_across) = corners[(i + 1) % 4]
    side = if from_x == to_x {
      @y(1.0, breadth_at(to_x)) - @y(0.0, breadth_at(to_x))
    } else {
      length
    }

    for along in stops(side, seed: from_x + F64(i)) {
      x = from_x + (to_x - from_x) * along
      across = from_across + (to_across - from_across) * along
      points.push(roughen(Point { x, y: @y(across, breadth_at(x)) }))
    }
  }

  points
}

// The points along one side, from 0 to 1. They stop short of its ends, which chips the corners.
fn stops(side: F64, seed: F64) -> List<F64> {
  first = min((21.0 + 13.0 * zigzag(seed * 0.37)) / side, 0.28)
  last = 1.0 - min((21.0 + 13.0 * zigzag(seed * 0.61)) / side, 0.28)
  steps = (side / step).to_int_clamped(1, 400)
  List.filled_by(steps + 1, i => first + (last - first) * F64(i) / F64(steps))
}

// Every floe is bent by the same waves, so the two sides of a crack still match.
fn roughen(point: Point) -> Point {
  Point { x, y } = point
  Point {
    x: x + 4.8 * zigzag(y / 140.0 + x / 190.0) + zigzag(y / 59.0 - x / 110.0),
    y: y + 3.6 * zigzag(x / 137.0 + y / 170.0) + 0.8 * zigzag(x / 53.0 - y / 230.0),
  }
}

// A triangle wave from -1 to 1, which repeats at each whole number.
fn zigzag(t: F64) -> F64 { 4.0 * (t - t.round()).abs() - 1.0 }
