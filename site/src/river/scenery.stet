// The mountains, the woods, the water and the banks. None of it stands for any data.
import random
import ./layout { Point, far_shore, height, near_shore, points_text }

pub view Scenery(width: F64) {
  <g aria-hidden="true">
    <linearGradient id="water" x2="0" y2="1">
      <stop class="shallows" offset="0"/>
      <stop class="deeps" offset="0.55"/>
      <stop class="shallows" offset="1"/>
    </linearGradient>
    <polygon class="far-ridge" points={ridge(width, seed: 11, top: 4.0)}/>
    <polygon class="near-ridge" points={ridge(width, seed: 4, top: 52.0)}/>
    <path class="woods" d={woods(width)}/>
    <polygon class="snow" points={shore(width, far_shore - 20.0, phase: 1.0)}/>
    <polygon class="shelf" points={shore(width, far_shore - 6.0, phase: 3.2)}/>
    <polygon fill="url(#water)" points={shore(width, far_shore, phase: 3.0)}/>
    for i in 0..9 {
      y = far_shore + 20.0 + F64(i) * 27.5
      <line class="current" x1={-F64(i * i * 53 % 400)} x2={width + 400.0} y1={y} y2={y}/>
    }
    <polygon class="shelf" points={shore(width, near_shore - 3.0, phase: 5.3)}/>
    <polygon class="snow" points={shore(width, near_shore, phase: 5.0)}/>
  </g>
}

// Everything below a gently waving line.
fn shore(width: F64, level: F64, phase: F64) -> Text {
  edge = List.filled_by(pieces(width, 16.0), i => {
    x = F64(i) * 16.0
    Point { x, y: level + 3.0 * (x / 90.0 + phase).sin() + 1.5 * (x / 31.0 + 2.0 * phase).sin() }
  })

  points_text(edge + [Point { x: width, y: height + phase }, Point { x: 0.0, y: height + phase }])
}

fn ridge(width: F64, seed: u64, top: F64) -> Text {
  var rng = random.new(seed)
  peaks = List.filled_by(pieces(width, 70.0) + 1, i => {
    dip = if i % 2 == 0 { 30.0 } else { 0.0 }
    Point { x: (F64(i) - 0.6 * rng.float()) * 70.0, y: top + dip + 38.0 * rng.float() }
  })

  points_text(peaks + [Point { x: width, y: far_shore }, Point { x: 0.0, y: far_shore }])
}

// Spruces in clumps, with clearings between them.
fn woods(width: F64) -> Text {
  var rng = random.new(7), path = ""
  for i in 0..pieces(width, 9.0) {
    x = (F64(i) + rng.float()) * 9.0
    size = 15.0 + 16.0 * rng.float() + 9.0 * (x / 67.0).sin()
    if size > 19.0 { path.add(spruce(x, far_shore - 14.0, size)) }
  }

  path
}

fn spruce(x: F64, ground: F64, size: F64) -> Text {
  [(0.0, 0.27), (0.25, 0.21), (0.5, 0.15)]
    .map(((rise, spread)) => {
      (base, half) = (ground - rise * size, spread * size)
      tier = [
        Point { x: x - half, y: base },
        Point { x, y: base - size / 2.0 },
        Point { x: x + half, y: base },
      ]
      "M{points_text(tier)}Z"
    })
    .join("")
}

// How many points it takes to cross the picture.
fn pieces(width: F64, spacing: F64) -> Int { (width / spacing).to_int_clamped(0, 10_000) + 2 }
