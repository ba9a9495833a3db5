// The dates along the near bank.
import ../rules/minutes { per_day }
import ../words
import ./layout { Scale, height }

const baseline = height - 24.0
const label_width = 64.0

pub view Axis(scale: Scale) {
  live days_apart = (label_width / scale.length(per_day)).ceil().to_int_clamped(1, 100)

  <g class="axis" aria-hidden="true">
    <line
      x1={scale.x(scale.season.first)}
      x2={scale.x(scale.season.last + 1)}
      y1={baseline}
      y2={baseline}
    />
    for day in 0..scale.season.size().ceil_div(per_day) {
      midnight = scale.season.first + day * per_day
      x = scale.x(midnight)
      is_labeled = day % @days_apart == 0
      <line x1={x} x2={x} y1={baseline} y2={baseline + (if is_labeled { 7.0 } else { 3.0 })}/>
      if is_labeled {
        <text x={x} y={baseline + 20.0}>{words.day(minutes.date(midnight))}</text>
      }
    }
  </g>
}
