// Each past breakup is a stone on the near bank, at its date in this season.
import ../rules/history { Breakup }
import ../words
import ./layout { Scale }

const radius = 4.0
const ground = layout.height - 30.0
const tallest_pile = 32.0

data Stone { breakup: Breakup, x: F64, level: Int }

// A stone goes at the lowest level where it touches no other.
fn pile_up(past: [Breakup], scale: Scale) -> List<Stone> {
  var stones = List<Stone>()
  for breakup in past {
    minute = breakup.in_season(scale.season)
    if not scale.season.has(minute) { continue }

    x = scale.x(minute)
    var is_free = List.filled(stones.size + 1, true)
    for other in stones {
      if (other.x - x).abs() < 2.0 * radius { is_free[other.level] = false }
    }

    level = is_free.find(true) else panic("there are more levels than stones")
    stones.push(Stone { breakup, x, level })
  }

  stones
}

pub view Stones(past: List<Breakup>, scale: Scale, are_counted: Bool) {
  live stones = pile_up(past, scale)
  live top_level = @stones.map(stone => stone.level).max() else 0
  live rise = min(2.0 * radius, tallest_pile / F64(max(@top_level, 1)))

  <g class="stones" class.counted={are_counted}>
    for i, stone in @stones key i {
      <circle
        cx={stone.x}
        cy={ground - F64(stone.level) * @rise}
        r={radius}
        data-tip="{stone.breakup.date.year}: {words.breakup(stone.breakup)}"
      />
    }
  </g>
}
