// How broad the ice is at each minute. It follows the estimate, so a floe's area shows its chance.
import ../rules/minutes { Minute, Span }
import ../state/odds
import ../state/saved

// Evenly spread ice fills this much of the channel, unless history needs more room to swell it.
const usual_breadth = 0.62

const swell_ms = 900.0
const samples = 500

// How far the ice has gone from its even shape (0) to its historical one (1).
var swell = 0.0

task follow_weighting {
  restart on odds.weighting

  (from, to) = (@swell, if odds.weighting == :history { 1.0 } else { 0.0 })
  if from != to and not Window.matches_media("(prefers-reduced-motion: reduce)") {
    start = await Window.next_frame()
    loop {
      now = await Window.next_frame()
      left = 1.0 - (now - start) / swell_ms
      if left <= 0.0 { break }
      @swell = to - (to - from) * left * left * left
    }
  }

  @swell = to
}

// Both shapes are scaled by the minutes ahead of the clock, and have as much ice as each other
// there. So a floe swells just when history raises its chance.
live ahead = Span { first: saved.pool.clock, last: saved.pool.season.last }
live mean_weight = F64(odds.historical.weight_of(@ahead)) / F64(@ahead.size())

live peak_weight = List
    .filled_by(samples + 1, i => {
      odds.historical.weight(@ahead.first + (@ahead.size() - 1) * i / samples)
    })
    .max()
  else panic("there are samples")

live breadth_per_weight = min(1.0 / F64(@peak_weight), usual_breadth / @mean_weight)

pub fn at(minute: Minute) -> F64 {
  even = @mean_weight * @breadth_per_weight
  historical = min(F64(odds.historical.weight(minute)) * @breadth_per_weight, 1.0)
  even + (historical - even) * @swell
}
