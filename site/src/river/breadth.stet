// How broad the ice is at each minute. It follows the estimate, so a floe's area shows its chance.
import ../rules/minutes { Minute, Span, per_hour }
import ../state/odds
import ../state/saved

// Evenly spread ice fills this much of the channel, unless history needs more room to swell it.
const usual_breadth = 0.62

// It never fills less than this, which is a third of the river with some to spare for rough edges.
const least_breadth = 0.5

const swell_ms = 900.0

// The narrowest bell is a day wide, so this is often enough to find its peak.
const sample_every = 6 * per_hour

// How far the ice has gone from its even shape (0) to its historical one (1).
var swell = 0.0

task follow_weighting {
  restart on odds.weighting

  (from, to) = (@swell, if odds.weighting == :history { 1.0 } else { 0.0 })
  if from != to and not Window.matches_media("(prefers-reduced-motion: reduce)") {
    start = await Window.next_frame()
    loop {
      now = await Window.next_frame()
      left = 1.0 - (now - start) / swell_ms
      if left <= 0.0 { break }
      @swell = to - (to - from) * left * left * left
    }
  }

  @swell = to
}

// Both shapes are scaled by the minutes ahead of the clock, and ice that's as likely as their
// average has the even breadth. So a floe swells just when history raises its chance.
live ahead = Span { first: saved.pool.clock, last: saved.pool.season.last }
live usual_weight = mean_weight(@ahead)
live even = (@usual_weight / peak_weight(@ahead)).clamp(least_breadth, usual_breadth)

fn mean_weight(span: Span) -> F64 { F64(odds.historical.weight_of(span)) / F64(span.size()) }

fn peak_weight(span: Span) -> F64 {
  gaps = span.size().ceil_div(sample_every)
  weights =
    List.filled_by(gaps + 1, i => odds.historical.weight(span.first + (span.size() - 1) * i / gaps))
  F64(weights.max() else panic("there are samples"))
}

fn breadth_for(weight: F64) -> F64 { @even * (weight / @usual_weight) }

// How history shapes one floe. Cutting a peak off at the banks could shrink a floe whose chance has
// risen. So the floe is flattened toward its `mean` breadth until it fits, which keeps its area.
// `relief` is the share of its curve that's left.
pub data Fit { mean: F64, relief: F64 }

// A floe with no minutes left to weigh just follows the estimate.
pub fn fit(remaining: Span?) -> Fit {
  if saved.pool.is_over() { return unfitted() }
  open = remaining else return unfitted()
  (mean, peak) = (breadth_for(mean_weight(open)), breadth_for(peak_weight(open)))
  relief = if mean >= 1.0 { 0.0 } else if peak <= 1.0 { 1.0 } else { (1.0 - mean) / (peak - mean) }
  Fit { mean, relief }
}

fn unfitted() -> Fit { Fit { mean: @even, relief: 1.0 } }

pub fn at(minute: Minute, floe: Fit) -> F64 {
  due = breadth_for(F64(odds.historical.weight(minute)))
  historical = min(floe.mean + (due - floe.mean) * floe.relief, 1.0)

  // Slush is no part of the chance, so it mustn't shrink a floe that swells, or swell one that
  // shrinks.
  if minute < @ahead.first and (historical - @even) * (floe.mean - @even) < 0.0 { return @even }
  @even + (historical - @even) * @swell
}
