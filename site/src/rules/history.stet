// Turns past breakups into an estimate. Each one puts a bell curve on its date in this season.
import json { Json }
import time { Date, TimeOfDay }
import ./estimate { Estimate, Weight, max_weight, quick_total }
import ./minutes { Minute, Season, per_day }

must not panic

// Old records often have no time of day, and those count as noon.
pub data Breakup { date: Date, time: TimeOfDay? = none }
pub Breakup is Json

// The standard deviation of each bell, in days.
pub type Blur = Int where 1 <= it <= 10

// This much is spread over the whole season, for a spring like none on record. The bells share the
// rest, and then what they have outside the season is dropped.
const surprise = 0.02

// A breakup counts only within this many blurs of the season, so that a date months away says
// nothing of it.
const reach = 5

// After this many blurs, a bell is under a billionth of the even part, and isn't worked out.
const tail = 8

// With this many, a straight line between two samples is within 0.03% of the estimate.
const samples_per_blur = 72

// The area under `bell`, which is the square root of two pi.
const bell_area = 2.5066282746310002

// The same day and time of the year as this breakup, in whichever year is nearest to the season.
pub fn Breakup.in_season(self, season: Season) -> Minute {
  middle = (season.first + season.last) / 2
  years_ago = minutes.date(middle).year - @date.year
  (hour, minute) = @time.map(time => (time.hour, time.minute)) else (12, 0)
  [years_ago - 1, years_ago, years_ago + 1]
      .filter_map(years => @date.plus_months(12 * years))
      .map(date => minutes.at(date, hour, minute))
      .min_by(moved => (moved - middle).abs())
    else panic("the season's own year has this date")
}

// Whether this breakup is near enough to the season to count.
pub fn Breakup.is_near(self, season: Season, blur: Blur) -> Bool {
  center = @in_season(season)
  (center - season.clamp(center)).abs() <= reach * blur * per_day
}

// With nothing on record near the season, every minute is as likely as any other.
pub fn estimate_from(past: [Breakup], season: Season, blur: Blur) -> Estimate {
  claim result.season == season

  near = past.filter(breakup => breakup.is_near(season, blur))
  if near.is_empty() { return Estimate.even(season) }

  heights = bell_heights(near.map(breakup => breakup.in_season(season)), season, blur)
  peak = heights.max() else panic("a season has a minute")

  // The even part is measured against the whole bells, so one that barely reaches the season has
  // little pull.
  whole_bells = F64(near.size) * bell_area * F64(blur * per_day)
  floor = whole_bells * surprise / (1.0 - surprise) / F64(heights.size)

  // Late in the thaw, the even part may be all that's left, so it gets the largest whole weight
  // that it can, and isn't rounded.
  total = heights.sum() + floor * F64(heights.size)
  largest_scale = min(F64(max_weight) / (peak + floor), F64(quick_total) / total)
  scale = (floor * largest_scale).floor() / floor
  Estimate(
    season,
    heights.map(height => Weight(((height + floor) * scale).round().to_int_clamped(1, max_weight))),
  )
}

// The sum of the bells at each minute. It's worked out at samples, with straight lines in between.
fn bell_heights(centers: [Minute], season: Season, blur: Blur) -> List<F64> {
  step = blur * (per_day / samples_per_blur)
  var samples = List.filled(season.size() / step + 2, 0.0)
  for center in centers {
    (middle, width) = ((center - season.first) / step, tail * samples_per_blur)
    for i in max(middle - width, 0)..min(middle + width, samples.size) {
      samples[i] += bell(F64(season.first + i * step - center) / F64(blur * per_day))
    }
  }

  List.filled_by(season.size(), i => {
    (before, after) = (samples[i / step], samples[i / step + 1])
    before + (after - before) * F64(i % step) / F64(step)
  })
}

fn bell(deviations: F64) -> F64 { (-deviations * deviations / 2.0).exp() }
