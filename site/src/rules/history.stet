// Turns past breakups into an estimate. Each one puts a bell curve on its date in this season.
import json { Json }
import time { Date, TimeOfDay }
import ./estimate { Estimate, Weight, max_weight }
import ./minutes { Minute, Season, per_day, per_hour }

must not panic

// Old records often have no time of day, and those count as noon.
pub data Breakup { date: Date, time: TimeOfDay? = none }
pub Breakup is Json

// The standard deviation of each bell, in days.
pub type Blur = Int where 1 <= it <= 10

// This much is spread over the whole season, for a spring like none on record. The bells share the
// rest, and then what they have outside the season is dropped.
const surprise = 0.02

// A bell is cut off after this many blurs, so that a date months from the season says nothing of
// it.
const reach = 5

// The area under `bell`, which is the square root of two pi.
const bell_area = 2.5066282746310002

// The same day and time of the year as this breakup, in whichever year is nearest to the season.
pub fn Breakup.in_season(self, season: Season) -> Minute {
  middle = (season.first + season.last) / 2
  years_ago = minutes.date(middle).year - @date.year
  (hour, minute) = @time.map(time => (time.hour, time.minute)) else (12, 0)
  [years_ago - 1, years_ago, years_ago + 1]
      .filter_map(years => @date.plus_months(12 * years))
      .map(date => minutes.at(date, hour, minute))
      .min_by(moved => (moved - middle).abs())
    else panic("the season's own year has this date")
}

// Whether this breakup's bell reaches the season.
pub fn Breakup.is_near(self, season: Season, blur: Blur) -> Bool {
  center = @in_season(season)
  (center - season.clamp(center)).abs() <= reach * blur * per_day
}

// With nothing on record near the season, every minute is as likely as any other.
pub fn estimate_from(past: [Breakup], season: Season, blur: Blur) -> Estimate {
  claim result.season == season

  near = past.filter(breakup => breakup.is_near(season, blur))
  if near.is_empty() { return Estimate.even(season) }

  heights = bell_heights(near.map(breakup => breakup.in_season(season)), season, blur)
  peak = heights.max() else panic("a season has a minute")

  // The even part is measured against the whole bells, so one that barely reaches the season has
  // little pull.
  whole_bells = F64(near.size) * bell_area * F64(blur * per_day)
  floor = whole_bells * surprise / (1.0 - surprise) / F64(heights.size)
  scale = F64(max_weight) / (peak + floor)
  Estimate(
    season,
    heights.map(height => Weight(((height + floor) * scale).round().to_int_clamped(1, max_weight))),
  )
}

// The sum of the bells at each minute. It's worked out on the hour, with straight lines in between.
fn bell_heights(centers: [Minute], season: Season, blur: Blur) -> List<F64> {
  hourly = List.filled_by(season.size() / per_hour + 2, hour => {
    minute = season.first + hour * per_hour
    centers.sum(center => bell(F64(minute - center) / F64(blur * per_day)))
  })

  List.filled_by(season.size(), i => {
    (before, after) = (hourly[i / per_hour], hourly[i / per_hour + 1])
    before + (after - before) * F64(i % per_hour) / F64(per_hour)
  })
}

fn bell(deviations: F64) -> F64 {
  if deviations.abs() > F64(reach) { 0.0 } else { (-deviations * deviations / 2.0).exp() }
}
