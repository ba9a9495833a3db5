// An estimate says how likely the ice is to go out at each minute of the season. Its weights are
// whole numbers, so that chances can be added up and compared exactly.
import ./minutes { Minute, Season, Span }

must not panic

// One minute can be 3,600 times as likely as another, which then still gets a weight of over 1,000.
pub const max_weight = 4_000_000

// Weights that add up to about this keep every stake below 2^53, where a browser's arithmetic is
// fast.
pub const quick_total = 12_000_000_000

// No weight is zero, since no minute is impossible.
pub type Weight = Int where 1 <= it <= max_weight
type Total = Int where 0 <= it <= max_weight * minutes.max_season_days * minutes.per_day

// `totals[n]` is the weight of the season's first n minutes, so any span is weighed in one step.
pub type Estimate { pub readonly season: Season, totals: List<Total> }
  claim @totals.size == @season.size() + 1
  claim every later in 0..@totals.size {
    every earlier in 0..later { @totals[earlier] < @totals[later] }
  }

pub fn Estimate.new(season: Season, weights: [Weight]) -> Estimate {
  require weights.size == season.size()
  claim result.season == season
  claim every i, weight in weights { result.weight(season.first + i) == weight }

  var totals: List<Total> = [0]
  for i, weight in weights { totals.push(totals[i] + weight) }
  Estimate { season, totals }
}

// Every minute is as likely as any other, so a chance is just a share of the time.
pub fn Estimate.even(season: Season) -> Estimate {
  claim result.season == season
  claim every minute in season.first..=season.last { result.weight(minute) == 1 }

  Estimate(season, List.filled(season.size(), Weight(1)))
}

// The weight of the minutes from `first` up to `end`, which is left out.
pub fn Estimate.weight_between(self, first: Int, end: Int) -> Int {
  require @season.first <= first <= end <= @season.last + 1

  @totals[end - @season.first] - @totals[first - @season.first]
}

pub fn Estimate.weight(self, minute: Int) -> Int {
  require @season.has(minute)
  claim result > 0

  @weight_between(minute, minute + 1)
}

pub fn Estimate.weight_of(self, span: Span) -> Int {
  require @season.covers(span)

  @weight_between(span.first, span.last + 1)
}

test "a span weighs as much as its minutes" {
  estimate = Estimate(Span { first: 10, last: 13 }, [1, 20, 300, 4000])
  expect estimate.weight(10) == 1 and estimate.weight(13) == 4000
  expect estimate.weight_of(Span { first: 11, last: 12 }) == 320
}
