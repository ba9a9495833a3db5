// A slow, plain model of the pool, for other tests to compare the rules with.
import ./estimate { Estimate, Weight }
import ./minutes { Minute, Span }

// A season this short makes shared minutes and ties common.
pub const season = Span { first: 0, last: 23 }

pub type Tick = Int where 0 <= it <= 23

pub data Case { ticks: List<Tick>, bumps: [u8; 24], clock: Tick } where ticks.size <= 15

pub fn Case.guesses(self) -> List<Minute> { @ticks.map(tick => Minute(tick)) }

pub fn Case.open(self) -> Span { Span { first: @clock, last: season.last } }

pub fn Case.estimate(self) -> Estimate {
  Estimate(season, @bumps.map(bump => Weight(Int(bump) + 1)))
}

// The chance of one of `everyone`, found by picking the winners at each open minute.
pub fn Case.slow_chance(self, guess: Minute, everyone: [Minute]) -> F64 {
  var won = 0.0, total = 0.0
  for minute in @clock..=season.last {
    weight = F64(@bumps[minute]) + 1.0
    closest = everyone.map(other => (other - minute).abs()).min() else panic("nobody guessed")
    winners = everyone.filter(other => (other - minute).abs() == closest)
    if winners.has(guess) { won += weight / F64(winners.size) }
    total += weight
  }

  won / total
}

pub fn is_close(a: F64, b: F64) -> Bool { (a - b).abs() < 1e-12 }
