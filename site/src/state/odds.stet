// The estimates, and where they leave everyone.
import ../rules/estimate { Estimate }
import ../rules/history
import ../rules/minutes { Minute }
import ../rules/pool { Guess }
import ../rules/ranking { Placing }
import ../rules/standings { Standing }
import ../rules/thaw { Thaw }
import ./saved

pub table Weighting | label: Str {
  time              | "Size by time"
  history           | "Size by history"
}

pub var weighting = Weighting.time

pub fn weigh_by(choice: Weighting) { @weighting = choice }

// The estimates are large, so they follow only the parts of the pool that they're made from.
live season = saved.pool.season
live past = saved.pool.past
live blur = saved.pool.blur

pub live even = Estimate.even(@season)
pub live historical = history.estimate_from(@past, @season, @blur)
pub live years_counted = @past.count(breakup => breakup.is_near(@season, @blur))
pub live displayed = if @weighting == :history { @historical } else { @even }

live now = Thaw(saved.pool, @even, @historical)

pub live everyone = @now.everyone
pub live afloat = @now.afloat
pub live next_event = @now.next

// These follow only the guesses, so a running clock doesn't group them again.
live guesses = saved.pool.guesses
live sharers = by_minute(@guesses)

fn by_minute(all: [Guess]) -> Map<Minute, List<Guess>> {
  var groups = Map<Minute, List<Guess>>()
  for guess in all { groups.get_or_insert(guess.minute, []).push(guess) }
  groups
}

// Everyone who chose this minute, in the order that they joined. They share its floe.
pub fn sharers_of(minute: Minute) -> List<Guess> { @sharers.get(minute) else [] }

// There are places only while the clock is at the breakup.
pub live placings: List<Placing> = if saved.pool.is_over() {
  ranking.placings(@everyone, saved.pool.clock)
} else {
  []
}

// Those who share a place, in the order of their guesses, and how many minutes off they were.
pub data Finishers { people: List<Standing>, miss: Int }

pub fn in_place(place: Int) -> Finishers? {
  placed = @placings.filter(placing => placing.place == place)
  Finishers { people: placed.map(placing => placing.standing), miss: (try placed.first()).miss }
}

pub live winners = in_place(1)

// Someone's chance under the estimate that's displayed.
pub fn chance_of(standing: Standing) -> F64 {
  if @weighting == :history { standing.by_history } else { standing.by_time }
}
