// The estimates, and where they leave everyone.
import ../rules/estimate { Estimate }
import ../rules/history
import ../rules/standings
import ./saved

// The estimates are large, so they follow only the parts of the pool that they're made from.
live season = saved.pool.season
live past = saved.pool.past
live blur = saved.pool.blur

pub live even = Estimate.even(@season)
pub live historical = history.estimate_from(@past, @season, @blur)

pub live everyone = standings.standings(saved.pool, @even, @historical)
