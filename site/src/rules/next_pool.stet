// What a pool carries into the next one on its river, if the organizer keeps the past breakups.
import ./history { Breakup }
import ./minutes { Season }
import ./pool { Pool }

must not panic

// A new pool with the blur and the past breakups of the last one, whose own breakup joins them.
pub fn after(last: Pool, river: Str, season: Season) -> Pool {
  var next = Pool(river, season)
  next.blur = last.blur
  for breakup in last.past { next.add_past(breakup) }
  if own_breakup(last) is some(own) { next.add_past(own) }
  next
}

fn own_breakup(pool: Pool) -> Breakup? {
  minute = try pool.went_out
  Breakup { date: minutes.date(minute), time: minutes.time_of_day(minute) }
}

pub data Clash { own: Breakup, past: Breakup }

// The past breakup that this pool's own would replace in the next pool, since they share a year.
pub fn clash(last: Pool) -> Clash? {
  own = try own_breakup(last)
  past = try last.past.first_where(other => other.date.year == own.date.year and other != own)
  Clash { own, past }
}
