// How far the thaw has gone: who's still afloat, and who goes downstream next.
import ./estimate { Estimate }
import ./minutes { Minute }
import ./pool { Guess, Pool }
import ./standings { Standing, standings }

must not panic

pub data Thaw { everyone: List<Standing>, afloat: List<Standing>, next: Event? }

// In a replay, the breakup takes the place of a departure that would come after it.
pub type Event = departure(Departure) | breakup(Minute)

pub fn Event.minute(self) -> Minute {
  match self {
    :departure(departure) => departure.minute
    :breakup(minute) => minute
  }
}

// The first minute at which a floe that's now afloat is gone, if the ice holds until then.
pub data Departure { minute: Minute, leaving: List<Standing> }

pub fn Thaw.new(pool: Pool, even: Estimate, historical: Estimate) -> Thaw {
  require even.season == pool.season and historical.season == pool.season
  claim terminates
  claim identical(result.everyone, standings(pool, even, historical))
  claim identical(result.afloat, result.everyone.filter(entry => entry.is_afloat()))
  claim is_next_event(result.next, result.afloat, pool)

  // The harms to rule out: a replay names a departure that never comes, or sends a winner away.
  claim if result.next is some(:departure(next)) and pool.went_out is some(breakup) {
    next.minute <= breakup
      and every entry in next.leaving { not pool.is_nearest(entry.guess, breakup) }
  }

  everyone = standings(pool, even, historical)
  afloat = everyone.filter(entry => entry.is_afloat())
  Thaw { everyone, afloat, next: next_event(afloat, pool) }
}

// Whether a guess could still win if the ice held until this minute.
spec fn lasts_until(guess: Guess, from: Int, pool: Pool) -> Bool {
  any minute in from..=pool.season.last { pool.is_open(minute) and pool.is_nearest(guess, minute) }
}

// The breakup is next only if everyone lasts until then, and someone would have gone later.
spec fn is_next_event(next: Event?, afloat: [Standing], pool: Pool) -> Bool {
  match next {
    none => is_next_departure(none, afloat, pool)
    some(:departure(departure)) => is_next_departure(departure, afloat, pool)
    some(:breakup(minute)) => pool.went_out == minute
      and pool.clock < minute
      and (every entry in afloat { lasts_until(entry.guess, minute, pool) })
      and not is_next_departure(none, afloat, pool)
  }
}

// Nobody goes sooner, and just those who are named go then. With no departure, nobody goes at all.
spec fn is_next_departure(next: Departure?, afloat: [Standing], pool: Pool) -> Bool {
  Departure { minute, leaving } = next else return every entry in afloat {
    every open: Int {
      if pool.is_open(open) { lasts_until(entry.guess, open, pool) }
    }
  }

  pool.is_open(minute)
    and pool.clock < minute
    and (every entry in afloat { lasts_until(entry.guess, minute - 1, pool) })
    and identical(leaving, afloat.filter(entry => not lasts_until(entry.guess, minute, pool)))
    and leaving.size > 0
}

fn next_event(afloat: [Standing], pool: Pool) -> Event? {
  proved require every entry in afloat { entry.is_afloat() and entry.is_true_to(pool) }
  claim is_next_event(result, afloat, pool)

  prove every entry in afloat { ends_with_territory(entry, pool) }

  soonest = try afloat.map(entry => entry.territory.last).min()
  if soonest >= pool.open_minutes().last { return none }
  if pool.went_out is some(breakup) and breakup <= soonest { return Event.breakup(breakup) }
  Event.departure(Departure {
    minute: soonest + 1,
    leaving: afloat.filter(entry => entry.territory.last == soonest),
  })
}

spec fn ends_with_territory(entry: Standing, pool: Pool) -> Bool {
  pool.clock <= entry.territory.last and every minute: Int {
    if pool.is_open(minute) {
      lasts_until(entry.guess, minute, pool) == (minute <= entry.territory.last)
    }
  }
}
