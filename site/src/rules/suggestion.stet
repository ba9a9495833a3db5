// The third rule: the suggested guess is an unclaimed minute with the highest chance.
import ./chance { chance, chance_is_fair, fair_chance, fair_stake, stake, stake_is_fair }
import ./estimate { Estimate }
import ./minutes { Minute, Span }
import ./nearest { Position, fair_share, wins }
import ./pool { Pool }
import ./standings { standings }

must not panic

// The best of all unclaimed minutes, even those that have passed or are outside the season. Every
// chance has the same divisor, so the highest stake is the best.
pub fn suggest(pool: Pool, estimate: Estimate) -> Minute? {
  require estimate.season == pool.season
  spec taken = pool.taken()
  spec open = pool.open_minutes()
  claim terminates
  claim if result is some(best) { pool.is_open(best) and not taken.has(best) }
  claim if result is some(best) {
    every minute: Minute {
      taken.has(minute)
        or fair_stake(minute, taken, estimate, open) <= fair_stake(best, taken, estimate, open)
    }
  }

  // The harms to rule out: suggesting a minute that can't win, or nothing when one could.
  claim if result is some(best) { fair_stake(best, taken, estimate, open) > 0 }
  claim if result is none {
    every minute: Minute {
      taken.has(minute) or fair_stake(minute, taken, estimate, open) == 0
    }
  }

  prove every minute: Minute { is_outdone_by_open(minute, taken, estimate, open) } by {
    nearest_open_does_as_well(minute, taken, estimate, open)
  }

  found = best_open_guess(pool.taken(), estimate, pool.open_minutes())
  if found is some(best) {
    proof stake_is_fair(Position(best, taken), taken, estimate, open)
  }

  found
}

// Tries every open minute.
fn best_open_guess(taken: [Minute], estimate: Estimate, open: Span) -> Minute? {
  require estimate.season.covers(open)
  claim terminates
  claim (result is none) == every minute in open.first..=open.last { taken.has(minute) }
  claim if result is some(best) { open.has(best) and not taken.has(best) }
  claim if result is some(best) {
    every minute in open.first..=open.last {
      taken.has(minute)
        or fair_stake(minute, taken, estimate, open) <= fair_stake(best, taken, estimate, open)
    }
  }

  var position = Position(open.first, taken)
  var leader: Candidate? = none
  for minute in open.first..=open.last {
    invariant if leader is some(best) {
      open.has(best.minute)
        and not taken.has(best.minute)
        and best.stake == fair_stake(best.minute, taken, estimate, open)
    }

    invariant every tried in open.first..minute {
      taken.has(tried)
        or (leader is some(best) and fair_stake(tried, taken, estimate, open) <= best.stake)
    }

    position = position.moved_to(minute, taken)
    if position.rivals_here > 0 { continue }

    proof stake_is_fair(position, taken, estimate, open)
    candidate = Candidate {
      minute,
      stake: stake(position, estimate, open),
      weight: estimate.weight(minute),
      room: min(
        minute - (position.earlier else open.first),
        (position.later else open.last) - minute,
      ),
    }

    if leader is some(best) and not candidate.beats(best) { continue }
    leader = candidate
  }

  leader?.minute
}

data Candidate { minute: Minute, stake: Int, weight: Int, room: Int }

// Among equal chances, the likelier minute goes first, and then the one that crowds nobody.
fn Candidate.beats(self, other: Candidate) -> Bool {
  if @stake != other.stake { return @stake > other.stake }
  if @weight != other.weight { return @weight > other.weight }
  @room > other.room
}

spec fn is_outdone_by_open(guess: Minute, taken: [Minute], estimate: Estimate, open: Span) -> Bool {
  moved = open.clamp(guess)
  taken.has(guess)
    or fair_stake(guess, taken, estimate, open)
      <= if taken.has(moved) { 0 } else { fair_stake(moved, taken, estimate, open) }
}

// Why only open minutes need trying. Moving a guess to the nearest of them brings it closer to them
// all, so it loses nothing. And if someone is already there, they beat it everywhere.
proof fn nearest_open_does_as_well(guess: Minute, taken: [Minute], estimate: Estimate, open: Span) {
  require estimate.season.covers(open)
  claim is_outdone_by_open(guess, taken, estimate, open)

  moved = open.clamp(guess)
  if moved == guess { return }
  if taken.has(moved) {
    stake_is_fair(Position(guess, taken), taken, estimate, open)
  } else {
    prove every minute in open.first..=open.last {
      fair_share(guess, taken, minute) <= fair_share(moved, taken, minute)
    }
  }
}

// What a guess would get if it were added now.
pub data Prospect { minute: Minute, remaining: Span?, chance: F64 }

pub fn prospect_of(guess: Minute, pool: Pool, estimate: Estimate) -> Prospect {
  require estimate.season == pool.season
  claim result.minute == guess
  claim result.chance == fair_chance(guess, pool.taken(), estimate, pool.open_minutes())
  claim every minute: Int {
    (result.remaining is some(left) and left.has(minute))
      == (pool.is_open(minute) and wins(guess, pool.taken(), minute))
  }

  (taken, open) = (pool.taken(), pool.open_minutes())
  position = Position(guess, taken)
  proof chance_is_fair(position, taken, estimate, open)
  Prospect {
    minute: guess,
    remaining: position.territory(open),
    chance: chance(position, estimate, open),
  }
}

// What a guess would get if it were added now and the clock were at the report, wherever it is.
pub fn chance_as_things_stand(guess: Minute, pool: Pool, estimate: Estimate) -> F64 {
  require estimate.season == pool.season

  open = Span { first: pool.held_until(), last: pool.season.last }
  chance(Position(guess, pool.taken()), estimate, open)
}

// The lemma below is about add_guess and set_clock, which a claim can call only on a copy.
fn joined_at_report(take pool: Pool, name: Str, guess: Minute) -> Pool? {
  pool.add_guess(name, guess) catch _ { return none }
  pool.set_clock(pool.report else pool.season.first)
  pool
}

// The harm to rule out: a newcomer joins for a chance that the standings then don't give them.
pub proof fn joining_gives_that_chance(
  pool: Pool,
  name: Str,
  guess: Minute,
  even: Estimate,
  historical: Estimate,
) {
  require even.season == pool.season and historical.season == pool.season
  claim if joined_at_report(pool, name, guess) is some(joined) {
    row = standings(joined, even, historical)[pool.guesses.size]
    row.guess.minute == guess
      and row.by_time == chance_as_things_stand(guess, pool, even)
      and row.by_history == chance_as_things_stand(guess, pool, historical)
  }

  open = Span { first: pool.held_until(), last: pool.season.last }

  // The form and the standings both give the fair chance by time.
  chance_is_fair(Position(guess, pool.taken()), pool.taken(), even, open)

  // So they do by history.
  chance_is_fair(Position(guess, pool.taken()), pool.taken(), historical, open)
}
