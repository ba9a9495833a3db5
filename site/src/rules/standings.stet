// Where each person stands, and the second rule: a floe leaves only when its owner can't win.
import ./chance { chance, chance_is_fair, fair_chance, fair_stake, whole_stake }
import ./estimate { Estimate }
import ./minutes { Minute, Span }
import ./nearest { Position, distance, fair_share, parts, wins }
import ./out { is_out }
import ./pool { Guess, Pool }

part totals

must not panic

// `territory` has the minutes of the season at which this guess wins, and `remaining` has those of
// them that are still open. The two chances are from 0 to 1.
pub data Standing { guess: Guess, territory: Span, remaining: Span?, by_time: F64, by_history: F64 }

pub fn Standing.is_afloat(self) -> Bool { @remaining is not none }

fn standing(pool: Pool, guess: Guess, even: Estimate, historical: Estimate) -> Standing {
  proved require pool.guesses.has(guess)
  require even.season == pool.season and historical.season == pool.season
  claim result.guess == guess and result.is_true_to(pool)
  claim result.has_fair_chances(pool, even, historical)

  rivals = pool.rivals_of(guess.id)
  position = Position(guess.minute, rivals)
  open = pool.open_minutes()
  prove if position.territory(open) is some(left) { wins(guess.minute, rivals, left.first) }

  // By time, the quick sum equals the one that goes a minute at a time.
  proof chance_is_fair(position, rivals, even, open)

  // So it does by history.
  proof chance_is_fair(position, rivals, historical, open)
  Standing {
    guess,
    territory: position.territory(pool.season) else panic("a guess owns its own minute"),
    remaining: position.territory(open),
    by_time: chance(position, even, open),
    by_history: chance(position, historical, open),
  }
}

// Everyone in the pool, in the order that they joined it.
pub fn standings(pool: Pool, even: Estimate, historical: Estimate) -> List<Standing> {
  require even.season == pool.season and historical.season == pool.season
  claim terminates
  claim result.size == pool.guesses.size
  claim every i, entry in result { entry.guess == pool.guesses[i] and entry.is_true_to(pool) }
  claim every entry in result { entry.has_fair_chances(pool, even, historical) }

  // With the clock at the report, those who are downstream are just those who are out.
  claim if pool.report == pool.clock and not pool.is_over() {
    every entry in result {
      entry.is_afloat() != is_out(entry.guess, pool.guesses, pool.report)
    }
  }

  // The harm to rule out: a pool that has guesses, but that nobody can win.
  claim result.is_empty() or any entry in result { entry.is_afloat() }

  proof someone_is_nearest(pool, pool.clock)
  pool.guesses.map(guess => standing(pool, guess, even, historical))
}

// The floe covers just the minutes at which its owner wins, and it's afloat just when one is open.
pub spec fn Standing.is_true_to(self, pool: Pool) -> Bool {
  covers_its_wins = every minute in pool.season.first..=pool.season.last {
    @territory.has(minute) == pool.is_nearest(@guess, minute)
  }

  keeps_its_open_wins = every minute: Int {
    (@remaining is some(left) and left.has(minute))
      == (pool.is_open(minute) and pool.is_nearest(@guess, minute))
  }

  can_still_win = any minute: Int { pool.is_open(minute) and pool.is_nearest(@guess, minute) }
  pool.season.covers(@territory)
    and covers_its_wins
    and keeps_its_open_wins
    and @is_afloat() == can_still_win
}

// Beside the rule is a harm to rule out: a chance of zero for someone who can still win.
spec fn Standing.has_fair_chances(self, pool: Pool, even: Estimate, historical: Estimate) -> Bool {
  (rivals, open) = (pool.rivals_of(@guess.id), pool.open_minutes())
  @by_time == fair_chance(@guess.minute, rivals, even, open)
    and @by_history == fair_chance(@guess.minute, rivals, historical, open)
    and (@by_time > 0.0) == @is_afloat()
    and (@by_history > 0.0) == @is_afloat()
}

// The harm to rule out: someone is told that they've lost, and then the ice goes out nearest to
// their guess. That can't happen, even if the ice outlasts the season.
pub proof fn nobody_leaves_too_soon(guess: Minute, rivals: [Minute], open: Span, breakup: Int) {
  require guess <= open.last and open.first <= breakup
  claim if wins(guess, rivals, breakup) { Position(guess, rivals).territory(open) is not none }
}
