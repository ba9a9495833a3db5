// Where each person stands, and the second rule: a floe leaves only when its owner can't win.
import ./chance { chance }
import ./estimate { Estimate }
import ./minutes { Minute, Span }
import ./nearest { Position, wins }
import ./pool { Guess, Pool }

must not panic

// `territory` has the minutes of the season at which this guess wins, and `remaining` has those of
// them that are still open. The two chances are from 0 to 1.
pub data Standing { guess: Guess, territory: Span, remaining: Span?, by_time: F64, by_history: F64 }

pub fn Standing.is_afloat(self) -> Bool { @remaining is not none }

pub fn standing(pool: Pool, guess: Guess, even: Estimate, historical: Estimate) -> Standing {
  require pool.season.has(guess.minute)
  require even.season == pool.season and historical.season == pool.season
  claim result.guess == guess and result.is_true_to(pool)

  rivals = pool.rivals_of(guess.id)
  position = Position(guess.minute, rivals)
  open = pool.open_minutes()
  prove if position.territory(open) is some(left) { wins(guess.minute, rivals, left.first) }
  Standing {
    guess,
    territory: position.territory(pool.season) else panic("a guess owns its own minute"),
    remaining: position.territory(open),
    by_time: chance(position, even, open),
    by_history: chance(position, historical, open),
  }
}

// Everyone in the pool, in the order that they joined it.
pub fn standings(pool: Pool, even: Estimate, historical: Estimate) -> List<Standing> {
  require even.season == pool.season and historical.season == pool.season
  claim terminates
  claim result.size == pool.guesses.size
  claim every i, entry in result { entry.guess == pool.guesses[i] and entry.is_true_to(pool) }

  pool.guesses.map(guess => standing(pool, guess, even, historical))
}

// The floe covers just the minutes at which its owner wins, and it's afloat just when one is open.
spec fn Standing.is_true_to(self, pool: Pool) -> Bool {
  (guess, rivals, open) = (@guess.minute, pool.rivals_of(@guess.id), pool.open_minutes())
  covers_its_wins = every minute in pool.season.first..=pool.season.last {
    @territory.has(minute) == wins(guess, rivals, minute)
  }

  can_still_win = any minute in open.first..=open.last { wins(guess, rivals, minute) }
  covers_its_wins and @is_afloat() == can_still_win
}

// The harm to rule out: someone is told that they've lost, and then the ice goes out nearest to
// their guess. That can't happen, even if the ice outlasts the season.
pub proof fn nobody_leaves_too_soon(guess: Minute, rivals: [Minute], open: Span, breakup: Int) {
  require guess <= open.last and open.first <= breakup
  claim if wins(guess, rivals, breakup) { Position(guess, rivals).territory(open) is not none }
}
