// The harm to rule out in sharing: a minute that goes to nobody, or is given out more than once.
part of standings

// How many people win if the ice goes out at this minute.
spec fn winners(pool: Pool, minute: Int) -> Int {
  pool.guesses.count(guess => pool.is_nearest(guess, minute))
}

spec fn share_of(pool: Pool, guess: Guess, minute: Int) -> Int {
  fair_share(guess.minute, pool.rivals_of(guess.id), minute)
}

spec fn stake_of(pool: Pool, guess: Guess, estimate: Estimate, open: Span) -> Int {
  fair_stake(guess.minute, pool.rivals_of(guess.id), estimate, open)
}

// A minute's shares make the whole minute. A tie of more than 16 loses under one part for each.
pub proof fn shares_add_up(pool: Pool, minute: Int) {
  require pool.guesses.size > 0

  spec given = pool.guesses.sum(guess => share_of(pool, guess, minute))
  claim parts - winners(pool, minute) < given <= parts
  claim if winners(pool, minute) <= 16 { given == parts }

  someone_is_nearest(pool, minute)
  tied = winners(pool, minute)
  prove every i, guess in pool.guesses {
    share_of(pool, guess, minute) == if pool.is_nearest(guess, minute) { parts / tied } else { 0 }
  } by {
    winners_share_equally(pool, i, minute)
  }

  sum_of_equal_shares(
    pool.guesses,
    guess => pool.is_nearest(guess, minute),
    guess => share_of(pool, guess, minute),
    parts / tied,
  )
  division_loses_little(tied)
}

// The stakes behind the chances make the whole, unless a tie of more than 16 is rounded. Even then
// they come to over 99.95% of it.
pub proof fn stakes_add_up(pool: Pool, estimate: Estimate, open: Span) {
  require pool.guesses.size > 0 and estimate.season.covers(open)

  spec given = pool.guesses.sum(guess => stake_of(pool, guess, estimate, open))
  spec whole = whole_stake(estimate, open)
  claim given <= whole and 10_000 * given > 9995 * whole
  claim if every minute in open.first..=open.last { winners(pool, minute) <= 16 } { given == whole }

  decreases open.size()

  shares_add_up(pool, open.last)
  weight = estimate.weight(open.last)
  sum_scaled(
    pool.guesses,
    weight,
    guess => share_of(pool, guess, open.last),
    guess => weight * share_of(pool, guess, open.last),
  )
  if open.first < open.last {
    earlier = Span { first: open.first, last: open.last - 1 }
    stakes_add_up(pool, estimate, earlier)
    prove given
      == pool.guesses.sum(guess => stake_of(pool, guess, estimate, earlier))
        + pool.guesses.sum(guess => weight * share_of(pool, guess, open.last))
    prove whole == whole_stake(estimate, earlier) + weight * parts
  } else {
    prove given == pool.guesses.sum(guess => weight * share_of(pool, guess, open.last))
    prove whole == weight * parts
  }
}

// Those who are nearest to a minute get equal shares of it, and nobody else gets any.
pub proof fn winners_share_equally(pool: Pool, index: Int, minute: Int) {
  require 0 <= index < pool.guesses.size

  spec guess = pool.guesses[index]
  claim share_of(pool, guess, minute)
    == if pool.is_nearest(guess, minute) { parts / winners(pool, minute) } else { 0 }

  others = pool.guesses.without(index)
  rivals = pool.rivals_of(guess.id)
  prove rivals == others.map(other => other.minute)
  prove wins(guess.minute, rivals, minute) == pool.is_nearest(guess, minute)
  if pool.is_nearest(guess, minute) {
    count_same(
      others,
      other => pool.is_nearest(other, minute),
      other => distance(other.minute, minute) == distance(guess.minute, minute),
    )
  }
}

proof fn someone_is_nearest(pool: Pool, minute: Int) {
  claim pool.guesses.is_empty() or any guess in pool.guesses { pool.is_nearest(guess, minute) }

  if pool.guesses.size > 0 {
    prove pool.is_nearest(nearest_of(pool.guesses, minute), minute)
  }
}

spec fn nearest_of(guesses: [Guess], minute: Int) -> Guess {
  require guesses.size > 0
  claim guesses.has(result)
  claim every other in guesses {
    distance(result.minute, minute) <= distance(other.minute, minute)
  }

  if guesses.size == 1 { return guesses[0] }
  rest = nearest_of(guesses[1..], minute)
  if distance(guesses[0].minute, minute) <= distance(rest.minute, minute) {
    guesses[0]
  } else {
    rest
  }
}

proof fn sum_of_equal_shares(
  guesses: [Guess],
  has_won: fn(Guess) -> Bool,
  share: fn(Guess) -> Int,
  each: Int,
) {
  require every guess in guesses {
    share(guess) == if has_won(guess) { each } else { 0 }
  }

  claim guesses.sum(share) == guesses.count(has_won) * each
}

proof fn division_loses_little(tied: Int) {
  require tied > 0
  claim parts - tied < tied * (parts / tied) <= parts
  claim if tied <= 16 { tied * (parts / tied) == parts }
}
