// Adding, changing and removing one guess, and closing the entries.
part of pool

// Two people may choose the same minute, but they can't have the same name.
spec fn is_valid_guess(name: Str, minute: Minute, others: [Guess], season: Season) -> Bool {
  key = match_key_of(name)
  key != ""
    and (every other in others { other.name.match_key != key })
    and season.first <= minute <= season.last
}

fn Pool.checked_guess(self, id: Size, typed: Str, minute: Minute) -> Guess {
  name = Name(typed)
  if name.is_blank() { fail Refusal.no_name }
  for other in @guesses {
    if other.id != id and other.name.matches(name) { fail Refusal.name_taken(other.name.written) }
  }

  if not @season.has(minute) { fail Refusal.out_of_season }
  Guess { id, name, minute }
}

// Whether a guess may be moved or removed, if that leaves the guesses as `after`.
spec fn Pool.may_leave(self, guess: Guess, after: [Guess]) -> Bool {
  not @are_entries_closed and not is_out(guess, @guesses, @report) and every other in @guesses {
    if is_out(other, @guesses, @report) { is_out(other, after, @report) }
  }
}

fn Pool.check_movable(self, guess: Guess) {
  if @are_entries_closed { fail Refusal.entries_closed }
  if is_out(guess, @guesses, @report) { fail Refusal.out(guess.name.written) }
}

fn Pool.brought_back(self, after: [Guess]) -> List<Guess> {
  @guesses.filter(guess => is_out(guess, @guesses, @report) and not is_out(guess, after, @report))
}

fn Pool.check_nobody_returns(self, after: [Guess]) {
  returning = @brought_back(after)
  if returning.size > 0 {
    fail Refusal.brings_back(returning.map(guess => guess.name.written))
  }
}

// A guess gets the lowest id that's free, since its id chooses its color.
fn free_id(guesses: [Guess]) -> Size {
  claim every guess in guesses { guess.id != result }

  var id: Size = 0
  while guesses.any(guess => guess.id == id) {
    invariant id <= guesses.count(guess => guess.id < id)

    prove guesses.count(guess => guess.id < id + 1)
      == guesses.count(guess => guess.id < id) + guesses.count(guess => guess.id == id)
    id += 1
  }

  id
}

pub fn Pool.add_guess(edit self, name: Str, minute: Minute) {
  spec others = old @guesses
  claim succeeds
    == (@went_out is none
      and not @are_entries_closed
      and others.size < max_guesses
      and is_valid_guess(name, minute, others, @season)
      and (@report else minute) <= minute)
  claim if fails { identical(self, old self) }
  claim if succeeds {
    @guesses.last() is some(added)
      and added.name == Name(name)
      and added.minute == minute
      and identical(self, Pool { ..old self, guesses: others + [added] })
  }

  // So a newcomer gets the chance that they were shown, which was worked out against these rivals.
  claim if succeeds { @rivals_of(@guesses[others.size].id) == old @taken() }

  if @has_breakup() { fail Refusal.closed }
  if @are_entries_closed { fail Refusal.entries_closed }
  if @guesses.size == max_guesses { fail Refusal.full }
  guess = @checked_guess(free_id(@guesses), name, minute)
  if @is_before_report(minute) { fail Refusal.guess_before_report }
  @guesses.push(guess)
}

// An id may have passed to someone else, so the guess to change or remove is given whole.
pub fn Pool.change_guess(edit self, guess: Guess, name: Str, minute: Minute) {
  spec before = old @guesses
  spec others = before.filter(other => other != guess)
  spec may_move = ((old @report) else minute) <= minute
    and (old self).may_leave(guess, others + [Guess { ..guess, minute }])
  claim succeeds
    == (@went_out is none
      and before.has(guess)
      and is_valid_guess(name, minute, others, @season)
      and (minute == guess.minute or may_move))
  claim if fails { identical(self, old self) }
  claim identical(self, Pool { ..old self, guesses: @guesses }) and @guesses.size == before.size
  claim every i, was in before {
    if was != guess {
      @guesses[i] == was
    } else if succeeds {
      @guesses[i] == Guess { id: guess.id, name: Name(name), minute }
    }
  }

  if @has_breakup() { fail Refusal.closed }
  index = @guesses.find(guess) else fail Refusal.no_such_guess
  var after = copy @guesses
  after[index] = @checked_guess(guess.id, name, minute)
  if minute != guess.minute {
    @check_movable(guess)
    if @is_before_report(minute) { fail Refusal.guess_before_report }
    prove every other in before {
      is_out(other, after, @report) == is_out(other, others + [Guess { ..guess, minute }], @report)
    }

    @check_nobody_returns(after)
  }

  @guesses = after
}

pub fn Pool.remove_guess(edit self, guess: Guess) {
  spec before = old @guesses
  claim identical(self, Pool { ..old self, guesses: @guesses })
  claim succeeds
    == (@went_out is none
      and before.has(guess)
      and (old self).may_leave(guess, before.filter(other => other != guess)))
  claim if fails { @guesses == before }
  claim every i, was in before {
    if succeeds and was == guess { @guesses == before.without(i) }
  }

  if @has_breakup() { fail Refusal.closed }
  index = @guesses.find(guess) else fail Refusal.no_such_guess
  @check_movable(guess)
  var after = copy @guesses
  _ = after.remove(index)
  prove every other in before {
    is_out(other, after, @report) == is_out(other, before.filter(kept => kept != guess), @report)
  }

  @check_nobody_returns(after)
  @guesses = after
}

pub fn Pool.set_entries_closed(edit self, are_closed: Bool) {
  claim succeeds == (@went_out is none)
  claim if fails { identical(self, old self) }
  claim if succeeds {
    identical(self, Pool { ..old self, are_entries_closed: are_closed })
  }

  if @has_breakup() { fail Refusal.closed }
  @are_entries_closed = are_closed
}
