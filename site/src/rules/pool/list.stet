// Entering a whole list of guesses. It's one change to the pool, so each line is judged by
// the pool as it was before the list, and never by what the earlier lines have done.
part of pool

pub data Signup { name: Name, minute: Minute }

pub data Tally { added: Size, moved: Size, unchanged: Size }

// `at` is the position in the list of a signup that's at fault, if there is one.
pub data ListRefusal { reason: Refusal, at: Size? = none }

spec fn is_listed(guess: Guess, list: [Signup]) -> Bool {
  any signup in list { signup.name.match_key == guess.name.match_key }
}

spec fn is_new(signup: Signup, guesses: [Guess]) -> Bool {
  every guess in guesses { guess.name.match_key != signup.name.match_key }
}

// Whether a signup will do, whatever else is on its list.
spec fn Pool.allows(self, signup: Signup) -> Bool {
  is_unchanged = any guess in @guesses {
    guess.name.match_key == signup.name.match_key and guess.minute == signup.minute
  }

  is_for_someone_out = any guess in @guesses {
    guess.name.match_key == signup.name.match_key and is_out(guess, @guesses, @report)
  }

  signup.name.match_key != ""
    and signup.name.written.char_count() <= max_name_chars
    and @season.first <= signup.minute <= @season.last
    and (is_unchanged or (not is_for_someone_out and (@report else signup.minute) <= signup.minute))
}

// Whether each guess that's out is still beaten, by a signup or by someone who isn't listed.
spec fn Pool.keeps_out(self, list: [Signup]) -> Bool {
  from = @report else return true
  every guess in @guesses {
    if is_out(guess, @guesses, @report) {
      (any signup in list { distance(signup.minute, from) < from - guess.minute })
        or any other in @guesses {
          not is_listed(other, list) and distance(other.minute, from) < from - guess.minute
        }
    }
  }
}

spec fn Pool.takes(self, list: [Signup]) -> Bool {
  @went_out is none
    and not @are_entries_closed
    and (every signup in list { @allows(signup) })
    and list.all_distinct(signup => signup.name.match_key)
    and @guesses.size + list.count(signup => is_new(signup, @guesses)) <= max_guesses
    and @keeps_out(list)
}

// Everyone on the list has the minute on their line. The old guesses keep their ids and spellings,
// and their minutes too unless they're listed, and each new one is from the list.
spec fn is_entered(list: [Signup], before: [Guess], after: [Guess]) -> Bool {
  (every signup in list {
    any guess in after {
      guess.name.match_key == signup.name.match_key and guess.minute == signup.minute
    }
  })
    and before.size <= after.size
    and (every i, was in before {
      after[i].id == was.id
        and after[i].name == was.name
        and (is_listed(was, list) or after[i].minute == was.minute)
    })
    and every i in before.size..after.size {
      any signup in list {
        signup.name == after[i].name and signup.minute == after[i].minute
      }
    }
}

pub fn Pool.enter_list(edit self, list: [Signup]) -> Tally {
  claim succeeds == (old self).takes(list)
  claim if fails { identical(self, old self) }
  claim identical(self, Pool { ..old self, guesses: @guesses })
  claim if succeeds { is_entered(list, old @guesses, @guesses) }
  claim if succeeds { @guesses.size == (old @guesses).size + result.added }

  // The harm to rule out: a list slips someone into a minute that the ice is known to have
  // outlasted.
  claim every guess in @guesses {
    if @is_before_report(guess.minute) { (old @guesses).has(guess) }
  }

  if @has_breakup() { fail ListRefusal { reason: :closed } }
  if @are_entries_closed { fail ListRefusal { reason: :entries_closed } }
  @check_signups(list)
  added = list.count(signup => not has_name(@guesses, signup.name))
  if @guesses.size + added > max_guesses { fail ListRefusal { reason: :full } }

  after = with_list(@guesses, list)
  @check_nobody_returns(after) catch reason {
    fail ListRefusal { reason, at: @move_that_brings_back(list, after) }
  }

  moved = list.count(signup => @guesses.any(guess => signup.moves(guess)))
  @guesses = after
  Tally { added, moved, unchanged: list.size - added - moved }
}

fn Signup.moves(self, guess: Guess) -> Bool {
  guess.name.matches(@name) and @minute != guess.minute
}

fn Pool.check_signups(self, list: [Signup]) {
  proved require not @are_entries_closed
  claim succeeds
    == ((every signup in list { @allows(signup) })
      and list.all_distinct(signup => signup.name.match_key))

  var seen = Set<Text>()
  for at, signup in list {
    @check_signup(signup) catch reason { fail ListRefusal { reason, at } }
    if not seen.add(signup.name.match_key) {
      fail ListRefusal { reason: :listed_twice(signup.name.written), at }
    }
  }
}

// A guess that keeps its minute may be out, or before the report, since a list is pasted whole.
fn Pool.check_signup(self, signup: Signup) {
  if signup.name.is_blank() { fail Refusal.no_name }
  if signup.name.written.char_count() > max_name_chars { fail Refusal.long_name }
  if not @season.has(signup.minute) { fail Refusal.out_of_season }
  if @guesses.first_where(guess => guess.name.matches(signup.name)) is some(guess) {
    if guess.minute == signup.minute { return }
    @check_movable(guess)
  }

  if @is_before_report(signup.minute) { fail Refusal.guess_before_report }
}

spec fn are_apart(guesses: [Guess]) -> Bool {
  every later in 0..guesses.size {
    every earlier in 0..later {
      guesses[earlier].id != guesses[later].id
        and guesses[earlier].name.match_key != guesses[later].name.match_key
    }
  }
}

fn with_list(guesses: [Guess], list: [Signup]) -> List<Guess> {
  proved require are_apart(guesses) and list.all_distinct(signup => signup.name.match_key)
  claim are_apart(result) and is_entered(list, guesses, result)
  claim result.size == guesses.size + list.count(signup => is_new(signup, guesses))

  var after = List<Guess>()
  after.extend(guesses)
  for at, signup in list {
    invariant are_apart(after) and is_entered(list[..at], guesses, after)
    invariant after.size == guesses.size + list[..at].count(done => is_new(done, guesses))

    if after.find_where(guess => guess.name.matches(signup.name)) is some(index) {
      after[index].minute = signup.minute
    } else {
      after.push(Guess { id: free_id(after), name: signup.name, minute: signup.minute })
    }
  }

  after
}

// The first signup that moves a guess which was keeping out someone who'd come back.
fn Pool.move_that_brings_back(self, list: [Signup], after: [Guess]) -> Size? {
  returning = @brought_back(after)
  keepers = @guesses.filter(keeper => returning.any(guess => is_out(guess, [keeper], @report)))
  list.find_where(signup => keepers.any(keeper => signup.moves(keeper)))
}

// The lemma below is about enter_list itself, which a claim can call only on a copy.
fn entered(take pool: Pool, list: [Signup]) -> Pool? {
  _ = pool.enter_list(list) catch _ { return none }
  pool
}

pub proof fn order_never_matters(pool: Pool, list: [Signup], shuffled: [Signup]) {
  require is_permutation(list, shuffled)
  claim (entered(pool, list) is none) == (entered(pool, shuffled) is none)
  claim if entered(pool, list) is some(one) and entered(pool, shuffled) is some(other) {
    every guess in one.guesses {
      any same in other.guesses { same.name == guess.name and same.minute == guess.minute }
    }
  }

  is_taken_in_any_order(pool, list, shuffled)
  is_taken_in_any_order(pool, shuffled, list)
  if entered(pool, list) is some(one) and entered(pool, shuffled) is some(other) {
    has_one_outcome(list, shuffled, pool.guesses, one.guesses, other.guesses)
  }
}

proof fn is_taken_in_any_order(pool: Pool, list: [Signup], shuffled: [Signup]) {
  require is_permutation(list, shuffled)
  claim if pool.takes(list) { pool.takes(shuffled) }
}

proof fn has_one_outcome(
  list: [Signup],
  shuffled: [Signup],
  before: [Guess],
  one: [Guess],
  other: [Guess],
) {
  require is_permutation(list, shuffled) and list.all_distinct(signup => signup.name.match_key)
  require is_entered(list, before, one) and is_entered(shuffled, before, other)
  require are_apart(one) and are_apart(other)
  claim every guess in one {
    any same in other { same.name == guess.name and same.minute == guess.minute }
  }
}
