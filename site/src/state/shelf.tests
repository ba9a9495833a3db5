import time { Date }
import ../creek { creek_pool, empty_creek }
import ../rules/history { Breakup }

type Nth = Int where 0 <= it <= 8

// What can be done in the example. A change is to the nth guess or past breakup, if there is one.
type Play =
  | join
  | rename(Nth)
  | move(Nth)
  | remove(Nth)
  | remove_guesses
  | enter_year(Nth)
  | copy_to_another_year(Nth)
  | remove_year(Nth)
  | move_clock
  | blur

type Plays = List<Play> where it.size <= 4

fn apply(play: Play, edit pool: Pool) {
  match play {
    :join => pool.add_guess("Di {pool.guesses.size}", pool.season.last) catch :name_taken(_) {}
    :rename(n) => if copy pool.guesses.get(n) is some(guess) {
      pool.change_guess(guess, "{guess.name}s", guess.minute)
    }
    :move(n) => if copy pool.guesses.get(n) is some(guess) {
      pool.change_guess(guess, guess.name.written, guess.minute - 1)
    }
    :remove(n) => if copy pool.guesses.get(n) is some(guess) { pool.remove_guess(guess) }
    :remove_guesses => for guess in copy pool.guesses { pool.remove_guess(guess) }
    :enter_year(n) => pool.add_past(Breakup { date: Date { year: 2000 + n, month: 4, day: 5 } })
    :copy_to_another_year(n) => {
      breakup = copy pool.past[n]
      pool.add_past(Breakup { ..breakup, date: Date { ..breakup.date, year: 1990 } })
    }
    :remove_year(n) => pool.remove_past(2026 - n)
    :move_clock => pool.set_clock(pool.season.last)
    :blur => pool.blur = 5
  }
}

test "the example is kept, with a warning, just when it holds something that it didn't come with" (
  plays: Plays,
) {
  fresh = example.pool_for(Date { year: 2027, month: 1, day: 1 })
  var played = copy fresh
  for play in plays { apply(play, edit played) }
  has_entries = played.guesses.any(guess => not fresh.guesses.has(guess))
    or played.past.any(breakup => not fresh.past.has(breakup))

  var replaced = Shelf(played, creek_pool()), swapped = copy replaced
  warned_of = replaced.replacement(empty_creek()).dropped()
  expect warned_of == if has_entries { some(creek_pool()) } else { none }
  replaced.replace(empty_creek(), warned_of)
  expect replaced.kept == if has_entries { played } else { creek_pool() }
  swapped.swap()
  expect swapped.kept == if has_entries { some(played) } else { none }
}
