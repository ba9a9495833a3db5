// The pool that a first visit shows. The river, its people and its history are all made up.
import time { Date, TimeOfDay }
import ../rules/history { Breakup }
import ../rules/minutes { Span }
import ../rules/pool { Guess, Pool }

const river = "Little Otter River"

// Each has a name, a month, a day, an hour and a minute.
const guesses: List<(Text, Int, Int, Int, Int)> = [
  ("Wendell", 4, 12, 9, 30), ("Priya", 4, 19, 16, 20), ("Old Gus", 4, 24, 6, 0),
  ("Maja", 4, 27, 15, 14), ("Tomás", 4, 30, 12, 0), ("June", 5, 5, 17, 55),
  ("Ilya", 5, 8, 11, 11), ("Noor", 5, 12, 14, 40), ("Aunt Bea", 5, 16, 20, 5),
]

// The breakups of the years before, newest first, each as a month, a day, an hour and a minute.
const past: List<(Int, Int, Int, Int)> = [
  (4, 27, 15, 56), (4, 26, 5, 18), (5, 8, 16, 1), (5, 2, 18, 47), (4, 30, 12, 50),
  (4, 27, 13, 6), (4, 16, 0, 21), (5, 1, 13, 18), (5, 1, 11, 2), (4, 23, 15, 39),
  (4, 24, 14, 25), (4, 25, 15, 48), (5, 14, 14, 41), (4, 22, 19, 39), (5, 4, 16, 24),
  (4, 29, 9, 6), (5, 3, 20, 41), (5, 6, 22, 53), (4, 27, 17, 47), (5, 2, 17, 29),
  (4, 28, 12, 1), (4, 20, 14, 16), (4, 29, 18, 22), (5, 7, 21, 27),
]

// The pool for the spring that's under way, or else the next one.
pub fn pool_for(today: Date) -> Pool {
  year = if today.month > 5 { today.year + 1 } else { today.year }
  first = minutes.at(Date { year, month: 4, day: 10 })
  last = minutes.at(Date { year, month: 5, day: 19 }, 23, 59)
  var pool = Pool(river, Span { first, last })
  for (name, month, day, hour, minute) in guesses {
    pool.add_guess(name, minutes.at(Date { year, month, day }, hour, minute)) catch _ {
      panic("the example breaks a rule")
    }
  }

  for i, (month, day, hour, minute) in past {
    date = Date { year: year - 1 - i, month, day }
    pool.add_past(Breakup { date, time: TimeOfDay.of(hour, minute, 0) })
  }

  pool
}

// Whether the page calls this pool the example. A real river may have this name, so it also has to
// have some of the made-up people, or else a record that's all made up.
pub fn has_label(pool: Pool) -> Bool {
  if pool.river != river { return false }
  pool.guesses.any(is_made_up_guess) or (pool.past.size > 0 and pool.past.all(is_made_up_breakup))
}

// Whether a pool is kept when it's replaced. All are, but the example with nothing entered in it.
pub fn is_worth_keeping(pool: Pool) -> Bool { not has_label(pool) or has_own_entries(pool) }

fn has_own_entries(pool: Pool) -> Bool {
  not pool.guesses.all(is_made_up_guess)
    or not pool.past.all(is_made_up_breakup)
    or mixes_years(pool)
}

// Each year's example has the same days and times, so every entry points to one year's example. If
// two point to different years, someone has entered one of them by hand.
fn mixes_years(pool: Pool) -> Bool {
  years = pool.guesses.map(example_year_of_guess) + pool.past.filter_map(example_year_of_breakup)
  years.any(year => year != years[0])
}

pub fn is_made_up_guess(guess: Guess) -> Bool {
  (date, at) = (minutes.date(guess.minute), minutes.time_of_day(guess.minute))
  guesses.has((guess.name.written, date.month, date.day, at.hour, at.minute))
}

pub fn is_made_up_breakup(breakup: Breakup) -> Bool { example_year_of_breakup(breakup) is not none }

fn example_year_of_guess(guess: Guess) -> Int { minutes.date(guess.minute).year }

// The record begins the year before the example's, and goes back a year at a time. It's none for a
// breakup that no example has.
fn example_year_of_breakup(breakup: Breakup) -> Int? {
  at = try breakup.time
  index = try past.find((breakup.date.month, breakup.date.day, at.hour, at.minute))
  Int(breakup.date.year) + 1 + index
}

expect pool_for(Date { year: 2027, month: 5, day: 1 }).past[0].date.year == 2026
expect pool_for(Date { year: 2027, month: 11, day: 1 }).past[0].date.year == 2027
