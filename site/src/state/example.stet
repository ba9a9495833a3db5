// The pool that a first visit shows. The river, its people and its history are all made up.
import time { Date, TimeOfDay }
import ../rules/history { Breakup }
import ../rules/minutes { Span }
import ../rules/pool { Guess, Pool }

const river = "Little Otter River"

// Each has a name, a month, a day, an hour and a minute.
const guesses: List<(Text, Int, Int, Int, Int)> = [
  ("Wendell", 4, 12, 9, 30), ("Priya", 4, 19, 16, 20), ("Old Gus", 4, 24, 6, 0),
  ("Maja", 4, 27, 15, 14), ("Tomás", 4, 30, 12, 0), ("June", 5, 5, 17, 55),
  ("Ilya", 5, 8, 11, 11), ("Noor", 5, 12, 14, 40), ("Aunt Bea", 5, 16, 20, 5),
]

// The breakups of the years before, newest first, each as a month, a day, an hour and a minute.
const past: List<(Int, Int, Int, Int)> = [
  (4, 27, 15, 56), (4, 26, 5, 18), (5, 8, 16, 1), (5, 2, 18, 47), (4, 30, 12, 50),
  (4, 27, 13, 6), (4, 16, 0, 21), (5, 1, 13, 18), (5, 1, 11, 2), (4, 23, 15, 39),
  (4, 24, 14, 25), (4, 25, 15, 48), (5, 14, 14, 41), (4, 22, 19, 39), (5, 4, 16, 24),
  (4, 29, 9, 6), (5, 3, 20, 41), (5, 6, 22, 53), (4, 27, 17, 47), (5, 2, 17, 29),
  (4, 28, 12, 1), (4, 20, 14, 16), (4, 29, 18, 22), (5, 7, 21, 27),
]

// The pool for the spring that's under way, or else the next one.
pub fn pool_for(today: Date) -> Pool {
  year = if today.month > 5 { today.year + 1 } else { today.year }
  first = minutes.at(Date { year, month: 4, day: 10 })
  last = minutes.at(Date { year, month: 5, day: 19 }, 23, 59)
  var pool = Pool(river, Span { first, last })
  for (name, month, day, hour, minute) in guesses {
    pool.add_guess(name, minutes.at(Date { year, month, day }, hour, minute)) catch _ {
      panic("the example breaks a rule")
    }
  }

  for i, (month, day, hour, minute) in past {
    date = Date { year: year - 1 - i, month, day }
    pool.add_past(Breakup { date, time: TimeOfDay.of(hour, minute, 0) })
  }

  pool
}

// A real river may have this name, so the example also has to have some of its made-up people, or
// else a record that's all made up.
pub fn is_example(pool: Pool) -> Bool {
  if pool.river != river { return false }
  pool.guesses.any(is_made_up_guess) or (pool.past.size > 0 and pool.past.all(is_made_up_breakup))
}

// Whether this is the example with nothing entered in it, which is the only pool that isn't kept. A
// made-up day and time count as entered if they've been given another year than the rest imply.
pub fn is_all_made_up(pool: Pool) -> Bool {
  springs = pool.guesses.map(guess => Int(minutes.date(guess.minute).year))
    + pool.past.filter_map(made_up_for)
  is_example(pool)
    and pool.guesses.all(is_made_up_guess)
    and pool.past.all(is_made_up_breakup)
    and springs.min() == springs.max()
}

pub fn is_made_up_guess(guess: Guess) -> Bool {
  (date, at) = (minutes.date(guess.minute), minutes.time_of_day(guess.minute))
  guesses.has((guess.name.written, date.month, date.day, at.hour, at.minute))
}

pub fn is_made_up_breakup(breakup: Breakup) -> Bool { made_up_for(breakup) is not none }

// The year of the example that has this breakup in its record.
fn made_up_for(breakup: Breakup) -> Int? {
  at = try breakup.time
  index = try past.find((breakup.date.month, breakup.date.day, at.hour, at.minute))
  Int(breakup.date.year) + 1 + index
}

expect pool_for(Date { year: 2027, month: 5, day: 1 }).past[0].date.year == 2026
expect pool_for(Date { year: 2027, month: 11, day: 1 }).past[0].date.year == 2027
