import random
import ../model { Tick }
import ../samples { pool_of }

fn list_of(rows: [(Str, Minute)]) -> List<Signup> {
  rows.map(((name, minute)) => Signup { name: Name(name), minute })
}

fn trio() -> Pool {
  var pool = Pool("Creek", Span { first: 0, last: 100 })
  _ = pool.enter_list(list_of([("Ada", 10), ("Bo", 40), ("Cy", 95)]))
  pool
}

// Bo keeps Ada out, and Cy is too far off to.
fn reported_trio() -> Pool {
  var pool = trio()
  pool.report_holding(50)
  pool
}

test "a list adds, moves and leaves guesses, which keep their spelling and id" {
  var pool = trio()
  pool.remove_guess(copy pool.guesses[0])
  expect pool.enter_list(list_of([("Di", 5), (" BO", 41), ("cy", 95), ("Ed", 5)]))
    == Tally { added: 2, moved: 1, unchanged: 1 }
  expect pool.guesses.map(guess => "{guess.id} {guess.name} {guess.minute}")
    == ["1 Bo 41", "2 Cy 95", "0 Di 5", "3 Ed 5"]
}

test "a signup that's at fault is pointed out, and nothing changes" {
  var pool = reported_trio()
  for (name, minute, reason) in [
    (" ", 60, Refusal.no_name),
    ("é".repeat(41), 60, Refusal.long_name),
    ("Ed", 101, Refusal.out_of_season),
    ("DI", 70, Refusal.listed_twice("DI")),
    ("Ed", 49, Refusal.guess_before_report),
    ("Cy", 49, Refusal.guess_before_report),
    ("Ada", 60, Refusal.out("Ada")),
  ] {
    expect pool.enter_list(list_of([("Di", 70), (name, minute)])) fails ListRefusal {
      reason,
      at: 1,
    }

    expect pool == reported_trio()
  }

  expect pool.enter_list(list_of([("é".repeat(40), 50)])).added == 1
}

test "no list is taken while entries are closed or a breakup is recorded" {
  var pool = trio()
  list = list_of([(each("Ada", "Di"), 10)])
  pool.set_entries_closed(true)
  expect pool.enter_list(list) fails ListRefusal { reason: :entries_closed, at: none }
  pool.record_breakup(50)
  expect pool.enter_list(list) fails ListRefusal { reason: :closed, at: none }
}

test "the same list can be entered again after a report, though someone on it is out" {
  var pool = reported_trio()
  expect pool.enter_list(list_of([("Ada", 10), ("Bo", 40), ("Cy", 95)])).unchanged == 3
  expect pool == reported_trio()
}

test "a move that would bring someone back is pointed out, unless another line keeps them out" {
  var pool = reported_trio()
  expect pool.enter_list(list_of([("Cy", 99), ("Bo", 90), ("Di", 100)])) fails ListRefusal {
    reason: :brings_back(["Ada"]),
    at: 1,
  }

  // Di would put Bo out if she came first, and Bo would bring Ada back if he did.
  list = list_of([("Bo", 90), ("Di", 50)])
  _ = pool.enter_list(if each(true, false) { list } else { list.reversed() })
  expect pool.taken() == [10, 90, 95, 50]
}

// Few names make twice-listed and known ones common.
type Person = Int where 0 <= it <= 7

data Pasting { ticks: List<Tick>, report: Tick?, rows: List<(Person, Tick?)>, seed: u8 }
  where ticks.size <= 5 and rows.size <= 4

fn minutes_by_name(guesses: [Guess]) -> List<(Text, Minute)> {
  guesses.map(guess => (guess.name.match_key, guess.minute)).sorted()
}

// A row with no minute repeats that person's guess, or is outside the season if they have none.
test "in any order, a list is taken just when a slow model takes it, with the same minutes" (
  case: Pasting,
) {
  var pool = pool_of(case.ticks.map(tick => Minute(tick)))
  if case.report is some(minute) { pool.report_holding(minute) }
  were_out = out.downstream(pool.guesses, pool.report)

  var list = List<Signup>(), after = copy pool.guesses, is_allowed = true
  var tally = Tally { added: 0, moved: 0, unchanged: 0 }
  for (person, tick) in case.rows {
    was = case.ticks.get(person)
    minute: Minute = if tick is some(chosen) {
      chosen
    } else if was is some(kept) {
      kept
    } else {
      24
    }

    list.push(Signup { name: Name("P{person}"), minute })
    if case.rows.count(row => row.0 == person) > 1 { is_allowed = false }
    if was is some(kept) and kept == minute {
      tally.unchanged += 1
      continue
    }

    if were_out.has(person) or not ((case.report else 0) <= minute <= 23) { is_allowed = false }
    if was is none {
      tally.added += 1
      after.push(Guess { id: person, name: Name("P{person}"), minute })
    } else {
      tally.moved += 1
      after[person].minute = minute
    }
  }

  if not were_out.all(id => out.downstream(after, pool.report).has(id)) { is_allowed = false }

  var rng = random.new(case.seed)
  for _ in 0..3 {
    var changed = copy pool
    answer = some(changed.enter_list(list)) catch _ { none }
    expect answer == if is_allowed { some(tally) } else { none }
    expect minutes_by_name(changed.guesses)
      == minutes_by_name(if is_allowed { after } else { pool.guesses })
    rng.shuffle(edit list)
  }
}
