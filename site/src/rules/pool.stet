// A pool is all that the organizer enters, and all that's saved or shared.
import json { Json }
import ./history { Blur, Breakup }
import ./minutes { Minute, Season, Span }
import ./name { Name, match_key_of }
import ./nearest { distance }
import ./out { all_stay_out, is_out }

part sheet

must not panic

// A pool can arrive in a stranger's link, and comparing its guesses takes time by their square.
pub const max_guesses = 300

pub data Guess { key id: Size, name: Name, minute: Minute }

pub type Refusal =
  | closed
  | entries_closed
  | full
  | no_name
  | long_name
  | name_taken(Text)
  | listed_twice(Text)
  | out_of_season
  | guess_before_report
  | out(Text)
  | brings_back(List<Text>)
  | strands(Text)
  | strands_breakup
  | strands_report
  | breakup_before_report
  | report_is_final
  | no_such_guess
  | settings_changed
  | pool_changed

// The ice has really held through every minute before `report`. The clock only looks: it shows how
// things stand if the ice holds until then. Once `went_out` is known, the clock can be wound back
// for a replay, but it can't pass that minute.
pub type Pool {
  pub river: Text,
  pub blur: Blur = 3,
  pub readonly season: Season,
  pub readonly guesses: List<Guess> = [],
  pub readonly past: List<Breakup> = [],
  pub readonly clock: Minute,
  pub readonly went_out: Minute? = none,
  pub readonly report: Minute? = none,
  pub readonly are_entries_closed: Bool = false,
}
  claim @guesses.size <= max_guesses
  claim every guess in @guesses { @season.has(guess.minute) }
  // allow(slow-guard): The first claim limits the size.
  claim every later in 0..@guesses.size {
    every earlier in 0..later { @guesses[earlier].id != @guesses[later].id }
  }
  claim every guess in @guesses { guess.name.match_key != "" }
  // allow(slow-guard): The first claim limits the size.
  claim every later in 0..@guesses.size {
    every earlier in 0..later {
      @guesses[earlier].name.match_key != @guesses[later].name.match_key
    }
  }
  // The newest breakup comes first, and no year has two.
  claim every i in 1..@past.size { @past[i - 1].date.year > @past[i].date.year }
  claim @season.has(@clock)
  claim if @went_out is some(minute) { @clock <= minute <= @season.last }
  claim if @report is some(minute) { @season.first <= minute <= (@went_out else @season.last) }
  // The harm to rule out: someone who knows when the ice went out changes who won.
  claim every method {
    if (old @went_out) is not none { @guesses == old @guesses and @report == old @report }
  }
  // Another harm: someone who's out comes back, though the report wasn't withdrawn or set earlier.
  claim every method {
    if (old @report) is some(was) and @report is some(now) and was <= now {
      all_stay_out(old @guesses, was, @guesses, now)
    }
  }
  // While entries are closed, a guess can only be renamed.
  claim every method {
    if old @are_entries_closed {
      @guesses.size == (old @guesses).size and every i, was in old @guesses {
        @guesses[i].id == was.id and @guesses[i].minute == was.minute
      }
    }
  }

pub Pool is Json

pub fn Pool.new(river: Str, season: Season) -> Pool {
  claim result.season == season and result.guesses.is_empty() and result.past.is_empty()
  claim result.report is none and not result.are_entries_closed
  claim every minute in season.first..=season.last { result.is_open(minute) }

  Pool { river, season, clock: season.first }
}

// Whether the ice could go out at this minute, as seen from the clock. Once the clock has reached
// the breakup, no other minute is left.
pub spec fn Pool.is_open(self, minute: Int) -> Bool {
  if @went_out is some(breakup) and breakup <= @clock { return minute == breakup }
  @clock <= minute <= @season.last
}

// Whether nobody in the pool is closer to a minute than this guess is.
pub spec fn Pool.is_nearest(self, guess: Guess, minute: Int) -> Bool {
  every other in @guesses {
    distance(guess.minute, minute) <= distance(other.minute, minute)
  }
}

pub fn Pool.is_over(self) -> Bool { @went_out == @clock }

// Guessing is closed while a breakup is recorded, wherever the clock is.
pub fn Pool.has_breakup(self) -> Bool { @went_out is not none }

pub fn Pool.is_before_report(self, minute: Minute) -> Bool {
  @report is some(report) and minute < report
}

// How long the ice is known to have held. With no report, the season's first minute stands in.
pub fn Pool.held_until(self) -> Minute { @report else @season.first }

pub type Outlook = looking_back | as_it_was | supposing

// How the clock stands to what has really happened. With a breakup, the ice did hold until any
// minute that the clock can show.
pub fn Pool.outlook(self) -> Outlook {
  known = @held_until()
  if @has_breakup() or @clock == known { return :as_it_was }
  if @clock < known { :looking_back } else { :supposing }
}

pub fn Pool.open_minutes(self) -> Span {
  claim @season.covers(result)
  claim every minute: Int { (result.first <= minute <= result.last) == @is_open(minute) }

  Span { first: @clock, last: if @is_over() { @clock } else { @season.last } }
}

pub fn Pool.taken(self) -> List<Minute> {
  claim result.size == @guesses.size and every i, guess in @guesses { result[i] == guess.minute }

  @guesses.map(guess => guess.minute)
}

// Everyone else's minute, once for each person who chose it.
pub fn Pool.rivals_of(self, id: Size) -> List<Minute> {
  claim every i, guess in @guesses {
    if guess.id == id { result == @guesses.without(i).map(other => other.minute) }
  } by {
    drops_only(@guesses, i, id)
  }

  @guesses.filter(other => other.id != id).map(other => other.minute)
}

proof fn drops_only(guesses: [Guess], at: Int, id: Size) {
  require 0 <= at and every i, guess in guesses { (guess.id == id) == (i == at) }
  claim guesses.filter(other => other.id != id)
    == if at < guesses.size { guesses.without(at) } else { guesses }

  if guesses.size > 0 { drops_only(guesses[..guesses.size - 1], at, id) }
}

// Two people may choose the same minute, but they can't have the same name.
spec fn is_valid_guess(name: Str, minute: Minute, others: [Guess], season: Season) -> Bool {
  key = match_key_of(name)
  key != ""
    and (every other in others { other.name.match_key != key })
    and season.first <= minute <= season.last
}

fn Pool.checked_guess(self, id: Size, typed: Str, minute: Minute) -> Guess {
  name = Name(typed)
  if name.match_key.is_empty() { fail Refusal.no_name }
  for other in @guesses {
    if other.id != id and other.name.match_key == name.match_key {
      fail Refusal.name_taken(other.name.written)
    }
  }

  if not @season.has(minute) { fail Refusal.out_of_season }
  Guess { id, name, minute }
}

// Whether a guess may be moved or removed, if that leaves the guesses as `after`.
spec fn Pool.may_leave(self, guess: Guess, after: [Guess]) -> Bool {
  not @are_entries_closed and not is_out(guess, @guesses, @report) and every other in @guesses {
    if is_out(other, @guesses, @report) { is_out(other, after, @report) }
  }
}

fn Pool.check_movable(self, guess: Guess) {
  if @are_entries_closed { fail Refusal.entries_closed }
  if is_out(guess, @guesses, @report) { fail Refusal.out(guess.name.written) }
}

fn Pool.brought_back(self, after: [Guess]) -> List<Guess> {
  @guesses.filter(guess => is_out(guess, @guesses, @report) and not is_out(guess, after, @report))
}

fn Pool.check_nobody_returns(self, after: [Guess]) {
  returning = @brought_back(after)
  if returning.size > 0 {
    fail Refusal.brings_back(returning.map(guess => guess.name.written))
  }
}

// A guess gets the lowest id that's free, since its id chooses its color.
fn free_id(guesses: [Guess]) -> Size {
  claim every guess in guesses { guess.id != result }

  var id: Size = 0
  while guesses.any(guess => guess.id == id) {
    invariant id <= guesses.count(guess => guess.id < id)

    prove guesses.count(guess => guess.id < id + 1)
      == guesses.count(guess => guess.id < id) + guesses.count(guess => guess.id == id)
    id += 1
  }

  id
}

pub fn Pool.add_guess(edit self, name: Str, minute: Minute) {
  spec others = old @guesses
  claim succeeds
    == (@went_out is none
      and not @are_entries_closed
      and others.size < max_guesses
      and is_valid_guess(name, minute, others, @season)
      and (@report else minute) <= minute)
  claim if fails { identical(self, old self) }
  claim if succeeds {
    @guesses.last() is some(added)
      and added.name == Name(name)
      and added.minute == minute
      and identical(self, Pool { ..old self, guesses: others + [added] })
  }

  // So a newcomer gets the chance that they were shown, which was worked out against these rivals.
  claim if succeeds { @rivals_of(@guesses[others.size].id) == old @taken() }

  if @has_breakup() { fail Refusal.closed }
  if @are_entries_closed { fail Refusal.entries_closed }
  if @guesses.size == max_guesses { fail Refusal.full }
  guess = @checked_guess(free_id(@guesses), name, minute)
  if @is_before_report(minute) { fail Refusal.guess_before_report }
  @guesses.push(guess)
}

// An id may have passed to someone else, so the guess to change or remove is given whole.
pub fn Pool.change_guess(edit self, guess: Guess, name: Str, minute: Minute) {
  spec before = old @guesses
  spec others = before.filter(other => other != guess)
  spec may_move = ((old @report) else minute) <= minute
    and (old self).may_leave(guess, others + [Guess { ..guess, minute }])
  claim succeeds
    == (@went_out is none
      and before.has(guess)
      and is_valid_guess(name, minute, others, @season)
      and (minute == guess.minute or may_move))
  claim if fails { identical(self, old self) }
  claim identical(self, Pool { ..old self, guesses: @guesses }) and @guesses.size == before.size
  claim every i, was in before {
    if was != guess {
      @guesses[i] == was
    } else if succeeds {
      @guesses[i] == Guess { id: guess.id, name: Name(name), minute }
    }
  }

  if @has_breakup() { fail Refusal.closed }
  index = @guesses.find(guess) else fail Refusal.no_such_guess
  var after = copy @guesses
  after[index] = @checked_guess(guess.id, name, minute)
  if minute != guess.minute {
    @check_movable(guess)
    if @is_before_report(minute) { fail Refusal.guess_before_report }
    prove every other in before {
      is_out(other, after, @report) == is_out(other, others + [Guess { ..guess, minute }], @report)
    }

    @check_nobody_returns(after)
  }

  @guesses = after
}

pub fn Pool.remove_guess(edit self, guess: Guess) {
  spec before = old @guesses
  claim identical(self, Pool { ..old self, guesses: @guesses })
  claim succeeds
    == (@went_out is none
      and before.has(guess)
      and (old self).may_leave(guess, before.filter(other => other != guess)))
  claim if fails { @guesses == before }
  claim every i, was in before {
    if succeeds and was == guess { @guesses == before.without(i) }
  }

  if @has_breakup() { fail Refusal.closed }
  index = @guesses.find(guess) else fail Refusal.no_such_guess
  @check_movable(guess)
  var after = copy @guesses
  _ = after.remove(index)
  prove every other in before {
    is_out(other, after, @report) == is_out(other, before.filter(kept => kept != guess), @report)
  }

  @check_nobody_returns(after)
  @guesses = after
}

pub fn Pool.set_entries_closed(edit self, are_closed: Bool) {
  claim succeeds == (@went_out is none)
  claim if fails { identical(self, old self) }
  claim if succeeds {
    identical(self, Pool { ..old self, are_entries_closed: are_closed })
  }

  if @has_breakup() { fail Refusal.closed }
  @are_entries_closed = are_closed
}

// The clock goes as near to the minute as the season and the breakup let it.
pub fn Pool.set_clock(edit self, minute: Int) {
  claim identical(self, Pool { ..old self, clock: @clock })
  claim if @clock > minute { @clock == @season.first }
  claim if @clock < minute { @clock == @season.last or @went_out == @clock }

  @clock = minute.clamp(@season.first, @went_out else @season.last)
}

// The pool as a link has it, with the clock at the last thing that really happened.
pub fn Pool.as_shared(self) -> Pool {
  claim identical(result, Pool { ..self, clock: result.clock })
  claim result.outlook() == :as_it_was and result.is_over() == (@went_out is not none)

  Pool { ..self, clock: @went_out else @held_until() }
}

// A report replaces the last, even with an earlier minute.
pub fn Pool.report_holding(edit self, minute: Minute) {
  claim succeeds == (@went_out is none and @season.first <= minute <= @season.last)
  claim if fails { identical(self, old self) }
  claim if succeeds {
    identical(self, Pool { ..old self, clock: minute, report: minute })
  }

  if @has_breakup() { fail Refusal.report_is_final }
  if not @season.has(minute) { fail Refusal.out_of_season }
  (@clock, @report) = (minute, minute)
}

pub fn Pool.withdraw_report(edit self) {
  claim succeeds == (@went_out is none)
  claim if fails { identical(self, old self) }
  claim if succeeds { identical(self, Pool { ..old self, report: none }) }

  if @has_breakup() { fail Refusal.report_is_final }
  @report = none
}

pub fn Pool.record_breakup(edit self, minute: Minute) {
  claim succeeds == ((@report else @season.first) <= minute <= @season.last)
  claim if fails { identical(self, old self) }
  claim if succeeds {
    identical(self, Pool { ..old self, clock: minute, went_out: minute })
  }

  if not @season.has(minute) { fail Refusal.out_of_season }
  if @is_before_report(minute) { fail Refusal.breakup_before_report }
  (@clock, @went_out) = (minute, minute)
}

pub fn Pool.forget_breakup(edit self) {
  claim identical(self, Pool { ..old self, went_out: none })

  @went_out = none
}

// A clock that hasn't started stays at the start of the season.
pub fn Pool.set_season(edit self, season: Season) {
  spec holds_guesses = every guess in old @guesses { season.has(guess.minute) }
  spec holds_breakup = if (old @went_out) is some(breakup) { season.has(breakup) }
  spec holds_report = if (old @report) is some(report) { season.has(report) }
  spec is_waiting = old (@clock == @season.first and @went_out != @clock and @report != @clock)
  claim succeeds == (holds_guesses and holds_breakup and holds_report)
  claim if fails { identical(self, old self) }
  claim identical(self, Pool { ..old self, season: @season, clock: @clock })
  claim if succeeds {
    @season == season and @clock == if is_waiting { season.first } else { season.clamp(old @clock) }
  }

  for guess in @guesses {
    if not season.has(guess.minute) { fail Refusal.strands(guess.name.written) }
  }

  if @went_out is some(minute) and not season.has(minute) { fail Refusal.strands_breakup }
  if @report is some(minute) and not season.has(minute) { fail Refusal.strands_report }
  has_started = @clock > @season.first or @is_over() or @report == @clock
  (@season, @clock) = (season, if has_started { season.clamp(@clock) } else { season.first })
}

// Each year has one breakup, so entering a year again corrects it.
pub fn Pool.add_past(edit self, breakup: Breakup) {
  spec other_years = (old @past).filter(other => other.date.year != breakup.date.year)
  claim identical(self, Pool { ..old self, past: @past })
  claim is_permutation(@past, other_years + [breakup])

  @remove_past(breakup.date.year)
  proof years_fall(@past)
  @past.push(breakup)

  // The sort then leaves no two of a year side by side.
  prove @past.all_distinct(other => other.date.year)
  @past.sort_by(other => -other.date.year)
}

pub fn Pool.remove_past(edit self, year: Int) {
  claim identical(self, Pool { ..old self, past: @past })
  claim @past == (old @past).filter(other => other.date.year != year)

  proof years_fall(@past)
  @past.retain(other => other.date.year != year)
}

proof fn years_fall(past: [Breakup]) {
  require every i in 1..past.size { past[i - 1].date.year > past[i].date.year }
  claim every later in 0..past.size {
    every earlier in 0..later { past[earlier].date.year > past[later].date.year }
  }
}

// The breakups that a later pool on this river begins with, including this pool's own.
pub fn Pool.record(self) -> List<Breakup> {
  own = @own_breakup() else return @past
  @past + [own]
}

fn Pool.own_breakup(self) -> Breakup? {
  minute = try @went_out
  Breakup { date: minutes.date(minute), time: minutes.time_of_day(minute) }
}

pub data Clash { own: Breakup, past: Breakup }

// The past breakup that this pool's own would replace in a later pool, since they share a year.
pub fn Pool.clash(self) -> Clash? {
  own = try @own_breakup()
  past = try @past.first_where(other => other.date.year == own.date.year and other != own)
  Clash { own, past }
}
