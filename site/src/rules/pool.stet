// A pool is all that the organizer enters, and all that's saved or shared. This file says
// what a pool holds and what's always true of it, and each part has one way of changing it.
import json { Json }
import ./history { Blur, Breakup }
import ./minutes { Minute, Season, Span }
import ./name { Name, match_key_of, max_name_chars }
import ./nearest { distance }
import ./out { all_stay_out, is_out }

part pool/guesses, pool/list, pool/clock, pool/report, pool/season, pool/past

must not panic

// A pool can arrive in a stranger's link, and comparing its guesses takes time by their square.
pub const max_guesses = 300

pub data Guess { key id: Size, name: Name, minute: Minute }

pub fn has_name(guesses: [Guess], name: Name) -> Bool {
  guesses.any(guess => guess.name.matches(name))
}

// Why a pool won't take a change.
pub type Refusal =
  | closed
  | entries_closed
  | full
  | no_name
  | long_name
  | name_taken(Text)
  | listed_twice(Text)
  | out_of_season
  | guess_before_report
  | out(Text)
  | brings_back(List<Text>)
  | strands(Text)
  | strands_breakup
  | strands_report
  | breakup_before_report
  | report_is_final
  | no_such_guess

// The ice has really held through every minute before `report`. The clock only looks: it shows how
// things stand if the ice holds until then. Once `went_out` is known, the clock can be wound back
// for a replay, but it can't pass that minute.
pub type Pool {
  pub river: Text,
  pub blur: Blur = 3,
  pub readonly season: Season,
  pub readonly guesses: List<Guess> = [],
  pub readonly past: List<Breakup> = [],
  pub readonly clock: Minute,
  pub readonly went_out: Minute? = none,
  pub readonly report: Minute? = none,
  pub readonly are_entries_closed: Bool = false,
}
  claim @guesses.size <= max_guesses
  claim every guess in @guesses { @season.has(guess.minute) }
  // allow(slow-guard): The first claim limits the size.
  claim every later in 0..@guesses.size {
    every earlier in 0..later { @guesses[earlier].id != @guesses[later].id }
  }
  claim every guess in @guesses { guess.name.match_key != "" }
  // allow(slow-guard): The first claim limits the size.
  claim every later in 0..@guesses.size {
    every earlier in 0..later {
      @guesses[earlier].name.match_key != @guesses[later].name.match_key
    }
  }
  // The newest breakup comes first, and no year has two.
  claim every i in 1..@past.size { @past[i - 1].date.year > @past[i].date.year }
  claim @season.has(@clock)
  claim if @went_out is some(minute) { @clock <= minute <= @season.last }
  claim if @report is some(minute) { @season.first <= minute <= (@went_out else @season.last) }
  // The harm to rule out: someone who knows when the ice went out changes who won.
  claim every method {
    if (old @went_out) is not none { @guesses == old @guesses and @report == old @report }
  }
  // Another harm: someone who's out comes back, though the report wasn't withdrawn or set earlier.
  claim every method {
    if (old @report) is some(was) and @report is some(now) and was <= now {
      all_stay_out(old @guesses, was, @guesses, now)
    }
  }
  // While entries are closed, a guess can only be renamed.
  claim every method {
    if old @are_entries_closed {
      @guesses.size == (old @guesses).size and every i, was in old @guesses {
        @guesses[i].id == was.id and @guesses[i].minute == was.minute
      }
    }
  }

pub Pool is Json

pub fn Pool.new(river: Str, season: Season) -> Pool {
  claim result.season == season and result.guesses.is_empty() and result.past.is_empty()
  claim result.report is none and not result.are_entries_closed
  claim every minute in season.first..=season.last { result.is_open(minute) }

  Pool { river, season, clock: season.first }
}

// Whether nobody in the pool is closer to a minute than this guess is.
pub spec fn Pool.is_nearest(self, guess: Guess, minute: Int) -> Bool {
  every other in @guesses {
    distance(guess.minute, minute) <= distance(other.minute, minute)
  }
}

pub fn Pool.taken(self) -> List<Minute> {
  claim result.size == @guesses.size and every i, guess in @guesses { result[i] == guess.minute }

  @guesses.map(guess => guess.minute)
}

// Everyone else's minute, once for each person who chose it.
pub fn Pool.rivals_of(self, id: Size) -> List<Minute> {
  claim every i, guess in @guesses {
    if guess.id == id { result == @guesses.without(i).map(other => other.minute) }
  } by {
    drops_only(@guesses, i, id)
  }

  @guesses.filter(other => other.id != id).map(other => other.minute)
}

proof fn drops_only(guesses: [Guess], at: Int, id: Size) {
  require 0 <= at and every i, guess in guesses { (guess.id == id) == (i == at) }
  claim guesses.filter(other => other.id != id)
    == if at < guesses.size { guesses.without(at) } else { guesses }

  if guesses.size > 0 { drops_only(guesses[..guesses.size - 1], at, id) }
}
