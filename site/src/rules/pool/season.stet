// Changing a pool's season.
part of pool

// A clock that hasn't started stays at the start of the season.
pub fn Pool.set_season(edit self, season: Season) {
  spec holds_guesses = every guess in old @guesses { season.has(guess.minute) }
  spec holds_breakup = if (old @went_out) is some(breakup) { season.has(breakup) }
  spec holds_report = if (old @report) is some(report) { season.has(report) }
  spec is_waiting = old (@clock == @season.first and @went_out != @clock and @report != @clock)
  claim succeeds == (holds_guesses and holds_breakup and holds_report)
  claim if fails { identical(self, old self) }
  claim identical(self, Pool { ..old self, season: @season, clock: @clock })
  claim if succeeds {
    @season == season and @clock == if is_waiting { season.first } else { season.clamp(old @clock) }
  }

  for guess in @guesses {
    if not season.has(guess.minute) { fail Refusal.strands(guess.name.written) }
  }

  if @went_out is some(minute) and not season.has(minute) { fail Refusal.strands_breakup }
  if @report is some(minute) and not season.has(minute) { fail Refusal.strands_report }
  has_started = @clock > @season.first or @is_over() or @report == @clock
  (@season, @clock) = (season, if has_started { season.clamp(@clock) } else { season.first })
}
