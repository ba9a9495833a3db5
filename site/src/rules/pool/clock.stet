// The clock, and the minutes that are still open as seen from it.
part of pool

// Whether the ice could go out at this minute, as seen from the clock. Once the clock has reached
// the breakup, no other minute is left.
pub spec fn Pool.is_open(self, minute: Int) -> Bool {
  if @went_out is some(breakup) and breakup <= @clock { return minute == breakup }
  @clock <= minute <= @season.last
}

pub fn Pool.is_over(self) -> Bool { @went_out == @clock }

pub type Outlook = looking_back | as_it_was | supposing

// How the clock stands to what has really happened. With a breakup, the ice did hold until any
// minute that the clock can show.
pub fn Pool.outlook(self) -> Outlook {
  known = @held_until()
  if @has_breakup() or @clock == known { return :as_it_was }
  if @clock < known { :looking_back } else { :supposing }
}

pub fn Pool.open_minutes(self) -> Span {
  claim @season.covers(result)
  claim every minute: Int { (result.first <= minute <= result.last) == @is_open(minute) }

  Span { first: @clock, last: if @is_over() { @clock } else { @season.last } }
}

// The clock goes as near to the minute as the season and the breakup let it.
pub fn Pool.set_clock(edit self, minute: Int) {
  claim identical(self, Pool { ..old self, clock: @clock })
  claim if @clock > minute { @clock == @season.first }
  claim if @clock < minute { @clock == @season.last or @went_out == @clock }

  @clock = minute.clamp(@season.first, @went_out else @season.last)
}

// The pool as a link has it, with the clock at the last thing that really happened.
pub fn Pool.as_shared(self) -> Pool {
  claim identical(result, Pool { ..self, clock: result.clock })
  claim result.outlook() == :as_it_was and result.is_over() == (@went_out is not none)

  Pool { ..self, clock: @went_out else @held_until() }
}
