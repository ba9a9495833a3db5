// The third rule: the suggested guess is an unclaimed minute with the highest chance.
import ./chance { fair_stake, stake }
import ./estimate { Estimate }
import ./minutes { Minute, Span }
import ./nearest { Position }

must not panic

// Tries every open minute. Every chance has the same divisor, so the highest stake is the best.
pub fn best_open_guess(taken: [Minute], estimate: Estimate, open: Span) -> Minute? {
  require estimate.season.covers(open)
  claim terminates
  claim (result is none) == every minute in open.first..=open.last { taken.has(minute) }
  claim if result is some(best) { open.has(best) and not taken.has(best) }
  claim if result is some(best) {
    every minute in open.first..=open.last {
      taken.has(minute)
        or fair_stake(minute, taken, estimate, open) <= fair_stake(best, taken, estimate, open)
    }
  }

  var position = Position(open.first, taken)
  var leader: Candidate? = none
  for minute in open.first..=open.last {
    invariant if leader is some(best) {
      open.has(best.minute)
        and not taken.has(best.minute)
        and best.stake == fair_stake(best.minute, taken, estimate, open)
    }

    invariant every tried in open.first..minute {
      taken.has(tried)
        or (leader is some(best) and fair_stake(tried, taken, estimate, open) <= best.stake)
    }

    position = position.moved_to(minute, taken)
    if position.rivals_here > 0 { continue }

    proof chance.stake_is_fair(position, taken, estimate, open)
    candidate = Candidate {
      minute,
      stake: stake(position, estimate, open),
      weight: estimate.weight(minute),
      room: min(
        minute - (position.earlier else open.first),
        (position.later else open.last) - minute,
      ),
    }

    if leader is some(best) and not candidate.beats(best) { continue }
    leader = candidate
  }

  leader?.minute
}

data Candidate { minute: Minute, stake: Int, weight: Int, room: Int }

// Among equal chances, the likelier minute goes first, and then the one that crowds nobody.
fn Candidate.beats(self, other: Candidate) -> Bool {
  if @stake != other.stake { return @stake > other.stake }
  if @weight != other.weight { return @weight > other.weight }
  @room > other.room
}
