// A guess's chance of winning. Its *stake* adds up the minutes that are still open, each by its
// weight and by the share of it that the guess owns. The chance is that over the stake of them all.
import ./estimate { Estimate }
import ./minutes { Minute, Span }
import ./nearest { Position, fair_share, parts, wins }

must not panic

// The stake in the minutes from `first` up to `end`, added up a minute at a time.
spec fn stake_between(
  guess: Int,
  rivals: [Minute],
  estimate: Estimate,
  first: Int,
  end: Int,
) -> Int {
  require estimate.season.first <= first and end <= estimate.season.last + 1
  claim 0 <= result <= if first < end { estimate.weight_between(first, end) * parts } else { 0 }
  decreases max(end - first, 0)

  if end <= first { return 0 }
  stake_between(guess, rivals, estimate, first, end - 1)
    + estimate.weight(end - 1) * fair_share(guess, rivals, end - 1)
}

pub spec fn fair_stake(guess: Int, rivals: [Minute], estimate: Estimate, open: Span) -> Int {
  stake_between(guess, rivals, estimate, open.first, open.last + 1)
}

// All that there is to win, which a guess with no rivals would have.
pub spec fn whole_stake(estimate: Estimate, open: Span) -> Int { fair_stake(0, [], estimate, open) }

pub spec fn fair_chance(guess: Int, rivals: [Minute], estimate: Estimate, open: Span) -> F64 {
  F64(fair_stake(guess, rivals, estimate, open)) / F64(whole_stake(estimate, open))
}

// Only the two ends of a territory can be tied with a neighbor, so the rest is weighed at once.
pub fn stake(position: Position, estimate: Estimate, open: Span) -> Int {
  require estimate.season.covers(open)
  claim 0 <= result <= estimate.weight_of(open) * parts

  Span { first, last } = position.territory(open) else return 0
  at_first = estimate.weight(first) * position.share(first)
  prove 0 <= at_first <= estimate.weight(first) * parts
  if first == last { return at_first }

  inside = estimate.weight_between(first + 1, last) * (parts / (1 + position.rivals_here))
  at_last = estimate.weight(last) * position.share(last)

  // No part of the territory is worth more than all of its minutes.
  prove 0 <= inside <= estimate.weight_between(first + 1, last) * parts
    and 0 <= at_last <= estimate.weight(last) * parts
  at_first + inside + at_last
}

// From 0 to 1, given that the ice goes out at one of the open minutes.
pub fn chance(position: Position, estimate: Estimate, open: Span) -> F64 {
  require estimate.season.covers(open)
  claim 0.0 <= result <= 1.0
  claim if position.rivals_here + position.rivals_earlier + position.rivals_later < parts {
    (result > 0.0) == (position.territory(open) is not none)
  }

  (owned, whole) = (stake(position, estimate, open), estimate.weight_of(open) * parts)

  // The division can't round the smallest stake down to zero.
  prove if owned > 0 { F64(owned) >= 1.0 and 1.0 <= F64(whole) <= 1e19 }
  F64(owned) / F64(whole)
}

pub proof fn chance_is_fair(position: Position, rivals: [Minute], estimate: Estimate, open: Span) {
  require position.is_among(rivals) and estimate.season.covers(open)
  claim chance(position, estimate, open) == fair_chance(position.guess, rivals, estimate, open)

  stake_is_fair(position, rivals, estimate, open)
  stake_is_fair(Position(0, []), [], estimate, open)
}

pub proof fn stake_is_fair(position: Position, rivals: [Minute], estimate: Estimate, open: Span) {
  require position.is_among(rivals) and estimate.season.covers(open)
  claim stake(position, estimate, open) == fair_stake(position.guess, rivals, estimate, open)

  // The open minutes fall into runs: before the territory, its first minute, its inside, its last
  // minute, and after it.
  if position.territory(open) is some(Span { first, last }) {
    add_run(position, rivals, estimate, open, open.first, first, 0)
    add_run(position, rivals, estimate, open, first, first + 1, position.share(first))
    if first < last {
      add_run(position, rivals, estimate, open, first + 1, last, parts / (1 + position.rivals_here))
      add_run(position, rivals, estimate, open, last, last + 1, position.share(last))
    }

    add_run(position, rivals, estimate, open, last + 1, open.last + 1, 0)
  } else {
    add_run(position, rivals, estimate, open, open.first, open.last + 1, 0)
  }
}

spec fn share_at(position: Position, open: Span, minute: Int) -> Int {
  if position.territory(open) is some(owned) and owned.first <= minute <= owned.last {
    position.share(minute)
  } else {
    0
  }
}

// A run of minutes that all have the same share adds its weight times that share.
proof fn add_run(
  position: Position,
  rivals: [Minute],
  estimate: Estimate,
  open: Span,
  from: Int,
  end: Int,
  share: Int,
) {
  require position.is_among(rivals) and estimate.season.covers(open)
  require open.first <= from <= end <= open.last + 1
  require every minute in from..end { share_at(position, open, minute) == share }
  claim stake_between(position.guess, rivals, estimate, open.first, end)
    == stake_between(position.guess, rivals, estimate, open.first, from)
      + estimate.weight_between(from, end) * share

  decreases end - from

  if from < end {
    add_run(position, rivals, estimate, open, from, end - 1, share)
    if wins(position.guess, rivals, end - 1) { nearest.share_is_fair(position, rivals, end - 1) }
    prove fair_share(position.guess, rivals, end - 1) == share_at(position, open, end - 1)
  }
}
