// The breakups of past years.
part of pool

// Each year has one breakup, so entering a year again corrects it.
pub fn Pool.add_past(edit self, breakup: Breakup) {
  spec other_years = (old @past).filter(other => other.date.year != breakup.date.year)
  claim identical(self, Pool { ..old self, past: @past })
  claim is_permutation(@past, other_years + [breakup])

  @remove_past(breakup.date.year)
  proof years_fall(@past)
  @past.push(breakup)

  // The sort then leaves no two of a year side by side.
  prove @past.all_distinct(other => other.date.year)
  @past.sort_by(other => -other.date.year)
}

pub fn Pool.remove_past(edit self, year: Int) {
  claim identical(self, Pool { ..old self, past: @past })
  claim @past == (old @past).filter(other => other.date.year != year)

  proof years_fall(@past)
  @past.retain(other => other.date.year != year)
}

proof fn years_fall(past: [Breakup]) {
  require every i in 1..past.size { past[i - 1].date.year > past[i].date.year }
  claim every later in 0..past.size {
    every earlier in 0..later { past[earlier].date.year > past[later].date.year }
  }
}
