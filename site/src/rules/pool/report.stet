// What has really happened on the river: the report that the ice is holding, and the breakup.
part of pool

// Guessing is closed while a breakup is recorded, wherever the clock is.
pub fn Pool.has_breakup(self) -> Bool { @went_out is not none }

pub fn Pool.is_before_report(self, minute: Minute) -> Bool {
  @report is some(report) and minute < report
}

// How long the ice is known to have held. With no report, the season's first minute stands in.
pub fn Pool.held_until(self) -> Minute { @report else @season.first }

// A report replaces the last, even with an earlier minute.
pub fn Pool.report_holding(edit self, minute: Minute) {
  claim succeeds == (@went_out is none and @season.first <= minute <= @season.last)
  claim if fails { identical(self, old self) }
  claim if succeeds {
    identical(self, Pool { ..old self, clock: minute, report: minute })
  }

  if @has_breakup() { fail Refusal.report_is_final }
  if not @season.has(minute) { fail Refusal.out_of_season }
  (@clock, @report) = (minute, minute)
}

pub fn Pool.withdraw_report(edit self) {
  claim succeeds == (@went_out is none)
  claim if fails { identical(self, old self) }
  claim if succeeds { identical(self, Pool { ..old self, report: none }) }

  if @has_breakup() { fail Refusal.report_is_final }
  @report = none
}

pub fn Pool.record_breakup(edit self, minute: Minute) {
  claim succeeds == ((@report else @season.first) <= minute <= @season.last)
  claim if fails { identical(self, old self) }
  claim if succeeds {
    identical(self, Pool { ..old self, clock: minute, went_out: minute })
  }

  if not @season.has(minute) { fail Refusal.out_of_season }
  if @is_before_report(minute) { fail Refusal.breakup_before_report }
  (@clock, @went_out) = (minute, minute)
}

pub fn Pool.forget_breakup(edit self) {
  claim identical(self, Pool { ..old self, went_out: none })

  @went_out = none
}
