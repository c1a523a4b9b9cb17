// Puts requests and periods on one timeline, so that a claim can say that they have the same
// withdrawals.
part of history

// `days` counts from the refill that begins period 0.
spec data DatedAmount { days: Int, amount: Int }

spec fn Withdrawal.dated(self, period_number: Int, refill_days: Int) -> DatedAmount {
  DatedAmount { days: period_number * refill_days + @day - 1, amount: @amount }
}

spec fn Period.timeline(self, refill_days: Int) -> [DatedAmount] {
  @withdrawals.map(withdrawal => withdrawal.dated(@number, refill_days))
}

spec fn timeline(periods: [Period], refill_days: Int) -> [DatedAmount] {
  periods.flat_map(period => period.timeline(refill_days))
}

spec fn Request.since(self, refill: time.Date) -> DatedAmount {
  DatedAmount { days: time.epoch_day(time.date_of(@at)) - time.epoch_day(refill), amount: @amount }
}
