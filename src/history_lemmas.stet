// Why splitting a history loses nothing, and never goes back to an earlier period.
part of history

proof fn timeline_grows(before: [Period], after: [Period], added: Withdrawal, refill_days: Int) {
  spec last = before.size - 1

  require last >= 0, after.size == before.size, after[..last] == before[..last]
  require after[last].number == before[last].number
  require after[last].withdrawals == before[last].withdrawals + [added]

  claim timeline(after, refill_days)
    == timeline(before, refill_days) + [added.dated(after[last].number, refill_days)]

  prove after[last].timeline(refill_days)
    == before[last].timeline(refill_days) + [added.dated(after[last].number, refill_days)]
  prove timeline(after, refill_days)
    == timeline(after[..last], refill_days) + after[last].timeline(refill_days)
  prove timeline(before, refill_days)
    == timeline(before[..last], refill_days) + before[last].timeline(refill_days)
}

proof fn dates_follow_times(earlier: Moment, later: Moment) {
  require earlier <= later
  claim time.epoch_day(time.date_of(earlier)) <= time.epoch_day(time.date_of(later))

  time.date_round_trip_from_day(unclamped_day(earlier))
  time.date_round_trip_from_day(unclamped_day(later))
}

// The days since 1970, which `time.date_of` counts by way of the year 0.
spec fn unclamped_day(at: Moment) -> Int {
  days_before_1970 = 719_528
  ms_per_day = 86_400_000
  (time.epoch_ms(at) + days_before_1970 * ms_per_day) / ms_per_day - days_before_1970
}
