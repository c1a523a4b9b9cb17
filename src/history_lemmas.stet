// Why adding a withdrawal to the last period puts it at the end of the timeline.
part of history

proof fn timeline_grows(before: [Period], after: [Period], added: Withdrawal, refill_days: Int) {
  spec last = before.size - 1

  require last >= 0, after.size == before.size, after[..last] == before[..last]
  require after[last].number == before[last].number
  require after[last].withdrawals == before[last].withdrawals + [added]

  claim timeline(after, refill_days)
    == timeline(before, refill_days) + [added.dated(after[last].number, refill_days)]

  prove timeline(after, refill_days)
    == timeline(after[..last], refill_days) + after[last].timeline(refill_days)
  prove timeline(before, refill_days)
    == timeline(before[..last], refill_days) + before[last].timeline(refill_days)
}
