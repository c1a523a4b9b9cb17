# Notes

## Rules that must always hold
1. A customer gets exactly the amount they asked for, or nothing.
2. A payout uses only notes that are still in the machine.
3. A payout keeps to the machine's limit on notes, and nobody is refused whom its rule can pay.
4. Every cassette is packed with whole bundles, and no more than it can hold.
5. A machine is never loaded with more cash than it's insured for.
6. The proposed mix never refuses more of the past withdrawals, in all periods, than a valid current
   mix does.
7. Each past withdrawal at a listed machine is replayed once, in order, in its own refill period.
8. Where the records have a whole period, no other kind counts toward idle money, either in the report
   or in choosing the mix. A period is whole if, at each end, it has a withdrawal on that day or the
   records carry on past it with no break. A break is a run of `refill_days` or more days with no
   withdrawal, and a shorter run counts as quiet days.
9. A margin never costs a past customer. With one, the proposed mix never refuses more past
   withdrawals than the mix proposed without one, even where not every mix is tried.
10. A given mix shows the same withdrawals refused and the same idle money at every margin, and with
    none.
11. A mix's room is at least the margin just when it refuses no extra customer.
12. The proposed mix meets every minimum, even where not every mix is tried, with one exception. A
    valid current mix that falls short is kept if every mix that was found to meet the minimums
    refuses more past withdrawals, and never for its idle money or its extra customers. If it's short
    of one note, the mixes that are tried include every valid one that meets the minimums by swapping
    bundles of one other note for the same money in that note.
13. Minimums are only called impossible when no valid mix meets them.
14. The report never says that no further amount fails when a missed refill would refuse an amount
    that the freshly loaded machine pays.
15. A packing slip shows the same mix as the machine's report, and says that it's short of a minimum
    just when it is.
16. A run that exits 0 has lost neither its reports nor its slips, unless one file was given to both
    `--slips` and `| tee`.

## Other rules
These are the rules that neither SPEC.md nor README.md gives.

### Input
- A machine may have up to 12 cassettes, though the bank's have four or five. So that sums can't
  overflow, amounts go up to 10^12, a note's value to 10^9, and counts of notes or days to 10^6.
- An amount that's zero, negative or not whole is an error. So is one with just three digits after a
  dot, like 1.000, since it may be a thousand.
- Withdrawals at a machine that isn't listed are skipped, with a message. A listed machine with no
  withdrawals is an error.
- `"margin": null` is an error, and doesn't mean that the margin was left out.
- Impossible minimums are an error even if the machine has a valid current mix. The message names the
  first such machine.

### Replaying
- A refill swaps in freshly packed cassettes, before that day's first customer. Cassettes with the
  same note act as one.
- Withdrawals are replayed by date and time, and otherwise in the file's order. A row with no time
  counts as midnight. A customer who is refused doesn't try another amount.
- When two payouts have equally few notes, the one with more of the larger notes is used.
- Every period gets extra customers, whole or not, and they come on its last customer's day. An amount
  comes again if any combination of the listed notes makes it, even one that `largest_first` would
  miss.

### Choosing a mix
- A current mix that isn't valid is shown with the reason, and with any notes that it's short of. It's
  replaced even by a mix that refuses more.
- The average idle money is rounded down. Mixes are compared by the exact figure, so one may replace
  another that shows the same average.
- Packing tries each cassette's current note first, but changing a note has no cost, so it may change
  two cassettes where one would do.
- The number of mixes that meet the minimums decides whether every one is tried, and a margin doesn't
  change that. "Tried" counts each mix once, including those for the plan with no margin, and any
  swaps. Swaps are only tried when the current mix would otherwise be kept short.

### Failing amounts
- Failing amounts are listed by the day of their first refusal, then by how many customers came
  before it in its period, and then smallest first. If two periods tie, the earlier gives the cash.
- Extra customers count only in their own rows and their own table. There, the customers who came
  before one in its period include the past ones.
- For a missed refill, each load also serves the next period's customers. On any of those days after
  the records end or a break begins, its own customers come again. That table counts only the
  refusals after the missed refill. It leaves out an amount only if that fails on schedule and the
  freshly loaded machine couldn't pay it either.
